// The small office's January, which is issued, and the months that carry its corrections.
import server/scenarios
import ./office { close_and_issue, write_february_plan }
import ./running { printed }

with scenarios

pub const january_as_issued = """
  Cost statement for 2027-01: issued by Ruth

  Product lines
    pumps               300.00  *  approved by Ruth
      heating           300.00  *
    valves              600.00  *  approved by Ruth
      heating           600.00  *
    repairs             500.00  *  approved by Ruth
      vans              500.00  *

  Departments
    heating             900.00  *  not approved
      gas               900.00  *

  Reconciliation
    all product lines  1400.00  *
    all expenses       1400.00  *

  Estimates to correct next month (* marks what rests on one)
    gas          900.00  due from utility  approved by Ruth
    vans         500.00  due from works    approved by Ruth
    area-pumps        1  due from works    approved by Ruth
    area-valves       2  due from works    approved by Ruth

  """

// January is issued and then corrected.
pub fn correct_january_late() {
  close_and_issue("2027-01")
  _ = printed("correct 2027-01 gas=930.00 vans=480.00 --by Tom")
  write_february_plan()
}

pub fn close_and_approve_later(period: Str) {
  _ = printed("close {period}")
  _ = printed("approve {period} pumps=400.00 valves=1250.00 --by Ruth")
}

pub fn issue_february() -> Text {
  close_and_approve_later("2027-02")
  _ = printed("approve 2027-01 pumps=310.00 valves=620.00 repairs=480.00 --by Ruth")
  printed("issue 2027-02 --by Ruth")
}
