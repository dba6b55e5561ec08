// Carrying an issued month's late corrections forward. No system answers.
import io
import server/scenarios { Peers, run_command, write_file }
import ../helpers/fake_systems { Systems }
import ../helpers/issued_months {
  close_and_approve_later, correct_january_late, issue_february, january_as_issued,
}
import ../helpers/office { at_the_office, expect_not_issued }
import ../helpers/running { adjusted, most, owed, printed, refusal, rows }

with scenarios
with Peers = Systems {}

test "late corrections are carried once, when their lines are approved again" {
  at_the_office(() => {
    correct_january_late()
    close_and_approve_later("2027-02")
    _ = printed("approve 2027-01 valves=620.00 --by Ruth")
    expect_not_issued(
      "2027-02",
      "pumps for 2027-01 isn't approved; repairs for 2027-01 isn't approved",
    )

    before = printed("statement 2027-02")
    expect rows(before, adjusted)
      == ["pumps for 2027-01 10.00 *", "valves for 2027-01 20.00 *", "repairs for 2027-01 -20.00"]
    expect rows(printed("close 2027-03"), adjusted).is_empty()

    carried = issue_february()
    expect carried == """
      carry 10.00 * to pumps for 2027-01
      carry 20.00 * to valves for 2027-01
      carry -20.00 to repairs for 2027-01
      issue 2027-02 (Ruth)

      """
    expect printed("journal 2027-02").ends_with(carried)
    expect printed("statement 2027-02") == before.replace(": closed", ": issued by Ruth")
    expect rows(printed("close 2027-03"), adjusted).is_empty()

    io.rename("books/2027-02", "set-aside")
    expect rows(printed("close 2027-02"), adjusted) == rows(before, adjusted)
  })
}

test "the next month's statement has the adjustments, what to report and the estimates owed" {
  at_the_office(() => {
    correct_january_late()
    closed = printed("close 2027-02")
    expect closed == """
      Cost statement for 2027-02: closed

      Product lines
        pumps               400.00  *  not approved
          heating           400.00  *
        valves             1250.00  *  not approved
          vans              450.00  *
          heating           800.00  *

      Departments
        heating            1200.00  *  not approved
          gas              1200.00  *

      Reconciliation
        all product lines  1650.00  *
        all expenses       1650.00  *

      Adjustments from issued months
        pumps for 2027-01     10.00  *
        valves for 2027-01    20.00  *
        repairs for 2027-01  -20.00

      To report
        pumps               410.00  *
        valves             1270.00  *
        repairs             -20.00
        all product lines  1660.00  *

      Estimates still owed from issued months
        area-pumps for 2027-01   1  due from works  approved by Ruth
        area-valves for 2027-01  2  due from works  approved by Ruth

      Estimates to correct next month (* marks what rests on one)
        gas          1200.00  due from utility  approved by Ruth
        vans          450.00  due from works    approved by Ruth
        area-pumps         1  due from works    approved by Ruth
        area-valves        2  due from works    approved by Ruth

      """
    expect printed("statement 2027-02") == closed

    (totals, _) = closed.cut_text("\n{adjusted}")
    (_, some(estimates)) = closed.cut_text("\nEstimates to correct") else panic("they're listed")
    expect printed("statement 2027-02 --current") == "{totals}\nEstimates to correct{estimates}"
  })
}

test "differences that come after an issue fall to the month after" {
  at_the_office(() => {
    correct_january_late()
    _ = issue_february()
    february = printed("statement 2027-02")
    march = printed("close 2027-03")
    expect not march.contains(adjusted) and not march.contains("To report")
    expect rows(march, owed) == [
      "area-pumps for 2027-01 1 due from works approved by Ruth",
      "area-valves for 2027-01 2 due from works approved by Ruth",
      "gas for 2027-02 1200.00 due from utility approved by Ruth",
      "vans for 2027-02 450.00 due from works approved by Ruth",
      "area-pumps for 2027-02 1 due from works approved by Ruth",
      "area-valves for 2027-02 2 due from works approved by Ruth",
    ]

    _ = printed("correct 2027-01 gas=900.00 area-pumps=1 area-valves=2 --by Tom")
    _ = printed("correct 2027-02 vans=455.00 --by Tom")
    corrected = printed("statement 2027-03")
    expect rows(corrected, adjusted)
      == ["pumps for 2027-01 -10.00", "valves for 2027-01 -20.00", "valves for 2027-02 5.00 *"]
    expect rows(corrected, "To report")
      == ["pumps 390.00 *", "valves 1235.00 *", "all product lines 1625.00 *"]
    expect printed("statement 2027-01") == january_as_issued
    expect printed("statement 2027-02") == february
    expect rows(printed("statement 2027-02 --current"), "Product lines")
      .has("valves 1255.00 * not approved")

    expect run_command("correct 2027-01 area-pumps=0 area-valves=0 --by Tom").exit_code == 1
    waiting = printed("close 2027-03")
    expect rows(waiting, adjusted)
      == ["pumps for 2027-01 waiting", "valves for 2027-01 waiting", "valves for 2027-02 5.00 *"]
    expect rows(waiting, "To report")
      == ["pumps waiting", "valves waiting", "all product lines waiting"]

    close_and_approve_later("2027-03")
    _ = printed("approve 2027-02 valves=1255.00 --by Ruth")
    expect_not_issued(
      "2027-03",
      "pumps for 2027-01 isn't approved; valves for 2027-01 isn't approved",
    )

    _ = printed("correct 2027-01 area-pumps=1 area-valves=2 --by Tom")
    _ = printed("approve 2027-01 pumps=300.00 valves=600.00 --by Ruth")
    _ = printed("issue 2027-03 --by Ruth")
    io.rename("books/2027-02", "february")

    // The close fails, but what it gathered is saved.
    gap = "there's no issued book for 2027-02, though months on both sides are issued"
    expect run_command("close 2027-04").exit_code == 2
    expect run_command("statement 2027-04") == refusal(gap)

    io.rename("books/2027-01", "january")
    april = printed("statement 2027-04")
    expect april.starts_with("Cost statement for 2027-04: closed\n")
      and not april.contains(adjusted)
  })
}

test "an adjustment can be larger than any total" {
  at_the_office(() => {
    for period in ["2027-01", "2027-02"] {
      _ = printed("close {period}")
      _ = printed("correct {period} gas=0 vans={most} --by Tom")
      _ = printed("approve {period} pumps=0 valves=0 repairs={most} --by Ruth")
    }

    _ = printed("issue 2027-01 --by Ruth")
    _ = printed("correct 2027-01 vans=-{most} --by Tom")
    _ = printed("approve 2027-01 repairs=-{most} --by Ruth")
    expect printed("issue 2027-02 --by Ruth")
      .starts_with("carry -184467440737095516.14 to repairs for 2027-01\n")

    _ = printed("correct 2027-01 vans={most} --by Tom")
    expect rows(printed("close 2027-03"), "To report").has("repairs 184467440737096016.14 *")
  })
}

test "a line needs no new approval if its total has come back to what was reported" {
  at_the_office(() => {
    correct_january_late()
    _ = printed("correct 2027-01 gas=900.00 vans=500.00 --by Tom")
    close_and_approve_later("2027-02")
    expect printed("issue 2027-02 --by Ruth") == "issue 2027-02 (Ruth)\n"
  })
}

test "an amount that was carried for a line isn't dropped if its book is swapped for one without it" {
  at_the_office(() => {
    correct_january_late()
    _ = issue_february()
    io.rename("books/2027-02", "february")
    io.rename("books/2027-01", "january")
    close_and_approve_later("2027-01")
    _ = printed("issue 2027-01 --by Ruth")
    io.rename("february", "books/2027-02")

    expect run_command("close 2027-03").stderr.ends_with(
      "costclose: repairs for 2027-01 has been reported, but that month's book has no such line\n"
    )
  })
}

// An earlier version saved these. January was revised, corrected and approved after its issue.
const issued_january: [u8] = embed "../golden/issued_january.json"
const approved_february: [u8] = embed "../golden/approved_february.json"

test "adjustments are carried from books that an earlier version saved" {
  at_the_office(() => {
    write_file("books/2027-01/.issuing", "")
    write_file("books/2027-01/book.json", issued_january)
    write_file("books/2027-02/book.json", approved_february)
    expect printed("issue 2027-02 --by Tom") == """
      carry 60.00 * to pumps for 2027-01
      carry -20.00 to repairs for 2027-01
      issue 2027-02 (Tom)

      """
    expect_not_issued("2027-02", "Tom has issued it already")
    expect printed("journal 2027-01") == """
      2027-01-08T04:18:35.449302Z
      figure gas = 900.00 (estimate approved by Ruth)
      post 900.00 from gas to pumps

      2027-01-08T04:18:35.449304Z
      figure vans = 500.00 (estimate approved by Ruth)
      post 500.00 from vans to repairs

      2027-01-08T04:18:35.452480Z
      approve pumps at 900.00 * (Ruth)
      approve repairs at 500.00 * (Ruth)

      2027-01-08T04:18:35.454538Z
      issue 2027-01 (Ruth)

      2027-01-08T04:18:35.455962Z
      figure gas = 960.00 (estimate approved by Tom)
      reverse 900.00 from gas to pumps
      post 960.00 from gas to pumps
      withdraw approval of pumps at 900.00 * (Ruth)

      2027-01-08T04:18:35.457446Z
      figure vans = 480.00 (entered by Tom)
      reverse 500.00 from vans to repairs
      post 480.00 from vans to repairs
      withdraw approval of repairs at 500.00 * (Ruth)

      2027-01-08T04:18:35.458864Z
      approve pumps at 960.00 * (Ruth)
      approve repairs at 480.00 (Ruth)

      """
  })
}
