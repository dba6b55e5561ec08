// Issuing months with the real main. No system answers, so each month closes on its estimates.
import io
import server/scenarios {
  CommandResult, FakeResponse, PeerRequest, Peers, read_file, run_command, start_command, wait,
  write_file,
}
import ./office { at_the_office, plan_text, printed, refusal }

with scenarios

shared type Systems { calls: Int = 0 }

Systems is Peers {
  fn respond(edit self, _request: PeerRequest) -> FakeResponse {
    @calls += 1
    FakeResponse { status: 404 }
  }
}

with Peers = Systems {}

fn approve_january() {
  _ = printed("close 2027-01")
  _ = printed("approve 2027-01 pumps=300.00 valves=600.00 repairs=500.00 --by Ruth")
}

fn issue_january() {
  approve_january()
  expect printed("issue 2027-01 --by Ruth") == "issue 2027-01 (Ruth)\n"
}

fn expect_refused(period: Str, reasons: Str) {
  book = read_file("books/{period}/book.json")
  names = io.list_names("books/{period}")
  expect run_command("issue {period} --by Ruth") == refusal("{period} can't be issued: {reasons}")
  expect read_file("books/{period}/book.json") == book and io.list_names("books/{period}") == names
}

// ## An issued month

const january_as_issued = """
  Cost statement for 2027-01: issued by Ruth

  Product lines
    pumps               300.00  *  approved by Ruth
      heating           300.00  *
    valves              600.00  *  approved by Ruth
      heating           600.00  *
    repairs             500.00  *  approved by Ruth
      vans              500.00  *

  Departments
    heating             900.00  *  not approved
      gas               900.00  *

  Reconciliation
    all product lines  1400.00  *
    all expenses       1400.00  *

  Estimates to correct next month (* marks what rests on one)
    gas          900.00  due from utility  approved by Ruth
    vans         500.00  due from works    approved by Ruth
    area-pumps        1  due from works    approved by Ruth
    area-valves       2  due from works    approved by Ruth

  """

test "an issued month is corrected like any other, but its statement stays as it was" {
  at_the_office(() => {
    approve_january()
    io.make_folders("unissued/2027-01")
    io.copy_file("books/2027-01/book.json", "unissued/2027-01/book.json")
    expect printed("issue 2027-01 --by Ruth") == "issue 2027-01 (Ruth)\n"
    expect printed("journal 2027-01").ends_with("Z\nissue 2027-01 (Ruth)\n")

    for command in [
      "correct 2027-01 gas=930.00 vans=480.00 --by Tom",
      "approve 2027-01 heating=930.00 pumps=310.00 --by Tom",
      "refresh 2027-01",
      "correct 2027-01 area-pumps=0 area-valves=0 --by Tom",
    ] {
      (issued, unissued) = (run_command(command), run_command("{command} --books unissued"))
      expect issued.exit_code == unissued.exit_code and issued.stdout == unissued.stdout
      expect printed("statement 2027-01") == january_as_issued
      expect printed("statement 2027-01 --current") == printed("statement 2027-01 --books unissued")
    }
  })
}

test "a close of an issued month gathers nothing, though a correction has opened it again" {
  at_the_office(() => {
    issue_january()
    expect run_command("correct 2027-01 area-pumps=0 area-valves=0 --by Tom").exit_code == 1
    if each(true, false) { io.remove("plan.json") }

    calls = Peers.calls
    expect run_command("close 2027-01") == CommandResult { stdout: january_as_issued }
    expect Peers.calls == calls
  })
}

test "a close that's still waiting when its month is issued prints the issued statement" {
  at_the_office(() => {
    write_file("plan.json", plan_text().replace("0.2", "5").replace(`seconds": 1`, `seconds": 5`))
    closing = start_command("close 2027-01")
    wait(1s)
    _ = printed("correct 2027-01 gas=900 vans=500 area-pumps=1 area-valves=2 --by Tom")
    _ = printed("approve 2027-01 pumps=300.00 valves=600.00 repairs=500.00 --by Ruth")
    _ = printed("issue 2027-01 --by Ruth")
    issued = printed("statement 2027-01")

    expect closing.wait_for_exit(0s) is none
    expect closing.wait_for_exit(10s) == 0 and closing.stdout() == issued
  })
}

// ## What's in the way

test "a month is issued once, when each of its product lines is approved" {
  at_the_office(() => {
    expect run_command("issue 2027-01 --by Ruth")
      == refusal("there's no book for 2027-01, so run close first")

    _ = printed("close 2027-01")
    _ = printed("approve 2027-01 heating=900.00 valves=600.00 --by Ruth")
    expect_refused("2027-01", "pumps isn't approved; repairs isn't approved")

    issue_january()
    expect_refused("2027-01", "Ruth has issued it already")
  })
}

test "an open month isn't issued, even if every product line is approved" {
  at_the_office(() => {
    unused = `"usage": [{"name": "hours", "system": "works"},`
    write_file("plan.json", plan_text().replace(`"usage": [`, unused))
    expect run_command("close 2027-01").exit_code == 1
    _ = printed("approve 2027-01 pumps=300.00 valves=600.00 repairs=500.00 --by Ruth")
    expect_refused("2027-01", "it isn't closed, as hours hasn't come from works")
  })
}
