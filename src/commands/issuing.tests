// Issuing months with the real main. No system answers, so each month closes on its estimates.
import io
import server/scenarios { CommandResult, Peers, run_command, start_command, wait }
import ../helpers/fake_systems { Systems }
import ../helpers/issued_months { january_as_issued }
import ../helpers/office {
  approve_product_lines, at_the_office, close_and_approve, close_and_issue, close_without_hours,
  expect_not_issued, office_plan,
}
import ../helpers/plans { Draft, write_plan }
import ../helpers/running { printed, refusal }

with scenarios
with Peers = Systems {}

// ## An issued month

test "an issued month is corrected like any other, but its statement stays as it was" {
  at_the_office(() => {
    close_and_approve("2027-01")
    io.make_folders("unissued/2027-01")
    io.copy_file("books/2027-01/book.json", "unissued/2027-01/book.json")
    expect printed("issue 2027-01 --by Ruth") == "issue 2027-01 (Ruth)\n"
    expect printed("journal 2027-01").ends_with("Z\nissue 2027-01 (Ruth)\n")

    for command in [
      "correct 2027-01 gas=930.00 vans=480.00 --by Tom",
      "approve 2027-01 heating=930.00 pumps=310.00 --by Tom",
      "refresh 2027-01",
      "correct 2027-01 area-pumps=0 area-valves=0 --by Tom",
    ] {
      (issued, unissued) = (run_command(command), run_command("{command} --books unissued"))
      expect issued.exit_code == unissued.exit_code and issued.stdout == unissued.stdout
      expect printed("statement 2027-01") == january_as_issued
      expect printed("statement 2027-01 --current") == printed("statement 2027-01 --books unissued")
    }
  })
}

test "a close of an issued month gathers nothing, though a correction has opened it again" {
  at_the_office(() => {
    close_and_issue("2027-01")
    expect run_command("correct 2027-01 area-pumps=0 area-valves=0 --by Tom").exit_code == 1
    if each(true, false) { io.remove("plan.json") }

    calls = Peers.calls
    expect run_command("close 2027-01") == CommandResult { stdout: january_as_issued }
    expect Peers.calls == calls
  })
}

test "a close that's still waiting when its month is issued prints the issued statement" {
  at_the_office(() => {
    write_plan(Draft { ..office_plan(utility_cutoff: 5s, works_cutoff: 5s), poll_seconds: 5s })
    closing = start_command("close 2027-01")
    wait(1s)
    _ = printed("correct 2027-01 gas=900 vans=500 area-pumps=1 area-valves=2 --by Tom")
    approve_product_lines("2027-01")
    _ = printed("issue 2027-01 --by Ruth")
    issued = printed("statement 2027-01")

    expect closing.wait_for_exit(0s) is none
    expect closing.wait_for_exit(10s) == 0 and closing.stdout() == issued
  })
}

// ## What's in the way

test "a month is issued once, when each of its product lines is approved" {
  at_the_office(() => {
    expect run_command("issue 2027-01 --by Ruth")
      == refusal("there's no book for 2027-01, so run close first")

    _ = printed("close 2027-01")
    _ = printed("approve 2027-01 heating=900.00 valves=600.00 --by Ruth")
    expect_not_issued("2027-01", "pumps isn't approved; repairs isn't approved")

    close_and_issue("2027-01")
    expect_not_issued("2027-01", "Ruth has issued it already")
  })
}

test "an open month isn't issued, even if every product line is approved" {
  at_the_office(() => {
    close_without_hours()
    approve_product_lines("2027-01")
    expect_not_issued("2027-01", "it isn't closed, as hours hasn't come from works")
  })
}

test "the first month issued may be any, and after that only the next" {
  at_the_office(() => {
    for period in ["2026-11", "2027-02", "2028-01"] { close_and_approve(period) }
    close_and_issue("2026-12")
    for period in ["2026-11", "2027-02", "2028-01"] {
      expect_not_issued(period, "the latest issued month is 2026-12, so the next is 2027-01")
    }

    close_and_issue("2027-01")
    close_and_issue("2027-02")
  })
}

test "the calendar's first and last months can be issued" {
  at_the_office(() => {
    close_and_issue("9999-12")
    close_and_approve("0001-01")
    expect_not_issued("0001-01", "no month comes after 9999-12")

    io.rename("books/9999-12", "set-aside")
    close_and_issue("0001-01")
  })
}
