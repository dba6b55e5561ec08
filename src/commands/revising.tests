// Revising estimates with the real main. A system answers 404 until a test gives it figures.
import io
import server/scenarios {
  CommandResult, Peers, check_all_or_nothing, check_concurrent, read_file, run_command,
  start_command, wait,
}
import ../helpers/fake_systems { Systems, send }
import ../helpers/office {
  at_the_office, close_and_approve, close_without_hours, office_plan, write_february_plan,
}
import ../helpers/plans { write_plan }
import ../helpers/running { expect_refused, owed, printed, rows }

with scenarios
with Peers = Systems {}

fn expect_not_revised(figures: Str, message: Str) {
  expect_refused("estimate", "2027-01", "{figures} --by Tom", message)
}

// ## A revision

test "a revision is one correction and needs no plan, whether or not the month is issued" {
  at_the_office(() => {
    close_and_approve("2027-01")
    if each(true, false) { _ = printed("issue 2027-01 --by Ruth") }
    io.remove("plan.json")

    revised = """
      figure gas = 960.00 (estimate approved by Tom)
      figure vans = 500.00 (estimate approved by Tom)
      reverse 900.00 from gas to heating
      post 960.00 from gas to heating
      reverse 300.00 from heating to pumps
      post 320.00 from heating to pumps
      reverse 600.00 from heating to valves
      post 640.00 from heating to valves
      withdraw approval of pumps at 300.00 * (Ruth)
      withdraw approval of valves at 600.00 * (Ruth)

      """
    expect run_command("estimate 2027-01 gas=960.00 vans=500.00 --by Tom")
      == CommandResult { stdout: revised }
    expect printed("estimate 2027-01 gas=960 --by Tom") == "nothing changed\n"
    expect printed("journal 2027-01").ends_with("Z\n{revised}")
    expect printed("statement 2027-01 --current") == """
      Cost statement for 2027-01: closed

      Product lines
        pumps               320.00  *  not approved
          heating           320.00  *
        valves              640.00  *  not approved
          heating           640.00  *
        repairs             500.00  *  approved by Ruth
          vans              500.00  *

      Departments
        heating             960.00  *  not approved
          gas               960.00  *

      Reconciliation
        all product lines  1460.00  *
        all expenses       1460.00  *

      Estimates to correct next month (* marks what rests on one)
        gas          960.00  due from utility  approved by Tom
        vans         500.00  due from works    approved by Tom
        area-pumps        1  due from works    approved by Ruth
        area-valves       2  due from works    approved by Ruth

      """
  })
}

test "usage that's revised in the same proportions redoes nothing, and withdraws nothing" {
  at_the_office(() => {
    close_and_approve("2027-01")
    expect printed("estimate 2027-01 area-valves=3 area-pumps=1.5 --by Tom") == """
      figure area-pumps = 1.5 (estimate approved by Tom)
      figure area-valves = 3 (estimate approved by Tom)

      """
  })
}

test "a revision that strands a cost opens the month again, and another can close it" {
  at_the_office(() => {
    close_and_approve("2027-01")
    outcome = run_command("estimate 2027-01 area-pumps=0 area-valves=0 --by Tom")
    expect outcome.exit_code == 1
    expect outcome.stderr
      == "2027-01 isn't closed: heating can't be spread, since its usage figures are all zero\n"
    expect printed("estimate 2027-01 area-pumps=1 --by Tom")
      .contains("post 900.00 from heating to pumps\n")
  })
}

test "a revised estimate outlasts a later close, and gives way to the bill" {
  at_the_office(() => {
    close_without_hours()
    expect run_command("estimate 2027-01 gas=960.00 --by Tom").exit_code == 1
    revised = printed("statement 2027-01")
    expect revised.contains("  gas          960.00  due from utility  approved by Tom\n")
    expect run_command("close 2027-01").stdout == revised

    send("utility", "gas=930.00")
    send("works", "hours=1")
    _ = printed(each("close 2027-01", "refresh 2027-01"))
    billed = printed("statement 2027-01")
    expect billed.contains("    gas               930.00\n")
    expect not billed.contains("due from utility")
  })
}

// ## An issued month

test "the next month shows a revision, and its estimate is owed until the bill comes" {
  at_the_office(() => {
    close_and_approve("2027-01")
    _ = printed("issue 2027-01 --by Ruth")
    issued = printed("statement 2027-01")
    _ = printed("estimate 2027-01 gas=960.00 vans=500.00 --by Tom")
    expect printed("close 2027-01") == issued
    expect read_file("plan.json") == office_plan().text()

    write_february_plan()
    february = printed("close 2027-02")
    expect february.cut_text("  all expenses       1650.00  *\n\n").1 == """
      Adjustments from issued months
        pumps for 2027-01   20.00  *
        valves for 2027-01  40.00  *

      To report
        pumps               420.00  *
        valves             1290.00  *
        all product lines  1710.00  *

      Estimates still owed from issued months
        gas for 2027-01          960.00  due from utility  approved by Tom
        vans for 2027-01         500.00  due from works    approved by Tom
        area-pumps for 2027-01        1  due from works    approved by Ruth
        area-valves for 2027-01       2  due from works    approved by Ruth

      Estimates to correct next month (* marks what rests on one)
        gas          1200.00  due from utility  approved by Ruth
        vans          450.00  due from works    approved by Ruth
        area-pumps         1  due from works    approved by Ruth
        area-valves        2  due from works    approved by Ruth

      """

    send("utility", "gas=960.00")
    send("works", "")
    expect printed("refresh 2027-01") == "figure gas = 960.00 (from its system)\n"
    billed = printed("statement 2027-02")
    expect billed.cut_text(owed).0 == february.cut_text(owed).0
    expect rows(billed, owed) == rows(february, owed)[1..]
    expect printed("statement 2027-01") == issued
  })
}

// ## What's refused

test "a figure that has no value yet can't be revised" {
  at_the_office(() => {
    expect_not_revised("gas=960.00", "there's no book for 2027-01, so run close first")
    close_without_hours()
    expect_not_revised(
      "gas=960.00 hours=8",
      "hours has no value yet, so there's no estimate to revise",
    )
  })
}

test "a revision never replaces a real figure, even with the same number" {
  at_the_office(() => {
    send("utility", "gas=900.00")
    close_and_approve("2027-01")
    _ = printed("correct 2027-01 area-pumps=1 --by Ruth")
    expect_not_revised(
      "vans=450.00 gas={each(900, 960)}",
      "gas is 900.00 (from its system), and an estimate can't replace a real figure",
    )

    expect_not_revised(
      "vans=450.00 area-pumps={each(1, 2)}",
      "area-pumps is 1 (entered by Ruth), and an estimate can't replace a real figure",
    )
  })
}

test "a revision with a mistake in it is refused as a correction is" {
  at_the_office(() => {
    close_and_approve("2027-01")
    book = read_file("books/2027-01/book.json")
    for mistake in [
      "area-pumps=-1", "vans=1.001", "vans=92233720368547758", "gas=1", "tea=1", "vans",
    ] {
      outcome = run_command("estimate 2027-01 gas=990.00 {mistake} --by Tom")
      expect outcome.exit_code == 2
      expect outcome == run_command("correct 2027-01 gas=990.00 {mistake} --by Tom")
    }

    expect run_command(each("estimate 2027-01 gas=990.00", "estimate 2027-01 --by Tom")).exit_code
      == 2
    expect read_file("books/2027-01/book.json") == book
  })
}

// ## Failures, and several people at once

const revise_gas = "estimate 2027-01 gas=960.00 --by Tom"
const reads: List<Text> = ["statement 2027-01", "statement 2027-01 --current"]

test "a revision and another command at once act as if one ran after the other" {
  other = each(
    "refresh 2027-01",
    "correct 2027-01 gas=940.00 --by Ruth",
    "estimate 2027-01 gas=950.00 vans=450.00 --by Ruth",
    "approve 2027-01 heating=900.00 --by Ruth",
    "issue 2027-01 --by Ruth",
  )

  at_the_office(() => {
    close_and_approve("2027-01")
    send("utility", "gas=930.00")
    send("works", "")
    if each(true, false) {
      check_concurrent(revise_gas, other, reads)
    } else {
      check_concurrent(other, revise_gas, reads)
    }
  })
}

test "a close that's still waiting keeps a revision, which is refused before its figure's cutoff" {
  at_the_office(() => {
    write_plan(office_plan(works_cutoff: 5s))
    closing = start_command("close 2027-01")
    wait(1s)
    expect_not_revised("vans=450.00", "vans has no value yet, so there's no estimate to revise")
    expect run_command(revise_gas).exit_code == 1

    expect closing.wait_for_exit(10s) == 0
    expect closing.stdout().contains("  gas          960.00  due from utility  approved by Tom\n")
  })
}

test "whatever fails, a revision is saved whole or not at all" {
  at_the_office(() => {
    close_and_approve("2027-01")
    check_all_or_nothing(revise_gas, reads: reads)
  })
}
