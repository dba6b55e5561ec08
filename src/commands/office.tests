// What the office is told, by the real main, at a firm that's small enough to check by eye.
import server/scenarios { CommandResult, Peers, run_command, set_peer, start_command, wait }
import ../helpers/fake_systems { Systems, send }
import ../helpers/office { at_the_office, office_plan }
import ../helpers/plans { write_plan }
import ../helpers/running { printed, refusal }

with scenarios

with Peers = Systems {}

const works_figures = "vans=500.00 area-pumps=1 area-valves=2"

// ## Figures that are sent but not counted

test "an expense that nobody added to the plan is named" {
  at_the_office(() => {
    send("utility", "gas=930.00 electricity=4100.00")
    send("works", works_figures)
    closed = run_command("close 2027-01")
    expect closed.exit_code == 0
    expect closed.stdout.ends_with("none\n\nSent but not counted\n  electricity from utility\n")
    expect closed.stderr.ends_with("sent but not counted: electricity from utility\n")
  })
}

test "a figure that comes from the wrong system is listed, and its estimate is used" {
  at_the_office(() => {
    set_peer("utility", :stall)
    send("works", "gas=930.00 {works_figures}")
    expect printed("close 2027-01").ends_with(
      "  gas  900.00  due from utility  approved by Ruth\n\nSent but not counted\n  gas from works\n"
    )
  })
}

test "a close that's waiting follows a reply that changes only in what isn't counted" {
  at_the_office(() => {
    write_plan(office_plan(utility_cutoff: 5s, works_cutoff: 5s))
    send("utility", "gas=930.00 oil=1")
    closing = start_command("close 2027-01")
    wait(500ms)
    expect printed("statement 2027-01").ends_with("counted\n  oil from utility\n")

    send("utility", "gas=930.00 electricity=4100.00")
    expect closing.wait_for_exit(10s) == 0
    expect closing.stdout().ends_with("counted\n  electricity from utility\n")
  })
}

test "the list leaves out nulls and what's ignored, and lasts until the next readable reply" {
  at_the_office(() => {
    Peers.sends["utility"] =
      `"gas": 930.00, "electricity": 4100.00, "water": 50.00, "Meter 2": "n/a", "oil": null`
    send("works", works_figures)
    section = "\nSent but not counted\n  \"Meter 2\" from utility\n  electricity from utility\n"
    closed = printed("close 2027-01")
    expect closed.contains("  all expenses       1430.00\n") and closed.ends_with(section)
    expect printed("statement 2027-01") == closed

    _ = Peers.sends.swap_remove("utility")
    expect run_command("refresh 2027-01").exit_code == 1
    expect printed("statement 2027-01") == closed

    send("utility", "gas=930.00")
    expect run_command("refresh 2027-01") == CommandResult { stdout: "nothing changed\n" }
    expect printed("statement 2027-01") + section == closed
  })
}

test "a plan can't both take and ignore a name from one system" {
  at_the_office(() => {
    var plan = office_plan()
    plan.systems[0].ignore = ["water", "vans", "gas"]
    write_plan(plan)
    expect run_command(each("close 2027-01", "refresh 2027-01"))
      == refusal("in the plan, gas from utility is both taken and ignored")
  })
}

// ## Approvals that rest on an estimate

test "approvals and withdrawals are marked, and the journal keeps them as they were printed" {
  at_the_office(() => {
    expect printed("close 2027-01").contains("  pumps               300.00  *  not approved\n")
    expect printed("correct 2027-01 vans=500.00 area-pumps=1 --by Tom")
      == "figure vans = 500.00 (entered by Tom)\nfigure area-pumps = 1 (entered by Tom)\n"

    approved = printed("approve 2027-01 heating=900.00 pumps=300.00 repairs=500.00 --by Ruth")
    expect approved == """
      approve heating at 900.00 * (Ruth)
      approve pumps at 300.00 * (Ruth)
      approve repairs at 500.00 (Ruth)

      """

    // This clears the heating's mark. The pumps still rest on the valves' area.
    expect printed("correct 2027-01 gas=900.00 --by Tom")
      == "figure gas = 900.00 (entered by Tom)\n"
    expect printed("approve 2027-01 heating=900.00 --by Ruth") == "nothing changed\n"

    corrected = printed("correct 2027-01 gas=930.00 area-valves=2 --by Tom")
    expect corrected == """
      figure gas = 930.00 (entered by Tom)
      figure area-valves = 2 (entered by Tom)
      reverse 900.00 from gas to heating
      post 930.00 from gas to heating
      reverse 300.00 from heating to pumps
      post 310.00 from heating to pumps
      reverse 600.00 from heating to valves
      post 620.00 from heating to valves
      withdraw approval of heating at 900.00 (Ruth)
      withdraw approval of pumps at 300.00 * (Ruth)

      """
    expect printed("approve 2027-01 pumps=310.00 --by Ruth") == "approve pumps at 310.00 (Ruth)\n"

    journal = printed("journal 2027-01")
    expect journal.contains(approved) and journal.contains(corrected)
  })
}
