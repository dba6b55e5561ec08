// Odd cents and credits on their way through two departments. No system answers.
import server/scenarios { Peers, run_command, set_peer }
import ../helpers/fake_systems { Systems }
import ../helpers/plans { Draft, DraftDepartment, DraftShare, expense, fake_system, usage_figure }
import ../helpers/running { printed, refusal, with_plan }

with scenarios
with Peers = Systems {}

fn evenly(name: Str, by: Str, receivers: [Str]) -> DraftDepartment {
  DraftDepartment { name, spread: receivers.map(to => DraftShare { to, by }) }
}

// The spares have no estimate.
fn plan() -> Draft {
  Draft {
    poll_seconds: 1s,
    systems: [fake_system("utility", 200ms), fake_system("works", 200ms)],
    expenses: [
      expense("gas", "utility", "heating", "100"),
      expense("spares", "works", "maintenance"),
    ],
    usage: [usage_figure("area", "works", "1"), usage_figure("jobs", "works", "2.5")],
    departments: [
      evenly("heating", "area", ["maintenance", "pumps", "valves"]),
      evenly("maintenance", "jobs", ["pumps", "valves"]),
    ],
    product_lines: ["pumps", "valves"],
  }
}

test "an open month shows the shares that it has so far" {
  with_plan(plan().text(), () => {
    outcome = run_command("close 2027-01")
    expect outcome.exit_code == 1
    expect outcome.stdout == """
      Cost statement for 2027-01: NOT CLOSED

      Product lines
        pumps          waiting
          heating        33.33  *
          maintenance  waiting
        valves         waiting
          heating        33.33  *
          maintenance  waiting

      Departments
        heating         100.00  *  not approved
          gas           100.00  *
        maintenance    waiting
          spares       waiting
          heating        33.34  *

      Estimates to correct next month (* marks what rests on one)
        gas   100.00  due from utility  approved by Ruth
        area       1  due from works    approved by Ruth
        jobs     2.5  due from works    approved by Ruth

      Held up because
        spares hasn't come from works

      """
  })
}

test "a credit is spread to the cent, until nobody has used it" {
  with_plan(plan().text(), () => {
    for system in ["utility", "works"] { set_peer(system, :down) }
    _ = run_command("close 2027-01")
    expect printed("correct 2027-01 spares=-133.35 --by Tom") == """
      figure spares = -133.35 (entered by Tom)
      post -133.35 from spares to maintenance
      post -50.01 from maintenance to pumps
      post -50.00 from maintenance to valves

      """
    expect run_command("approve 2027-01 valves=-16.67 pumps=-16.67 --by Ruth")
      == refusal("pumps comes to -16.68, not -16.67")

    refreshed = run_command("refresh 2027-01")
    expect refreshed.exit_code == 1 and refreshed.stdout == "nothing changed\n"
    expect refreshed.stderr.starts_with("utility: ")

    unused = run_command("correct 2027-01 jobs=0 --by Tom")
    expect unused.exit_code == 1 and unused.stderr.contains("maintenance can't be spread")
    expect unused.stdout == """
      figure jobs = 0 (entered by Tom)
      reverse -50.01 from maintenance to pumps
      reverse -50.00 from maintenance to valves

      """
  })
}
