// Approvals of totals that rest on an estimate. No system answers.
import server/scenarios { Peers }
import ../helpers/fake_systems { Systems }
import ../helpers/office { at_the_office }
import ../helpers/running { printed }

with scenarios
with Peers = Systems {}

test "approvals and withdrawals are marked, and the journal keeps them as they were printed" {
  at_the_office(() => {
    expect printed("close 2027-01").contains("  pumps               300.00  *  not approved\n")
    expect printed("correct 2027-01 vans=500.00 area-pumps=1 --by Tom")
      == "figure vans = 500.00 (entered by Tom)\nfigure area-pumps = 1 (entered by Tom)\n"

    approved = printed("approve 2027-01 heating=900.00 pumps=300.00 repairs=500.00 --by Ruth")
    expect approved == """
      approve heating at 900.00 * (Ruth)
      approve pumps at 300.00 * (Ruth)
      approve repairs at 500.00 (Ruth)

      """

    // This clears the heating's mark. The pumps still rest on the valves' area.
    expect printed("correct 2027-01 gas=900.00 --by Tom")
      == "figure gas = 900.00 (entered by Tom)\n"
    expect printed("approve 2027-01 heating=900.00 --by Ruth") == "nothing changed\n"

    corrected = printed("correct 2027-01 gas=930.00 area-valves=2 --by Tom")
    expect corrected == """
      figure gas = 930.00 (entered by Tom)
      figure area-valves = 2 (entered by Tom)
      reverse 900.00 from gas to heating
      post 930.00 from gas to heating
      reverse 300.00 from heating to pumps
      post 310.00 from heating to pumps
      reverse 600.00 from heating to valves
      post 620.00 from heating to valves
      withdraw approval of heating at 900.00 (Ruth)
      withdraw approval of pumps at 300.00 * (Ruth)

      """
    expect printed("approve 2027-01 pumps=310.00 --by Ruth") == "approve pumps at 310.00 (Ruth)\n"

    journal = printed("journal 2027-01")
    expect journal.contains(approved) and journal.contains(corrected)
  })
}
