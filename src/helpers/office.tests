// A firm that's small enough to check by eye. Every figure has an estimate, so a month closes even
// if no system answers.
import server/scenarios { peer_address, run_command, write_file }
import ../main
import ./running { expect_refused, printed }

with scenarios

pub fn plan_text() -> Text {
  text = """
    \{
      'poll_seconds': 1,
      'systems': [
        \{'name': 'utility', 'url': '{peer_address("utility")}', 'cutoff_seconds': 0.2,
          'ignore': ['water']\},
        \{'name': 'works', 'url': '{peer_address("works")}', 'cutoff_seconds': 0.2\}
      ],
      'expenses': [
        \{'name': 'gas', 'system': 'utility', 'to': 'heating', {estimate(900)}\},
        \{'name': 'vans', 'system': 'works', 'to': 'repairs', {estimate(500)}\}
      ],
      'usage': [
        \{'name': 'area-pumps', 'system': 'works', {estimate(1)}\},
        \{'name': 'area-valves', 'system': 'works', {estimate(2)}\}
      ],
      'departments': [\{
        'name': 'heating',
        'spread': [\{'to': 'pumps', 'by': 'area-pumps'\}, \{'to': 'valves', 'by': 'area-valves'\}]
      \}],
      'product_lines': ['pumps', 'valves', 'repairs']
    \}
    """
  text.replace("'", `"`)
}

fn estimate(value: Int) -> Text {
  "\"estimate\": \{\"value\": {value}, \"approved_by\": \"Ruth\"\}"
}

pub fn at_the_office(scene: fn()) {
  plan = plan_text()
  scenarios.run(main.main, autostart: false, files: [("plan.json", plan)], scene)
}

// February has other estimates, and no repairs.
pub fn write_february_plan() {
  february = plan_text()
    .replace(`"value": 900`, `"value": 1200`)
    .replace(`"value": 500`, `"value": 450`)
    .replace(`"to": "repairs"`, `"to": "valves"`)
    .replace(`, "repairs"]`, "]")
  write_file("plan.json", february)
}

// ## Steps that many tests take

pub fn close_and_approve(period: Str) {
  _ = printed("close {period}")
  _ = printed("approve {period} pumps=300.00 valves=600.00 repairs=500.00 --by Ruth")
}

pub fn close_and_issue(period: Str) {
  close_and_approve(period)
  expect printed("issue {period} --by Ruth") == "issue {period} (Ruth)\n"
}

pub fn expect_not_issued(period: Str, reasons: Str) {
  expect_refused("issue", period, "--by Ruth", "{period} can't be issued: {reasons}")
}

// The hours have no estimate, so the month stays open.
pub fn close_without_hours() {
  hours = `"usage": [{"name": "hours", "system": "works"},`
  write_file("plan.json", plan_text().replace(`"usage": [`, hours))
  expect run_command("close 2027-01").exit_code == 1
}

pub const february_commands: List<Text> = [
  "close 2027-02",
  "statement 2027-02",
  "approve 2027-02 pumps=300.00 --by Ruth",
  "refresh 2027-02",
  "correct 2027-02 gas=930.00 --by Tom",
  "estimate 2027-02 gas=960.00 --by Tom",
  "issue 2027-02 --by Ruth",
  "journal 2027-02",
]
