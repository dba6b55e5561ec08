// A firm that's small enough to check by eye. Every figure has an estimate, so a month closes even
// if no system answers.
import server/scenarios { run_command }
import ./plans {
  Draft, DraftFigure, DraftSystem, department, expense, fake_system, usage_figure, write_plan,
}
import ./running { expect_refused, printed, with_plan }

with scenarios

pub fn office_plan(utility_cutoff: Duration = 200ms, works_cutoff: Duration = 200ms) -> Draft {
  Draft {
    poll_seconds: 1s,
    systems: [
      DraftSystem { ..fake_system("utility", utility_cutoff), ignore: ["water"] },
      fake_system("works", works_cutoff),
    ],
    expenses: [
      expense("gas", "utility", "heating", "900"),
      expense("vans", "works", "repairs", "500"),
    ],
    usage: areas(),
    departments: [department("heating", "area-pumps", "area-valves")],
    product_lines: ["pumps", "valves", "repairs"],
  }
}

fn areas() -> List<DraftFigure> {
  [usage_figure("area-pumps", "works", "1"), usage_figure("area-valves", "works", "2")]
}

pub fn at_the_office(scene: fn()) { with_plan(office_plan().text(), scene) }

// February has other estimates, and no repairs.
pub fn write_february_plan() {
  write_plan(Draft {
    ..office_plan(),
    expenses: [
      expense("gas", "utility", "heating", "1200"),
      expense("vans", "works", "valves", "450"),
    ],
    product_lines: ["pumps", "valves"],
  })
}

// ## Steps that many tests take

pub fn approve_product_lines(period: Str) {
  _ = printed("approve {period} pumps=300.00 valves=600.00 repairs=500.00 --by Ruth")
}

pub fn close_and_approve(period: Str) {
  _ = printed("close {period}")
  approve_product_lines(period)
}

pub fn close_and_issue(period: Str) {
  close_and_approve(period)
  expect printed("issue {period} --by Ruth") == "issue {period} (Ruth)\n"
}

pub fn expect_not_issued(period: Str, reasons: Str) {
  expect_refused("issue", period, "--by Ruth", "{period} can't be issued: {reasons}")
}

// The hours have no estimate, so the month stays open.
pub fn close_without_hours() {
  hours: List<DraftFigure> = [usage_figure("hours", "works")]
  write_plan(Draft { ..office_plan(), usage: hours + areas() })
  expect run_command("close 2027-01").exit_code == 1
}

pub const february_commands: List<Text> = [
  "close 2027-02",
  "statement 2027-02",
  "approve 2027-02 pumps=300.00 --by Ruth",
  "refresh 2027-02",
  "correct 2027-02 gas=930.00 --by Tom",
  "estimate 2027-02 gas=960.00 --by Tom",
  "issue 2027-02 --by Ruth",
  "journal 2027-02",
]
