// Compares the real main, over drawn runs of corrections, revisions, approvals, issues and moved
// books, with a slow model of four months. The model calls none of the program's code.
import io
import server/scenarios { run_command, set_peer }
import ../account { Money }
import ../helpers/office { at_the_office, office_plan }
import ../helpers/plans { write_plan }
import ../helpers/running { adjusted, owed, printed, rows }

with scenarios

const periods: List<Text> = ["2026-11", "2026-12", "2027-01", "2027-02"]

type Place = Int where 0 <= it < 4
type Few = Int where 0 <= it < 3

// Gas comes in multiples of 300.00, so that there are no odd cents.
type Correction = gas(Few) | vans(Few) | areas(are_zero: Bool)

type Step =
  | correct(Place, Correction)
  | correct_issued(Place, Correction)
  | revise_gas(Place, Few)
  | approve(Place, line: Few)
  | issue(Place)
  | approve_and_issue_next
  | move_oldest
  | move_latest

// ## The model

data Total { cents: Int, is_marked: Bool = false }
data Due { from: Int, line: Text, total: Total? }
data Final { text: Text, totals: Map<Text, Int>, carried: List<Due> }

data Costs {
  has_repairs: Bool,
  gas: Total = Total { cents: 90000, is_marked: true },
  gas_estimated_by: Text = "Ruth",
  vans: Total = Total { cents: 50000, is_marked: true },
  are_areas_estimated: Bool = true,
  are_areas_zero: Bool = false,
  approved: Set<Text> = Set(),
  issued: Final? = none,
}

fn sum_of(parts: [Total?]) -> Total? {
  if parts.has(none) { return none }
  Total {
    cents: parts.sum(part => part?.cents else 0),
    is_marked: parts.any(part => part?.is_marked == true),
  }
}

fn Costs.lines(self) -> List<Text> {
  if @has_repairs { ["pumps", "valves", "repairs"] } else { ["valves", "pumps"] }
}

fn Costs.heating(self, thirds: Int) -> Total? {
  if @are_areas_zero { return none }
  Total { cents: @gas.cents / 3 * thirds, is_marked: @gas.is_marked or @are_areas_estimated }
}

fn Costs.total(self, line: Str) -> Total? {
  match line {
    "pumps" => @heating(1)
    "valves" => if @has_repairs { @heating(2) } else { sum_of([@heating(2), @vans]) }
    else => @vans
  }
}

fn Costs.withdraw_changed(edit self, was: Costs) {
  for line in was.lines() {
    if was.total(line)?.cents != @total(line)?.cents { _ = @approved.swap_remove(line) }
  }
}

fn latest(months: [Costs]) -> Int? { months.find_last_where(month => month.issued is not none) }

fn due_in(months: [Costs], at: Int) -> List<Due> {
  var found = List<Due>()
  if latest(months) != at - 1 { return found }

  for from, month in months {
    issued = month.issued else continue
    for line in month.lines() {
      var reported = issued.totals[line]
      for later in months[from + 1..] {
        for carry in (later.issued else continue).carried {
          if carry.from == from and carry.line == line { reported += carry.total?.cents else 0 }
        }
      }

      total = sum_of([month.total(line), Total { cents: -reported }])
      if total?.cents != 0 { found.push(Due { from, line, total }) }
    }
  }

  found
}

fn can_issue(months: [Costs], at: Int) -> Bool {
  (latest(months) is none or latest(months) == at - 1)
    and not months[at].are_areas_zero
    and months[at].lines().all(line => months[at].approved.has(line))
    and due_in(months, at).all(due => months[due.from].approved.has(due.line))
}

fn shown(total: Total?) -> Text {
  known = total else return "waiting"
  "{Money.units(known.cents)}{if known.is_marked { " *" } else { "" }}"
}

fn rows_to_report(month: Costs, due: [Due]) -> List<Text> {
  if due.is_empty() { return [] }

  var names = month.lines()
  for each in due { names.push_unique(each.line) }
  totals = names.map(name => {
    var parts = due.filter(each => each.line == name).map(each => each.total)
    if month.lines().has(name) { parts.push(month.total(name)) }
    sum_of(parts)
  })

  var found = List<Text>()
  for at, name in names { found.push("{name} {shown(totals[at])}") }
  found.push("all product lines {shown(sum_of(totals))}")
  found
}

fn owed_in(months: [Costs], at: Int) -> List<Text> {
  var found = List<Text>()
  for from, month in months {
    if latest(months) != at - 1 or month.issued is none { continue }
    if month.gas.is_marked {
      gas = Money.units(month.gas.cents)
      found.push(
        "gas for {periods[from]} {gas} due from utility approved by {month.gas_estimated_by}"
      )
    }

    from_works = "due from works approved by Ruth"
    if month.vans.is_marked { found.push("vans for {periods[from]} 500.00 {from_works}") }
    if month.are_areas_estimated {
      found.push("area-pumps for {periods[from]} 1 {from_works}")
      found.push("area-valves for {periods[from]} 2 {from_works}")
    }
  }

  found
}

// ## Taking each step in both

fn begin(at: Int, has_repairs: Bool) -> Costs {
  var plan = office_plan()
  if not has_repairs {
    plan.expenses[1].to = "valves"
    plan.product_lines = ["valves", "pumps"]
  }

  write_plan(plan)
  _ = printed("close {periods[at]}")
  Costs { has_repairs }
}

fn correct(edit months: List<Costs>, at: Int, correction: Correction) {
  was = copy months[at]
  edit month = months[at]
  figures: Text = match correction {
    :gas(few) => {
      month.gas = Total { cents: 60000 + 30000 * few }
      "gas={Money.units(month.gas.cents)}"
    }
    :vans(few) => {
      month.vans = Total { cents: 49999 + few }
      "vans={Money.units(month.vans.cents)}"
    }
    :areas(are_zero) => {
      month.are_areas_estimated = false
      month.are_areas_zero = are_zero
      if are_zero { "area-pumps=0 area-valves=0" } else { "area-pumps=1 area-valves=2" }
    }
  }

  month.withdraw_changed(was)
  expect run_command("correct {periods[at]} {figures} --by Tom").exit_code
    == if month.are_areas_zero { 1 } else { 0 }
}

fn revise_gas(edit months: List<Costs>, at: Int, cents: Int) {
  outcome = run_command("estimate {periods[at]} gas={Money.units(cents)} --by Tom")
  was = copy months[at]
  if not was.gas.is_marked {
    expect outcome.exit_code == 2
    return
  }

  edit month = months[at]
  month.gas.cents = cents
  month.gas_estimated_by = "Tom"
  month.withdraw_changed(was)
  expect outcome.exit_code == if month.are_areas_zero { 1 } else { 0 }
}

fn approve(edit months: List<Costs>, at: Int, line: Str) {
  total = months[at].total(line) else return
  _ = printed("approve {periods[at]} {line}={Money.units(total.cents)} --by Ruth")
  _ = months[at].approved.add(line)
}

fn issue(edit months: List<Costs>, at: Int) {
  before = printed("statement {periods[at]}")
  outcome = run_command("issue {periods[at]} --by Ruth")
  expect outcome.exit_code == if can_issue(months, at) { 0 } else { 2 }
  if outcome.exit_code != 0 { return }

  carried = due_in(months, at)
  lines = carried.map(due => "carry {shown(due.total)} to {due.line} for {periods[due.from]}\n")
  expect outcome.stdout == "{lines.join("")}issue {periods[at]} (Ruth)\n"

  totals = Map.of(months[at].lines(), line => {
    (copy line, months[at].total(line)?.cents else panic("the month is closed"))
  })

  months[at].issued = Final {
    text: before.replace(": closed", ": issued by Ruth"),
    totals,
    carried,
  }
}

fn approve_and_issue_next(edit months: List<Costs>) {
  next = (latest(months) else -1) + 1
  if next == months.size { return }

  for line in months[next].lines() { approve(edit months, next, line) }
  for due in due_in(months, next) { approve(edit months, due.from, due.line) }
  issue(edit months, next)
}

// The month is then begun afresh, with the other plan.
fn move_away(edit months: List<Costs>, moved: Int?) {
  at = moved else return
  io.remove_tree("books/{periods[at]}")
  months[at] = begin(at, not months[at].has_repairs)
}

fn take_step(edit months: List<Costs>, step: Step) {
  match step {
    :correct(at, correction) => correct(edit months, at, correction)
    :correct_issued(at, correction) =>
      correct(edit months, at % ((latest(months) else 0) + 1), correction)
    :revise_gas(at, few) => revise_gas(edit months, at, 60000 + 30000 * few)
    :approve(at, line) => approve(edit months, at, months[at].lines().get(line) else "pumps")
    :issue(at) => issue(edit months, at)
    :approve_and_issue_next => approve_and_issue_next(edit months)
    :move_oldest => move_away(edit months, months.find_where(month => month.issued is not none))
    :move_latest => move_away(edit months, latest(months))
  }
}

fn compare(months: [Costs]) {
  for at, month in months {
    text = printed("statement {periods[at]}")
    if month.issued is some(issued) {
      expect text == issued.text
      continue
    }

    due = due_in(months, at)
    expect rows(text, adjusted)
      == due.map(each => "{each.line} for {periods[each.from]} {shown(each.total)}")
    expect rows(text, "To report") == rows_to_report(month, due)
    expect rows(text, owed) == owed_in(months, at)
  }
}

// Each round ends with a try at the next month, or few runs would issue several.
test "every month's statement matches the model" (has_repairs: [Bool; 4], rounds: [[Step; 4]; 4]) {
  at_the_office(() => {
    for system in ["utility", "works"] { set_peer(system, :down) }
    var months = List<Costs>()
    for at, has in has_repairs { months.push(begin(at, has)) }

    for steps in rounds {
      for step in steps {
        take_step(edit months, step)
        compare(months)
      }

      approve_and_issue_next(edit months)
      compare(months)
    }
  })
}
