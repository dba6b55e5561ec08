// Compares a month, after each of a run of arrivals, corrections and revisions, with a slow model
// that works everything out afresh from the plan's names. The model calls none of the program's
// code.
import json
import time { YearMonth }
import ./account { Money, Quantity }
import ./journal
import ./month { Month, Offer, Unrevisable }
import ./plan { Department, Expense, Measure, Plan, Receiver }
import ./readings { Origin, Reading, Used, Value }
import ./helpers/samples
import ./statement

// ## Generated firms
// Of eight centers, the first five are departments. Of eight figures, the first four are expenses.

type Place = Int where 0 <= it < 8
data Route { skip: Place, by: Place }
data Firm { expenses_to: [Place; 4], routes: [[Route; 3]; 5] }
type Sender = estimate | system | hand
data Arrival { figure: Place, number: i16, sender: Sender }
data Guess { figure: Place, number: i16 }
type Step = correct(List<Arrival>) | revise(Guess, also: Guess?)

fn Firm.plan(self) -> Plan {
  var plan = Plan { expenses: [], product_lines: ["c5", "c6", "c7"] }
  for at, to in @expenses_to {
    plan.expenses.push(Expense { name: "f{at}", system: "any", to: "c{to}" })
    plan.usage.push(Measure { name: "f{at + 4}", system: "any" })
  }

  for at, routes in @routes {
    var spread = List<Receiver>()
    for route in routes {
      to = "c{at + 1 + route.skip % (7 - at)}"
      if spread.all(other => other.to != to) {
        spread.push(Receiver { to, by: "f{4 + route.by % 4}" })
      }
    }

    plan.departments.push(Department { name: "c{at}", spread })
  }

  plan
}

// Usage is kept small, so that ties and zeros are common.
fn Arrival.units(self) -> Int {
  if @figure < 4 { @number } else { Int(@number).abs() % 7 }
}

fn Arrival.offer(self) -> Offer {
  value: Value = if @figure < 4 {
    :money(Money.units(@units()))
  } else {
    :quantity(Quantity.units(@units()))
  }

  origin: Origin = match @sender {
    :estimate => :estimate("Ruth")
    :system => :system
    :hand => :hand("Tom")
  }

  Offer { figure: @figure, reading: Reading { value, origin } }
}

fn Guess.arrival(self) -> Arrival {
  Arrival { figure: @figure, number: @number, sender: :estimate }
}

fn Guess.offer(self) -> Offer {
  var offer = @arrival().offer()
  offer.reading.origin = :estimate("Tom")
  offer
}

// Returns false if the step is refused.
fn Step.apply(self, edit month: Month) -> Bool {
  match self {
    :correct(arrivals) => month.record(arrivals.map(arrival => arrival.offer()))
    :revise(first, also) => month.revise(
      both(first, also).map(guess => guess.offer())
    ) catch Unrevisable(_) {
      return false
    }
  }

  true
}

fn both(first: Guess, also: Guess?) -> List<Guess> {
  if also is some(second) { [first, second] } else { [first] }
}

// ## The model

data Known {
  units: Int = 0,
  is_marked: Bool = false,
  is_by_hand: Bool = false,
  is_revised: Bool = false,
}

fn take_in(edit figures: Map<Text, Known>, arrival: Arrival) {
  name = "f{arrival.figure}"
  if arrival.sender is :estimate and figures.has(name) { return }
  if arrival.sender is :system and figures.get(name)?.is_by_hand == true { return }

  figures[name] = Known {
    units: arrival.units(),
    is_marked: arrival.sender is :estimate,
    is_by_hand: arrival.sender is :hand,
  }
}

fn model_step(edit figures: Map<Text, Known>, step: Step) -> Bool {
  match step {
    :correct(arrivals) => for arrival in arrivals { take_in(edit figures, arrival) }
    :revise(first, also) => {
      guesses = both(first, also)
      if guesses.any(guess => figures.get("f{guess.figure}")?.is_marked != true) { return false }
      for guess in guesses {
        figures["f{guess.figure}"] = Known {
          units: guess.arrival().units(),
          is_marked: true,
          is_revised: true,
        }
      }
    }
  }

  true
}

fn model_totals(plan: Plan, figures: Map<Text, Known>) -> Map<Text, Known> {
  var totals = Map<Text, Known>()
  for center in 0..8 { totals["c{center}"] = Known {} }
  for expense in plan.expenses { charge(edit totals, expense.to, figures.get(expense.name)) }

  for department in plan.departments {
    shares = model_shares(department, totals, figures)
    for at, receiver in department.spread {
      charge(edit totals, receiver.to, shares.map(known => known[at]))
    }
  }

  totals
}

// A total that's charged an unknown cost becomes unknown, and leaves the map.
fn charge(edit totals: Map<Text, Known>, name: Str, cost: Known?) {
  if cost is some(known) and totals.get(name) is some(total) {
    totals[name] = Known {
      units: total.units + known.units,
      is_marked: total.is_marked or known.is_marked,
    }
  } else {
    _ = totals.swap_remove(name)
  }
}

fn model_shares(
  department: Department,
  totals: Map<Text, Known>,
  figures: Map<Text, Known>,
) -> List<Known>? {
  total = try totals.get(department.name)
  var weights = List<Int>(), is_marked = total.is_marked
  for receiver in department.spread {
    used = try figures.get(receiver.by)
    weights.push(used.units)
    if used.is_marked { is_marked = true }
  }

  if total.units == 0 { return weights.map(_ => Known { is_marked }) }
  if weights.sum() == 0 { return none }

  var cents = weights.map(weight => total.units * weight / weights.sum())
  var lost = weights.map(weight => total.units.abs() * weight % weights.sum())
  while cents.sum() != total.units {
    var most = 0
    for at, remainder in lost {
      if remainder > lost[most] { most = at }
    }

    cents[most] += total.units.sign()
    lost[most] = -1
  }

  cents.map(units => Known { units, is_marked })
}

// ## The comparison

// Keeps the postings that haven't been reversed, as an auditor would.
fn replay(edit standing: List<journal.Posting>, changes: [journal.Change]) {
  for change in changes {
    if change is :posted(posting) { standing.push(posting) }
    if change is :reversed(posting) {
      expect not changes.has(:posted(posting))
      _ = standing.remove(standing.find(posting) else panic("this was never posted"))
    }
  }
}

// The words after a name, on the statement's row for a total or an estimate.
fn printed_row(text: Str, name: Str) -> List<Text>? {
  (tables, _) = text.cut_text("Held up because")
  line = try tables.lines().first_where(each => each.starts_with("  {name} "))
  line.trim().trim_prefix(name).words().map(word => Text(word))
}

fn compare_statement(month: Month, figures: Map<Text, Known>, totals: Map<Text, Known>) {
  text = statement.render(YearMonth { year: 2027, month: 1 }, month)
  for at in 0..8 {
    row = printed_row(text, "c{at}")?.join(" ")
    if totals.get("c{at}") is some(total) {
      mark = if total.is_marked { " *" } else { "" }
      approval = if month.approvals[at] is none { "not approved" } else { "approved by Ruth" }
      expect row == "{Money.units(total.units)}{mark} {approval}"
    } else {
      expect row == "waiting"
    }

    expect printed_row(text, "f{at}")?.join(" ") == model_estimate_row(figures, at)
  }
}

fn model_estimate_row(figures: Map<Text, Known>, at: Int) -> Text? {
  figure = try figures.get("f{at}")
  if not figure.is_marked { return none }

  number = if at < 4 {
    Money.units(figure.units).text()
  } else {
    Quantity.units(figure.units).text().without_trailing_zeros()
  }

  "{number} due from any approved by {if figure.is_revised { "Tom" } else { "Ruth" }}"
}

// Every line about an approval has its total's amount and mark, as they are in `totals`.
fn compare_approval_lines(changes: [journal.Change], totals: Map<Text, Known>) {
  for line in journal.describe(changes).lines() {
    rest =
      line.strip_prefix("approve ") else line.strip_prefix("withdraw approval of ") else continue
    name = rest.cut(' ').0
    total = totals.get(name) else panic("only a known total is approved")
    mark = if total.is_marked { " *" } else { "" }
    expect rest == "{name} at {Money.units(total.units)}{mark} (Ruth)"
  }
}

fn compare(firm: Firm, steps: [Step]) {
  plan = firm.plan()
  var month = Month(plan.layout()), figures = Map<Text, Known>()
  var standing = List<journal.Posting>()
  for step in steps {
    before = model_totals(plan, figures)
    is_accepted = model_step(edit figures, step)

    after = model_totals(plan, figures)
    unapproved = copy month
    samples.approve_all(edit month)
    compare_approval_lines(journal.changes(unapproved, month), before)

    earlier = copy month
    expect step.apply(edit month) == is_accepted
    changes = journal.changes(earlier, month)
    replay(edit standing, changes)
    compare_approval_lines(changes, before)

    for center, account in month.ledger.accounts {
      (was, now) = (before.get("c{center}"), after.get("c{center}"))
      expect account.total?.amount.units == now?.units
      expect account.total?.is_estimated == now?.is_marked
      expect (month.approvals[center] is not none) == (was is not none and was?.units == now?.units)
      expect changes.any(change => change is :withdrawn(name, _) and name == "c{center}")
        == (was is not none and was?.units != now?.units)
      if now is some(total) {
        posted = standing.filter(posting => posting.to == "c{center}")
        expect posted.sum(posting => posting.amount.units) == total.units
      }
    }

    expect month.ledger.is_closed() == (figures.size == 8 and after.size == 8)
    if after.size == 8 {
      spent = plan.expenses.sum(expense => figures.get(expense.name)?.units else 0)
      expect month.ledger.accounts[5..].sum(line => line.total?.amount.units else 0) == spent
    }
  }

  compare_statement(month, figures, model_totals(plan, figures))
  expect json.decode<Month>(json.encode(month)) == month
}

test "figures that trickle in match the model" (firm: Firm, arrivals: List<Arrival>) {
  compare(firm, arrivals.map(arrival => Step.correct([arrival])))
}

test "corrections to a whole month match the model" (
  firm: Firm,
  first: [Arrival; 8],
  corrections: List<List<Arrival>>,
) {
  var every_figure = List<Arrival>()
  for figure in 0..8 { every_figure.push(Arrival { ..first[figure], figure }) }
  compare(
    firm,
    (List.filled(1, every_figure) + corrections).map(arrivals => Step.correct(arrivals)),
  )
}

test "revisions, as real figures trickle in, match the model" (
  firm: Firm,
  estimates: [i16; 8],
  missing: Place?,
  rounds: List<(Guess, Guess?, Arrival?)>,
) {
  var steps = List<Step>()
  for figure in 0..8 {
    if missing != figure {
      steps.push(:correct([Arrival { figure, number: estimates[figure], sender: :estimate }]))
    }
  }

  for (first, also, late) in rounds {
    steps.push(:revise(first, also))
    if late is some(arrival) { steps.push(:correct([arrival])) }
  }

  compare(firm, steps)
}

test "a month with the largest expenses that are accepted adds up, prints and reads back" (
  firm: Firm,
  parts: [u8; 4],
  is_credit: [Bool; 4],
  usage: [Used; 4],
) {
  amounts = Money.units(Int.max_value()).split_by_weights(parts.map(part => Int(part) + 1))
    else panic("the weights are positive")
  var offers = List<Offer>()
  for at, amount in amounts {
    spent = if is_credit[at] { -amount } else { amount }
    offers.push(Offer { figure: at, reading: Reading { value: :money(spent), origin: :system } })
    offers.push(Offer {
      figure: at + 4,
      reading: Reading { value: :quantity(usage[at]), origin: :system },
    })
  }

  var month = Month(firm.plan().layout())
  month.record(offers)
  text = statement.render(YearMonth { year: 2027, month: 1 }, month)
  expect text.contains("all expenses") == month.ledger.is_closed()
  expect json.decode<Month>(json.encode(month)) == month
}
