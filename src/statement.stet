// The statement that the accounts office reads.
import json
import time { YearMonth }
import unicode
import ./account { Cost, add_up, all_known }
import ./adjustments { Adjustment, Amount, IssuedMonth, amount_of }
import ./layout { Name }
import ./ledger { Ledger }
import ./month { Estimated, Month }
import ./readings { Person, as_cost }

type Row = List<Text>

// `earlier` has the issued months if this is the next month, and is otherwise empty.
pub fn render(period: YearMonth, month: Month, earlier: [IssuedMonth] = []) -> Text {
  render_as(if month.ledger.is_closed() { "closed" } else { "NOT CLOSED" }, period, month, earlier)
}

pub fn render_issued(period: YearMonth, month: Month, earlier: [IssuedMonth], by: Person) -> Text {
  render_as("issued by {by}", period, month, earlier)
}

fn render_as(status: Str, period: YearMonth, month: Month, earlier: [IssuedMonth]) -> Text {
  var text = "Cost statement for {period}: {status}\n"
  add_totals(edit text, month)
  add_issued_months(edit text, month, earlier)
  add_estimates(edit text, month)
  add_section(edit text, "Held up because", holdups(month.ledger))
  add_section(edit text, "Sent but not counted", uncounted_figures(month))
  text
}

const indent = "  "

// A section that has no lines is left out.
fn add_section(edit text: Text, heading: Str, lines: [Str]) {
  if lines.is_empty() { return }

  text += "\n{heading}\n"
  for line in lines { text += "{indent}{line}\n" }
}

fn add_table(edit text: Text, heading: Str, rows: [Row]) {
  add_section(edit text, heading, aligned(rows).lines())
}

fn aligned(rows: [Row]) -> Text { unicode.format_table(rows, [:left, :right]) }

// These three sections share their columns, so they're aligned as one table and then cut apart.
fn add_totals(edit text: Text, month: Month) {
  var rows = total_rows(month, of_product_lines: true)
  departments_at = rows.size
  rows += total_rows(month, of_product_lines: false)
  reconciliation_at = rows.size
  rows += reconciliation_rows(month.ledger)
  end = rows.size

  // This row isn't printed. It keeps the amounts to the right of the first heading.
  first_heading = "Product lines"
  rows.push([" ".repeat(first_heading.size - indent.size)])

  all = aligned(rows)
  lines = all.lines()
  add_section(edit text, first_heading, lines[..departments_at])
  add_section(edit text, "Departments", lines[departments_at..reconciliation_at])
  add_section(edit text, "Reconciliation", lines[reconciliation_at..end])
}

fn total_rows(month: Month, of_product_lines: Bool) -> List<Row> {
  var rows = List<Row>()
  for at, center in month.ledger.layout.centers {
    if center.is_product_line() == of_product_lines { rows += center_rows(month, at) }
  }

  rows
}

// A center's total, and below it the postings that make it up.
fn center_rows(month: Month, at: Size) -> List<Row> {
  layout = month.ledger.layout
  account = month.ledger.accounts[at]
  var heading = cost_row(layout.centers[at].name, account.total)
  if month.approvals[at] is some(approval) {
    heading.push("approved by {approval.by}")
  } else if account.total is not none {
    heading.push("not approved")
  }

  var rows: List<Row> = [heading]
  for position, source in layout.centers[at].sources {
    rows.push(cost_row("{indent}{layout.source_name(source)}", account.costs[position]))
  }

  rows
}

fn reconciliation_rows(ledger: Ledger) -> List<Row> {
  var line_totals = List<Cost?>()
  for at, center in ledger.layout.centers {
    if center.is_product_line() { line_totals.push(ledger.accounts[at].total) }
  }

  charged = add_up(all_known(line_totals) else return [])
  spent = add_up(ledger.readings.filter_map(as_cost))
  if charged.amount != spent.amount { panic("the product lines cost what the firm spent") }
  [cost_row("all product lines", charged), cost_row("all expenses", spent)]
}

fn cost_row(take label: Text, cost: Cost?) -> Row { amount_row(label, cost.map(amount_of)) }

fn amount_row(take label: Text, amount: Amount?) -> Row {
  known = amount else return [label, "waiting"]
  [label, known.number(), if known.is_estimated { "*" } else { "" }]
}

fn add_estimates(edit text: Text, month: Month) {
  heading = "Estimates to correct next month"
  rows = month.estimates().map(each => estimate_row(each.figure.name, each))
  if rows.is_empty() {
    text += "\n{heading}: none\n"
  } else {
    add_table(edit text, "{heading} (* marks what rests on one)", rows)
  }
}

fn estimate_row(label: Str, estimate: Estimated) -> Row {
  [
    label,
    estimate.value.number(),
    "due from {estimate.figure.system}",
    "approved by {estimate.approved_by}",
  ]
}

fn add_issued_months(edit text: Text, month: Month, earlier: [IssuedMonth]) {
  due = adjustments.due(earlier)
  adjusted = due.map(each => amount_row(each.subject.label(), each.amount))
  owed = earlier.flat_map(issued => {
    issued.estimates.map(each => estimate_row("{each.figure.name} for {issued.period}", each))
  })

  add_table(edit text, "Adjustments from issued months", adjusted)
  add_table(edit text, "To report", rows_to_report(month, due))
  add_table(edit text, "Estimates still owed from issued months", owed)
}

fn rows_to_report(month: Month, due: [Adjustment]) -> List<Row> {
  if due.is_empty() { return [] }

  var rows = List<Row>(), all: Amount? = Amount { cents: 0 }
  for name, amount in adjustments.to_report(month.product_lines(), due) {
    rows.push(amount_row(name, amount))
    all = adjustments.add(all, amount)
  }

  rows.push(amount_row("all product lines", all))
  rows
}

// Lists what someone has to put right, and not the totals that are only waiting for that.
pub fn holdups(ledger: Ledger) -> List<Text> {
  // An open month always has a reason, and a closed one has none.
  claim result.is_empty() == ledger.is_closed()

  var reasons = ledger.missing_figures().map(at => {
    figure = ledger.layout.figures[at]
    "{figure.name} hasn't come from {figure.system}"
  })

  for at, center in ledger.layout.centers {
    invariant reasons.is_empty()
      == (not ledger.readings.has(none) and every done in 0..at { not ledger.is_stranded(done) })

    if ledger.is_stranded(at) {
      reasons.push("{center.name} can't be spread, since its usage figures are all zero")
    }
  }

  reasons
}

pub fn uncounted_figures(month: Month) -> List<Text> {
  month.uncounted.keys().sorted().flat_map(system => {
    month.uncounted[system].keys().sorted().map(name => "{printed_name(name)} from {system}")
  })
}

// A system can send any name. JSON lets some characters stand that a terminal would act on, so
// those are escaped too.
fn printed_name(name: Str) -> Text {
  if Name.of(name) is not none { return name }

  var printed = ""
  for c in json.quote(name).chars {
    if c.is_unsafe_to_print() {
      for unit in "{c}".to_utf16() { printed += "\\u{unit.hex(4)}" }
    } else {
      printed.push_char(c)
    }
  }

  printed
}
