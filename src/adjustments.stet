// What the issued months have left to report. It's worked out afresh from their books each time.
import system { unquoted_line }
import time { YearMonth }
import ./account { Cost }
import ./layout { Name }
import ./month { Estimated, Line }

// This is wider than Money, which can't hold every difference between two totals.
pub data Amount { cents: i128, is_estimated: Bool = false }

pub fn amount_of(cost: Cost) -> Amount {
  Amount { cents: cost.amount.units, is_estimated: cost.is_estimated }
}

pub fn Amount.number(self) -> Text {
  sign = if @cents < 0 { "-" } else { "" }
  "{sign}{@cents.abs() / 100}.{Int(@cents.abs() % 100).zero_pad(2)}"
}

// One product line of one month.
pub data Subject { period: YearMonth, line: Name }

pub fn Subject.label(self) -> Text { "{@line} for {@period}" }

// A total or an adjustment, as an issued statement gave it.
pub data Reported { subject: Subject, amount: Amount }

// An issued month's product lines and estimates as they now stand, and all that its statement
// reported.
pub data IssuedMonth {
  period: YearMonth,
  lines: List<Line>,
  estimates: List<Estimated>,
  reported: List<Reported>,
}

// The amount is none while its line is waiting for a total.
pub data Adjustment { subject: Subject, amount: Amount?, is_approved: Bool }

// An amount was reported for a line that its month doesn't have, so one of the books was swapped.
pub data Unmatched { subject: Subject }

pub Unmatched is Shown {
  fn text(self) -> LogLine {
    unquoted_line("{@subject.label()} has been reported, but that month's book has no such line")
  }
}

pub fn due(months: [IssuedMonth]) -> List<Adjustment> {
  var reported = cents_by_subject(months), found = List<Adjustment>()
  for month in months {
    for line in month.lines {
      subject = Subject { period: month.period, line: line.name }
      so_far = reported.swap_remove(subject) else 0
      amount = line.total.map(total => Amount {
        cents: i128(total.amount.units) - so_far,
        is_estimated: total.is_estimated,
      })

      if amount?.cents != 0 {
        found.push(Adjustment { subject, amount, is_approved: line.is_approved })
      }
    }
  }

  // What's left should be from the oldest months, whose books have been moved away.
  for subject, _ in reported {
    if months.any(month => month.period == subject.period) { fail Unmatched { subject } }
  }

  found
}

fn cents_by_subject(months: [IssuedMonth]) -> Map<Subject, i128> {
  var cents = Map<Subject, i128>()
  for month in months {
    for item in month.reported { cents.get_or_insert(item.subject, 0) += item.amount.cents }
  }

  cents
}

// Each product line's own total plus its adjustments. Names that only the adjustments have follow.
pub fn to_report(lines: [Line], adjustments: [Adjustment]) -> Map<Name, Amount?> {
  var amounts = Map<Name, Amount?>()
  for line in lines { amounts[line.name] = line.total.map(amount_of) }
  for adjustment in adjustments {
    edit amount = amounts.get_or_insert(adjustment.subject.line, Amount { cents: 0 })
    amount = add(amount, adjustment.amount)
  }

  amounts
}

// A sum is waiting if either part is, and otherwise marked if either is.
pub fn add(first: Amount?, second: Amount?) -> Amount? {
  (a, b) = (try first, try second)
  Amount { cents: a.cents + b.cents, is_estimated: a.is_estimated or b.is_estimated }
}
