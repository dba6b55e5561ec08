// What the issued months have left to report. It's worked out afresh from their books each time.
import system { unquoted_line }
import time { YearMonth }
import ./account { Cost }
import ./layout { Name }
import ./month { Estimated, Line }

// This is wider than Money, which can't hold every difference between two totals.
pub data Amount { cents: i128, is_estimated: Bool = false }

pub fn amount_of(cost: Cost) -> Amount {
  Amount { cents: cost.amount.units, is_estimated: cost.is_estimated }
}

pub fn Amount.number(self) -> Text {
  sign = if @cents < 0 { "-" } else { "" }
  "{sign}{@cents.abs() / 100}.{Int(@cents.abs() % 100).zero_pad(2)}"
}

// One product line of one month.
pub data Subject { period: YearMonth, line: Name }

pub fn Subject.label(self) -> Text { "{@line} for {@period}" }

// A total or an adjustment, as an issued statement gave it.
pub data Reported { subject: Subject, amount: Amount }

// An issued month's product lines and estimates as they now stand, and all that its statement
// reported.
pub data IssuedMonth {
  period: YearMonth,
  lines: List<Line>,
  estimates: List<Estimated>,
  reported: List<Reported>,
}

// The amount is none while its line is waiting for a total.
pub data Adjustment { subject: Subject, amount: Amount?, is_approved: Bool }

// An amount was reported for a line that its month doesn't have, so one of the books was swapped.
pub data Unmatched { subject: Subject }

pub Unmatched is Shown {
  fn text(self) -> LogLine {
    unquoted_line("{@subject.label()} has been reported, but that month's book has no such line")
  }
}

pub fn due(months: [IssuedMonth]) -> List<Adjustment> {
  // Every cent is reported once. Only a line that's waiting for its total can't be accounted for.
  claim if succeeds {
    every subject: Subject {
      if is_among(months, subject) and not is_waiting(result, subject) {
        cents_reported(months, subject) + cents_due(result, subject) == cents_now(months, subject)
      }
    }
  }

  // Each adjustment is waiting, marked and approved just as its line is, and none is 0.00.
  claim if succeeds {
    every adjustment in result {
      adjustment.amount?.cents != 0 and follows_its_line(months, adjustment)
    }
  }

  // A line that has lost its total is never passed over.
  claim if succeeds {
    every month in months { shows_waiting(result, month.period, month.lines) }
  }

  var reported = cents_by_subject(months), found = List<Adjustment>()
  for at, month in months {
    invariant every subject: Subject {
      is_waiting(found, subject)
        or cents_reported(months, subject) + cents_due(found, subject)
          == cents_now(months[..at], subject) + (reported.get(subject) else 0)
    }

    invariant every each in found { each.amount?.cents != 0 and follows_its_line(months, each) }
    invariant every done in months[..at] { shows_waiting(found, done.period, done.lines) }

    for position, line in month.lines {
      invariant every done in months[..at] { shows_waiting(found, done.period, done.lines) }
      invariant shows_waiting(found, month.period, month.lines[..position])
      invariant every subject: Subject {
        is_waiting(found, subject)
          or cents_reported(months, subject) + cents_due(found, subject)
            == cents_now(months[..at], subject)
              + cents_of_lines(month.period, month.lines[..position], subject)
              + (reported.get(subject) else 0)
      }

      invariant every each in found { each.amount?.cents != 0 and follows_its_line(months, each) }

      subject = Subject { period: month.period, line: line.name }
      so_far = reported.swap_remove(subject) else 0
      amount = line.total.map(total => Amount {
        cents: i128(total.amount.units) - so_far,
        is_estimated: total.is_estimated,
      })

      if amount?.cents != 0 {
        found.push(Adjustment { subject, amount, is_approved: line.is_approved })
      }
    }
  }

  // What's left should be from the oldest months, whose books have been moved away.
  for subject, _ in reported {
    if months.any(month => month.period == subject.period) { fail Unmatched { subject } }
  }

  found
}

fn cents_by_subject(months: [IssuedMonth]) -> Map<Subject, i128> {
  claim every subject: Subject {
    (result.get(subject) else 0) == cents_reported(months, subject)
  }

  var cents = Map<Subject, i128>()
  for at, month in months {
    for position, item in month.reported {
      invariant every subject: Subject {
        (cents.get(subject) else 0)
          == cents_reported(months[..at], subject) + cents_in(month.reported[..position], subject)
      }

      cents.get_or_insert(item.subject, 0) += item.amount.cents
    }
  }

  cents
}

spec fn is_among(months: [IssuedMonth], subject: Subject) -> Bool {
  any month in months { month.period == subject.period }
}

spec fn is_waiting(adjustments: [Adjustment], subject: Subject) -> Bool {
  any each in adjustments { each.subject == subject and each.amount is none }
}

spec fn shows_waiting(adjustments: [Adjustment], period: YearMonth, lines: [Line]) -> Bool {
  every line in lines {
    if line.total is none { is_waiting(adjustments, Subject { period, line: line.name }) }
  }
}

spec fn follows_its_line(months: [IssuedMonth], adjustment: Adjustment) -> Bool {
  any month in months {
    month.period == adjustment.subject.period and any line in month.lines {
      line.name == adjustment.subject.line
        and adjustment.amount?.is_estimated == line.total?.is_estimated
        and adjustment.is_approved == line.is_approved
    }
  }
}

pub spec fn cents_in(reported: [Reported], subject: Subject) -> Int {
  reported.sum(item => if item.subject == subject { item.amount.cents } else { 0 })
}

spec fn cents_reported(months: [IssuedMonth], subject: Subject) -> Int {
  months.sum(month => cents_in(month.reported, subject))
}

pub spec fn cents_due(adjustments: [Adjustment], subject: Subject) -> Int {
  adjustments.sum(each => if each.subject == subject { each.amount?.cents else 0 } else { 0 })
}

pub spec fn cents_of_lines(period: YearMonth, lines: [Line], subject: Subject) -> Int {
  lines.sum(line => {
    if period == subject.period and line.name == subject.line {
      line.total?.amount.units else 0
    } else {
      0
    }
  })
}

spec fn cents_now(months: [IssuedMonth], subject: Subject) -> Int {
  months.sum(month => cents_of_lines(month.period, month.lines, subject))
}

// Each product line's own total plus its adjustments. Names that only the adjustments have follow.
pub fn to_report(lines: [Line], adjustments: [Adjustment]) -> Map<Name, Amount?> {
  var amounts = Map<Name, Amount?>()
  for line in lines { amounts[line.name] = line.total.map(amount_of) }
  for adjustment in adjustments {
    edit amount = amounts.get_or_insert(adjustment.subject.line, Amount { cents: 0 })
    amount = add(amount, adjustment.amount)
  }

  amounts
}

// A sum is waiting if either part is, and otherwise marked if either is.
pub fn add(first: Amount?, second: Amount?) -> Amount? {
  (a, b) = (try first, try second)
  Amount { cents: a.cents + b.cents, is_estimated: a.is_estimated or b.is_estimated }
}
