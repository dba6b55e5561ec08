// Decides whether a month can be issued, and what its book then keeps for good.
import system { unquoted_line }
import time { YearMonth }
import ./adjustments { Adjustment, IssuedMonth, Reported, Subject, amount_of }
import ./month { Month }
import ./readings { Person }
import ./statement

// The statement is kept as it was printed, so that not even a later version can change it. It
// reported the adjustments that it carried, and the month's own totals.
pub data Issue { by: Person, statement: Text, reported: List<Reported> }

pub data Refusal { period: YearMonth, reasons: List<Text> }

pub Refusal is Shown {
  fn text(self) -> LogLine {
    unquoted_line("{@period} can't be issued: {@reasons.join("; ")}")
  }
}

// `earlier` has the months that are issued, oldest first.
pub fn prepare(period: YearMonth, month: Month, earlier: [IssuedMonth], by: Person) -> Issue {
  if earlier.last()?.period is some(latest) and latest.months_until(period) != 1 {
    fail Refusal { period, reasons: [out_of_turn(latest)] }
  }

  due = adjustments.due(earlier)
  reasons = obstacles(month, due)
  if not reasons.is_empty() { fail Refusal { period, reasons } }

  carried = due.map(adjustment => Reported {
    subject: adjustment.subject,
    amount: adjustment.amount else panic("an approved line has a total"),
  })

  totals = month.product_lines().map(line => Reported {
    subject: Subject { period, line: line.name },
    amount: amount_of(line.total else panic("a closed month has every total")),
  })

  Issue {
    by,
    statement: statement.render_issued(period, month, earlier, by),
    reported: carried + totals,
  }
}

fn out_of_turn(latest: YearMonth) -> Text {
  next = latest.plus_months(1) else return "no month comes after {latest}"
  "the latest issued month is {latest}, so the next is {next}"
}

fn obstacles(month: Month, due: [Adjustment]) -> List<Text> {
  statement.holdups(month.ledger).map(reason => "it isn't closed, as {reason}")
    + month.product_lines()
      .filter(line => not line.is_approved)
      .map(line => "{line.name} isn't approved")
    + due
      .filter(adjustment => not adjustment.is_approved)
      .map(adjustment => "{adjustment.subject.label()} isn't approved")
}
