// Decides whether a month can be issued, and what its book then keeps for good.
import system { unquoted_line }
import time { YearMonth }
import ./adjustments {
  Adjustment, IssuedMonth, Reported, Subject, amount_of, cents_due, cents_in, cents_of_lines,
}
import ./month { Month }
import ./readings { Person }
import ./statement

// The statement is kept as it was printed, so that not even a later version can change it. It
// reported the adjustments that it carried, and the month's own totals.
pub data Issue { by: Person, statement: Text, reported: List<Reported> }

pub data Refusal { period: YearMonth, reasons: List<Text> }

pub Refusal is Shown {
  fn text(self) -> LogLine {
    unquoted_line("{@period} can't be issued: {@reasons.join("; ")}")
  }
}

// `earlier` has the months that are issued, oldest first.
pub fn prepare(period: YearMonth, month: Month, earlier: [IssuedMonth], by: Person) -> Issue {
  // Only the first or the next month is issued, when it's closed and each product line is approved,
  // and so is each adjustment's line. Nothing else is a reason to refuse.
  spec is_ready = (earlier.last() is not some(latest) or is_month_after(period, latest.period))
    and month.ledger.is_closed()
    and every at, center in month.ledger.layout.centers {
      if center.shares.is_empty() { month.approvals[at] is not none }
    }

  claim if succeeds {
    is_ready and adjustments.due(earlier).all(each => each.is_approved)
  }

  claim if fails Refusal(_) {
    not is_ready or adjustments.due(earlier).any(each => not each.is_approved)
  }

  // The issue reports the month's own totals, and exactly what the earlier months had left.
  claim if succeeds {
    every subject: Subject {
      cents_in(result.reported, subject)
        == cents_due(adjustments.due(earlier), subject)
          + cents_of_lines(period, month.product_lines(), subject)
    }
  }

  if earlier.last()?.period is some(latest) and latest.months_until(period) != 1 {
    fail Refusal { period, reasons: [out_of_turn(latest)] }
  }

  due = adjustments.due(earlier)
  reasons = obstacles(month, due)
  if not reasons.is_empty() { fail Refusal { period, reasons } }

  carried = due.map(adjustment => Reported {
    subject: adjustment.subject,
    amount: adjustment.amount else panic("an approved line has a total"),
  })

  totals = month.product_lines().map(line => Reported {
    subject: Subject { period, line: line.name },
    amount: amount_of(line.total else panic("a closed month has every total")),
  })

  Issue {
    by,
    statement: statement.render_issued(period, month, earlier, by),
    reported: carried + totals,
  }
}

spec fn is_month_after(later: YearMonth, earlier: YearMonth) -> Bool {
  12 * later.year + later.month == 12 * earlier.year + earlier.month + 1
}

fn out_of_turn(latest: YearMonth) -> Text {
  next = latest.plus_months(1) else return "no month comes after {latest}"
  "the latest issued month is {latest}, so the next is {next}"
}

fn obstacles(month: Month, due: [Adjustment]) -> List<Text> {
  statement.holdups(month.ledger).map(reason => "it isn't closed, as {reason}")
    + month.product_lines()
      .filter(line => not line.is_approved)
      .map(line => "{line.name} isn't approved")
    + due
      .filter(adjustment => not adjustment.is_approved)
      .map(adjustment => "{adjustment.subject.label()} isn't approved")
}
