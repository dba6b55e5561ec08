// Decides whether a month can be issued, and what its book then keeps for good.
import system { unquoted_line }
import time { YearMonth }
import ./month { Month }
import ./readings { Person }
import ./statement

// The statement is kept as it was printed, so that not even a later version can change it.
pub data Issue { by: Person, statement: Text }

pub data Refusal { period: YearMonth, reasons: List<Text> }

pub Refusal is Shown {
  fn text(self) -> LogLine {
    unquoted_line("{@period} can't be issued: {@reasons.join("; ")}")
  }
}

pub fn prepare(period: YearMonth, month: Month, by: Person) -> Issue {
  reasons = obstacles(month)
  if not reasons.is_empty() { fail Refusal { period, reasons } }

  Issue { by, statement: statement.render_issued(period, month, by) }
}

fn obstacles(month: Month) -> List<Text> {
  statement.holdups(month.ledger).map(reason => "it isn't closed, as {reason}")
    + month.product_lines()
      .filter(line => not line.is_approved)
      .map(line => "{line.name} isn't approved")
}
