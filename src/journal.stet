// The audit trail of a month. Entries are only added: a posting is redone by reversing it and
// posting the new amount.
import time { YearMonth }
import ./account { Money }
import ./adjustments { Reported }
import ./issuing { Issue }
import ./layout { Name }
import ./ledger { Ledger, marks_follow_estimates, rests_on_estimate }
import ./month { Month }
import ./readings { Person, Reading }

pub data Entry { at: Moment, changes: List<Change> }

pub type Change =
  | figure(name: Name, reading: Reading)
  | reversed(Posting)
  | posted(Posting)
  | withdrawn(total: Name, approval: Signed)
  | approved(total: Name, approval: Signed)
  | carried(Reported)
  | issued(period: YearMonth, by: Person)

// An approval, with the mark that its total had at the time. Older entries have no marks.
pub data Signed { by: Person, amount: Money, is_estimated: Bool = false }

// An expense that's charged to a center, or one share of a department's spread.
pub data Posting { from: Name, to: Name, amount: Money }

// Lists the differences between two states of the same month.
pub fn changes(was: Month, now: Month) -> List<Change> {
  figure_changes(was.ledger, now.ledger)
    + posting_changes(was.ledger, now.ledger)
    + approval_changes(was, now)
}

pub fn issue_changes(period: YearMonth, issue: Issue) -> List<Change> {
  var found = List<Change>()
  for item in issue.reported {
    if item.subject.period != period { found.push(:carried(item)) }
  }

  found.push(:issued(period, issue.by))
  found
}

fn figure_changes(was: Ledger, now: Ledger) -> List<Change> {
  var found = List<Change>()
  for at, figure in now.layout.figures {
    if now.readings[at] is some(reading) and was.readings[at] != reading {
      found.push(:figure(figure.name, reading))
    }
  }

  found
}

fn posting_changes(was: Ledger, now: Ledger) -> List<Change> {
  var found = List<Change>()
  for at, center in now.layout.centers {
    for position, source in center.sources {
      before = was.accounts[at].costs[position]?.amount
      after = now.accounts[at].costs[position]?.amount
      if before == after { continue }

      from = now.layout.source_name(source)
      if before is some(amount) {
        found.push(:reversed(Posting { from, to: center.name, amount }))
      }

      if after is some(amount) {
        found.push(:posted(Posting { from, to: center.name, amount }))
      }
    }
  }

  found
}

fn approval_changes(was: Month, now: Month) -> List<Change> {
  // An approval goes by its total as it is, and a withdrawal by its total as it was.
  claim was.ledger.layout != now.ledger.layout or every change in result {
    match change {
      :approved(total, approval) => is_rightly_marked(now.ledger, total, approval)
      :withdrawn(total, approval) => is_rightly_marked(was.ledger, total, approval)
      else => false
    }
  }

  var found = List<Change>()
  for at, center in now.ledger.layout.centers {
    if was.approvals[at] == now.approvals[at] { continue }
    if signed(now, at) is some(approval) {
      found.push(:approved(center.name, approval))
    } else if signed(was, at) is some(approval) {
      found.push(:withdrawn(center.name, approval))
    }
  }

  found
}

spec fn is_rightly_marked(ledger: Ledger, total: Name, approval: Signed) -> Bool {
  any at, center in ledger.layout.centers {
    center.name == total
      and approval.is_estimated == rests_on_estimate(ledger.layout, ledger.readings, at)
  }
}

fn signed(month: Month, center: Size) -> Signed? {
  require center < month.approvals.size
  claim if result is some(approval) {
    approval.is_estimated == rests_on_estimate(month.ledger.layout, month.ledger.readings, center)
  }

  proof marks_follow_estimates(month.ledger, center)
  approval = try month.approvals[center]
  total = month.ledger.accounts[center].total else panic("an approved total is known")
  Signed { by: approval.by, amount: approval.amount, is_estimated: total.is_estimated }
}

pub fn render(entries: [Entry]) -> Text {
  entries.map(entry => "{entry.at}\n{describe(entry.changes)}").join("\n")
}

pub fn describe(made: [Change]) -> Text {
  if made.is_empty() { return "nothing changed\n" }
  made.map(change => "{change.line()}\n").join("")
}

pub fn Change.line(self) -> Text {
  match self {
    :figure(name, reading) => "figure {name} = {reading.describe()}"
    :reversed(posting) => "reverse {posting.amount} from {posting.from} to {posting.to}"
    :posted(posting) => "post {posting.amount} from {posting.from} to {posting.to}"
    :withdrawn(total, approval) => "withdraw approval of {total} at {approval.describe()}"
    :approved(total, approval) => "approve {total} at {approval.describe()}"
    :carried(item) =>
      "carry {item.amount.number()}{mark(item.amount.is_estimated)} to {item.subject.label()}"
    :issued(period, by) => "issue {period} ({by})"
  }
}

fn Signed.describe(self) -> Text { "{@amount}{mark(@is_estimated)} ({@by})" }

fn mark(is_estimated: Bool) -> Str {
  if is_estimated { " *" } else { "" }
}
