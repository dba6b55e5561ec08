// The series of issued months, which is found by searching all of the books.
import error
import io
import time { YearMonth }
import ./adjustments { IssuedMonth }
import ./books { Shelf }
import ./journal { Change }
import ./readings { Person }

// Adds this month to the series, and returns what that added to its journal.
pub fn issue(shelf: Shelf, by: Person) -> List<Change> {
  _turn = shelf.lock_books(shared: false)
  earlier = issued_months(shelf)

  // A run that was killed may have left its issue unsynced, and a power cut would then leave a gap.
  if earlier.last() is some(latest) { io.sync(shelf.of(latest.period).folder()) }

  shelf.issue(earlier, by)
}

// The issued months if this is the next month, and otherwise none of them.
pub fn months_to_adjust(shelf: Shelf) -> List<IssuedMonth> {
  previous = shelf.of(shelf.period.plus_months(-1) else return [])
  if not previous.may_be_issued() { return [] }

  for other in reverse every_month(shelf) {
    if other.period > previous.period and other.read_issued() is not none { return [] }
  }

  if previous.read_issued() is none { [] } else { issued_months(shelf) }
}

// Oldest first. Fails if there's a gap, since what the missing month carried would be carried
// again.
pub fn issued_months(beside: Shelf) -> List<IssuedMonth> {
  var issued = List<IssuedMonth>()
  for shelf in every_month(beside) {
    book = shelf.read_issued() else continue
    if issued.last()?.period.plus_months(1) is some(next) and next != shelf.period {
      fail error.other("there's no issued book for {next}, though months on both sides are issued")
    }

    issued.push(IssuedMonth {
      period: shelf.period,
      lines: book.month.product_lines(),
      estimates: book.month.estimates(),
      reported: book.issue.reported,
    })
  }

  issued
}

// The shelves of all the months that have folders, oldest first.
fn every_month(beside: Shelf) -> List<Shelf> {
  periods = io.list_names(beside.books).filter_map(name => YearMonth.parse(name))
  periods.sorted().map(period => beside.of(period))
}
