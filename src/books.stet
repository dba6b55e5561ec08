// Keeps one month's book in a file, BOOKS/YYYY-MM/book.json. All changes go through
// `Shelf.change_in_steps`, except for the one that issues the month.
import error
import io
import json { Json }
import time { YearMonth }
import uuid
import ./adjustments { IssuedMonth }
import ./issuing { Issue, Refusal }
import ./journal { Change, Entry }
import ./layout { Layout }
import ./month { Month }
import ./readings { Person }

// The id tells a book from one that was begun afresh in its place. Older books have an empty one.
// An older book has no period either, and is taken as its folder's until it's next changed.
pub data Book {
  id: Text = "",
  period: YearMonth? = none,
  month: Month,
  journal: List<Entry>,
  issue: Issue? = none,
}

Book is Json { is_saved = true }

// Which book a run gathers figures for. Figures go by their places in a layout, so it counts too.
pub data Identity { id: Text, layout: Layout }

fn Book.identity(self) -> Identity { Identity { id: @id, layout: @month.ledger.layout } }

// Where one month's book is kept. A shelf that `keeps_to` a book reads and changes no other.
pub data Shelf { books: Path, period: YearMonth, keeps_to: Identity? = none }

pub fn Shelf.of(self, period: YearMonth) -> Shelf { Shelf { books: @books, period } }
pub fn Shelf.folder(self) -> Path { "{@books}/{@period}" }
fn Shelf.file(self) -> Path { "{@folder()}/book.json" }

// Begins the month, unless it has begun already. It keeps this layout whatever the plan says later.
pub fn Shelf.begin(self, layout: Layout) {
  // A failed run may have left these folders unsynced, and each call mends only its deepest.
  io.make_folders(@books)
  io.make_folders(@folder())

  id = "{uuid.v4(Random.bytes(16))}"
  io.update(@file(), contents => {
    if contents is some(saved) { return copy saved }
    reason = @why_no_book()
    if reason is :lost(_) { fail reason }
    json.encode(Book { id, period: @period, month: Month(layout), journal: [] }).into_bytes()
  })
}

// Only one run may ask the systems at a time, or an old answer could be saved over a newer one.
// The lock can't stop someone from beginning the month afresh, so the shelf also keeps to the book
// that's there now.
pub fn Shelf.lock_for_gathering(edit self) -> io.Lock {
  @keeps_to = @read().identity()
  io.lock("{@folder()}/", wait: 0s) catch io.Error { reason: :busy, .. } {
    fail error.other("another run is already gathering the figures for {@period}")
  }
}

// An issue depends on several books, so none may change until it's saved. Other runs share the
// lock.
pub fn Shelf.lock_books(self, shared: Bool) -> io.Lock {
  io.lock("{@books}/", shared: shared) catch io.Error { reason: :missing, .. } {
    fail @why_no_book()
  }
}

pub fn Shelf.read(self) -> Book {
  // A book that knows its month is never read as another's.
  claim if succeeds and result.period is some(period) { period == @period }

  @decode(io.read(@file()) catch io.Error { reason: :missing, .. } { fail @why_no_book() })
}

// A month as it was saved, and the steps that changed it.
pub data Saved<R> { month: Month, steps: List<Step<R>> }

// What one step returned, and what it added to the journal.
pub data Step<R> { outcome: R, changes: List<Change> }

pub fn Saved.changes(self) -> List<Change> { @steps.flat_map(step => step.changes) }

pub fn Shelf.change<R: Copy + Owned, E>(self, apply: pure fn(edit Month) -> R fails E) -> Saved<R> {
  @change_in_steps(1, (edit month, _) => apply(edit month))
}

// Saves all the steps, each with its own journal entry, or none of them. Runs take turns, and each
// starts from what the last one saved.
pub fn Shelf.change_in_steps<R: Copy + Owned, E>(
  self,
  count: Size,
  apply: pure fn(edit Month, Size) -> R fails E,
) -> Saved<R> {
  // No change touches a book's issue.
  claim before json.encode<Book>(saving) {
    last Shelf.decode returned loaded and saving.issue == loaded.issue
  }

  _turn = @lock_books(shared: true)
  var saved: Saved<R>? = none
  io.update(@file(), contents => {
    var book = @decode(contents else fail @why_no_book())
    var steps = List<Step<R>>(), has_changed = false
    for at in 0..count {
      was = copy book.month
      outcome = apply(edit book.month, at)
      has_changed = has_changed or book.month != was
      changes = journal.changes(was, book.month)
      if not changes.is_empty() { book.journal.push(Entry { at: Clock.now(), changes }) }
      steps.push(Step { outcome, changes })
    }

    if not has_changed and contents is some(unchanged) {
      saved = Saved { month: book.month, steps }
      return copy unchanged
    }

    book.period = @period
    encoded = json.encode(book).into_bytes()
    saved = Saved { month: book.month, steps }
    encoded
  }) catch io.Error { reason: :missing, .. } {
    fail @why_no_book()
  }

  saved else panic("an update that succeeds has run its closure")
}

// Reading tests the claims of Month, Ledger and Account, so sums that don't add up are refused.
fn Shelf.decode(self, contents: [u8]) -> Book {
  book = json.decode_saved<Book>(contents) catch e {
    fail error.other("the book for {@period} is damaged: {e}")
  }

  if book.period is some(period) and period != @period {
    fail error.other("the folder for {@period} holds the book for {period}")
  }

  if @keeps_to is some(identity) and book.identity() != identity {
    fail error.other("the book for {@period} was replaced while this run was gathering its figures")
  }

  book
}

// ## A book that isn't there

// A month whose issued book is lost mustn't be begun afresh or passed over, or its cents would be
// reported again.
pub type NoBook = not_begun(YearMonth) | lost(YearMonth)

pub NoBook is Shown {
  fn text(self) -> LogLine {
    match self {
      :not_begun(period) => "there's no book for {period}, so run close first"
      :lost(period) => "the issued book for {period} is missing"
    }
  }
}

fn Shelf.why_no_book(self) -> NoBook {
  if io.exists(@marker()) { :lost(@period) } else { :not_begun(@period) }
}

// ## Issuing
// An issue is one save, of its own month's book. So it can't be left half done, and moving that
// month's folder away undoes it.

// Makes the statement final, and returns what that added to the journal. The caller has to hold
// the lock on the books, from before it found the `earlier` months.
pub fn Shelf.issue(self, earlier: [IssuedMonth], by: Person) -> List<Change> {
  // An issue is never saved over another.
  claim before json.encode(_) { last Shelf.decode returned loaded and loaded.issue is none }

  was = @read()
  if was.issue is some(issue) {
    fail Refusal { period: @period, reasons: ["{issue.by} has issued it already"] }
  }

  issue = issuing.prepare(@period, was.month, earlier, by)
  changes = journal.issue_changes(@period, issue)

  io.save(@marker(), "")
  io.update(@file(), contents => {
    var book = @decode(contents else fail @why_no_book())
    if book != was {
      fail error.other("the book for {@period} was replaced as it was being issued")
    }

    book.period = @period
    book.issue = issue
    book.journal.push(Entry { at: Clock.now(), changes })
    json.encode(book).into_bytes()
  })

  changes
}

// An issued month as it now stands, and its issue.
pub data IssuedBook { month: Month, issue: Issue }

// Returns none if the month hasn't begun, or its book isn't issued.
pub fn Shelf.read_issued(self) -> IssuedBook? {
  if not @may_be_issued() { return none }

  book = @read() catch NoBook.not_begun(_) { return none }
  IssuedBook { month: book.month, issue: try book.issue }
}

// An empty file that's saved just before the month is issued. If the book can be read, only that
// says whether it was.
fn Shelf.marker(self) -> Path { "{@folder()}/.issuing" }

// The part of a book that says whether it's issued, which is much quicker to read than the whole.
data Cover { issue: json.RawJson? = none }
Cover is Json

// A book that can't be read may have been issued only if it has a marker. Without that, an office
// that never issues would be stopped by another month's damaged book.
pub fn Shelf.may_be_issued(self) -> Bool {
  if io.exists(@marker()) { return true }
  cover = json.decode<Cover>(io.read(@file())) catch _ { return false }
  cover.issue is not none
}
