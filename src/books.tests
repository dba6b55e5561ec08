import system { FakeDisk }
import ./month { Unapprovable, Uncounted }
import ./plan { Plan }
import ./helpers/samples { firm, january, month_with, offers }
import ./series

with Fs, Disk, FileInfo, FileControl = FakeDisk.new()

fn shelf() -> Shelf {
  Shelf { books: "books", period: YearMonth { year: 2027, month: 1 } }
}

fn save_january() -> Saved<()> {
  shelf().begin(firm())
  shelf().change((edit month) => month.record(offers(january)))
}

test "a month reads back as it was saved, and beginning it again loses nothing" {
  saved = save_january()
  expect save_january().changes().is_empty()

  book = shelf().read()
  expect book.month == saved.month
  expect book.journal.size == 1 and book.journal[0].changes == saved.changes()
}

test "a change that fails partway saves nothing" {
  saved = save_january()
  expect shelf().change((edit month) => {
    month.approve(0, "Ruth", 900)
    month.approve(1, "Ruth", 1)
  }) fails _

  expect shelf().read().month == saved.month
}

test "a book whose sums don't add up is refused" {
  _ = save_january()
  io.save(shelf().file(), io.read_text(shelf().file()).replace(each("7333.33", "11933.33"), "1.00"))
  expect shelf().read() fails error.Error { .. }
}

// The example's plan with two of its expenses swapped, which may be the same one.
type ExpenseAt = Int where 0 <= it < 5
data Replacement { first: ExpenseAt, second: ExpenseAt, has_same_id: Bool }

test "gathered figures are saved only in their own book, and under their own names" (
  drawn: Replacement,
) {
  var gathering = shelf()
  gathering.begin(firm())
  _turn = gathering.lock_for_gathering()

  var edited = json.decode<Plan>(samples.plan_text())
  edited.expenses.swap(drawn.first, drawn.second)
  id: Text = if drawn.has_same_id { shelf().read().id } else { "another" }
  replacement = Book { id, month: Month(edited.layout()), journal: [] }
  io.save(shelf().file(), json.encode(replacement))

  if drawn.has_same_id and drawn.first == drawn.second {
    _ = gathering.change((edit month) => month.record(offers(january)))
    expect shelf().read().month == month_with(january)
  } else {
    expect gathering.change((edit month) => month.record(offers(january))) fails error.Error { .. }
    expect shelf().read() == replacement
  }
}

// The first version saved this one. It has an estimate, a figure entered by hand and an approval.
const first_book: [u8] = embed "golden/book.json"

test "a book that the first version saved can still be read and corrected" {
  io.make_folders(shelf().folder())
  io.save(shelf().file(), first_book)
  expect shelf().read().month.approvals[4]?.amount == 11933.33

  saved = shelf().change((edit month) => month.record(offers("gas=930")))
  expect saved.month.ledger.accounts == month_with("{january} vans=600 gas=930").ledger.accounts
}

test "an approval that was saved with no mark gains none, though its withdrawal is marked" {
  io.make_folders(shelf().folder())
  io.save(shelf().file(), first_book)
  _ = shelf().change((edit month) => month.record(offers("gas=930")))

  history = journal.render(shelf().read().journal)
  expect history.contains("\napprove pumps at 11933.33 (Ruth)\n")
  expect history.ends_with("\nwithdraw approval of pumps at 11933.33 * (Ruth)\n")
}

test "a book that the first version saved isn't issued" {
  io.make_folders(shelf().folder())
  io.save(shelf().file(), first_book)
  expect shelf().read().issue is none and series.issued_months(shelf()).is_empty()
}

// ## A book's month

type Small = Int where 1 <= it <= 2
data Folder { year: Small, month: Small }
type Use = read | begin | gather | repeat | mistake | correct | note

fn Folder.shelf(self) -> Shelf {
  Shelf { books: "books", period: YearMonth { year: 2026 + @year, month: @month } }
}

// Only `correct` and `note` change anything, and they do at each step.
fn use_book(take shelf: Shelf, use: Use, step: Int) {
  match use {
    :read => _ = shelf.read()
    :begin => {
      shelf.begin(firm())
      _ = shelf.read()
    }
    :gather => _ = shelf.lock_for_gathering()
    :repeat => _ = shelf.change((edit month) => {
      month.note_uncounted(Uncounted { system: "utility", names: Set() })
    })
    :mistake => {
      _ = shelf.change((edit month) => month.approve(0, "Ruth", -1)) catch Unapprovable(_) {
        return
      }
    }
    :correct => _ = shelf.change((edit month) => month.record(offers("gas={step}")))
    :note => _ = shelf.change((edit month) => {
      month.note_uncounted(Uncounted { system: "works", names: Set.of(["tea-{step}"]) })
    })
  }
}

test "wherever a book is copied, it serves only the month that it was begun or first changed in" (
  begun_in: Folder?,
  steps: List<(Folder, Use)>,
) {
  var book = copy first_book, owner: YearMonth? = none
  if begun_in?.shelf() is some(home) {
    home.begin(firm())
    book = io.read(home.file())
    owner = home.period
  }

  for step, (folder, use) in steps {
    place = folder.shelf()
    io.make_folders(place.folder())
    io.save(place.file(), book)

    if owner is some(period) and period != place.period {
      expect use_book(place, use, step) fails error.Error { .. }
    } else {
      use_book(place, use, step)
      if use is :correct | :note {
        book = io.read(place.file())
        owner = place.period
      }
    }

    expect io.read(place.file()) == book
  }
}
