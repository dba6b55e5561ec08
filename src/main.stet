// costclose COMMAND MONTH …
//
// Exits with 0 on success and 2 on a failure. 1 means that the figures need attention: the month
// isn't closed, or a refresh had trouble with a system.
import cli
import client
import io
import settings
import time { YearMonth }
import ./books { Saved, Shelf }
import ./clerk
import ./config { Config, PlanFile }
import ./gather
import ./issuing { Issue }
import ./journal
import ./month { Month }
import ./plan
import ./progress
import ./readings { Person }
import ./series
import ./statement

// Nothing writes to the books without taking its turn, and only a close draws on the estimates.
claim never uses files except [
  files.read,
  Shelf.begin,
  Shelf.change_in_steps,
  Shelf.lock_books,
  Shelf.lock_for_gathering,
  series.issue,
]

claim never uses plan.Plan.estimates except [gather.post_arrivals]

// Only a person revises an estimate, so a close can't put the plan's back.
claim never uses Month.revise except [estimate]

// Works out what each product line cost in a month, such as 2027-01.
data Options {
  plan: cli.File?,   // the plan (default: plan.json)
  books: cli.File?,  // the folder where months are kept (default: books)
  command: Command,
}

type Command =
  | close(month: YearMonth)  // gather the figures, spread the costs and print the statement
  | statement(month: YearMonth, View)  // print the statement, as it was issued if it has been
  | approve(month: YearMonth, totals: Pairs, Signature)  // approve totals, given as NAME=AMOUNT
  | refresh(month: YearMonth)  // ask the systems again, for late figures and corrections
  | correct(month: YearMonth, figures: Pairs, Signature)  // enter figures, given as NAME=NUMBER
  | estimate(month: YearMonth, figures: Pairs, Signature)  // revise estimates, given as NAME=NUMBER
  | issue(month: YearMonth, Signature)  // make the statement final
  | journal(month: YearMonth)  // print every figure, posting and approval so far

type Pairs = List<Text> where it.size > 0
data Signature { by: Person }

data View {
  current: Bool,  // print the month as it now stands
}

Options is cli.Cli { books as "--books FOLDER", command as "COMMAND" }
Signature is cli.Cli { by as "--by PERSON" }

fn Options.shelf(self, period: YearMonth) -> Shelf {
  Shelf { books: @books?.path() else "books", period }
}

fn load_config() -> Config {
  file = settings.load(() => {
    settings.read_json<PlanFile>(cli.given<Options>().plan?.path() else "plan.json")
  })

  file.check()
}

fn close(shelf: Shelf) -> u8 {
  month = shelf.read_issued()?.month else gather.close(shelf, load_config())
  progress.tell_uncounted(month)
  (text, code) = closing_statement(shelf, month)
  io.write_stdout(text)
  code
}

// Someone may have issued the month while it was being gathered.
fn closing_statement(shelf: Shelf, month: Month) -> (Text, u8) {
  _turn = shelf.lock_books(shared: true)
  issue = shelf.read_issued()?.issue
  (full_statement(shelf, month, issue), if issue is none { exit_code(month) } else { 0 })
}

fn statement_text(shelf: Shelf, view: View) -> Text {
  if view.current { return statement.render(shelf.period, shelf.read().month) }

  _turn = shelf.lock_books(shared: true)
  book = shelf.read()
  full_statement(shelf, book.month, book.issue)
}

// The statement as it was issued, or else with what's due from the issued months. The caller has to
// hold the lock on the books, from before it read the issue.
fn full_statement(shelf: Shelf, month: Month, issue: Issue?) -> Text {
  issue?.statement else statement.render(shelf.period, month, series.months_to_adjust(shelf))
}

fn refresh(shelf: Shelf) -> u8 {
  refreshed = gather.refresh(shelf, load_config().systems)
  code = report_correction(shelf, refreshed.saved)
  if refreshed.had_problems { 1 } else { code }
}

fn correct(shelf: Shelf, figures: [Text], by: Person) -> u8 {
  report_correction(shelf, shelf.change((edit month) => clerk.correct(edit month, figures, by)))
}

fn estimate(shelf: Shelf, figures: [Text], by: Person) -> u8 {
  report_correction(shelf, shelf.change((edit month) => clerk.estimate(edit month, figures, by)))
}

fn approve(shelf: Shelf, totals: [Text], by: Person) {
  saved = shelf.change((edit month) => clerk.approve(edit month, totals, by))
  io.write_stdout(journal.describe(saved.changes()))
}

// Prints what changed and anything that keeps the month open, and returns the exit code.
fn report_correction<R>(shelf: Shelf, saved: Saved<R>) -> u8 {
  io.write_stdout(journal.describe(saved.changes()))
  for reason in statement.holdups(saved.month.ledger) {
    io.print_error("{shelf.period} isn't closed: {reason}")
  }

  exit_code(saved.month)
}

fn exit_code(month: Month) -> u8 {
  if month.ledger.is_closed() { 0 } else { 1 }
}

fn run(options: Options) -> u8 {
  match options.command {
    :close(period) => return close(options.shelf(period))
    :statement(period, view) => io.write_stdout(statement_text(options.shelf(period), view))
    :approve(period, totals, signed) => approve(options.shelf(period), totals, signed.by)
    :refresh(period) => return refresh(options.shelf(period))
    :correct(period, figures, signed) => return correct(options.shelf(period), figures, signed.by)
    :estimate(period, figures, signed) => return estimate(options.shelf(period), figures, signed.by)
    :issue(period, signed) =>
      io.write_stdout(journal.describe(series.issue(options.shelf(period), signed.by)))
    :journal(period) => io.write_stdout(journal.render(options.shelf(period).read().journal))
  }

  0
}

fn main() -> u8 {
  options = cli.read<Options>("costclose") catch e { return cli.report(e) }

  // A system's trouble is reported once, and not logged at every attempt.
  with Http = client.new_pool(quiet: true) {
    run(options) catch e { io.report(2, "costclose: {e}") }
  }
}
