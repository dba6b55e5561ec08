// costclose COMMAND MONTH …
//
// Exits with 0 on success, 1 if the month isn't closed after a close, and 2 for any failure.
import cli
import client
import io
import settings
import time { YearMonth }
import ./books { Shelf }
import ./config { Config, PlanFile }
import ./gather
import ./statement

// Works out what each product line cost in a month, such as 2027-01.
data Options {
  plan: cli.File?,   // the plan (default: plan.json)
  books: cli.File?,  // the folder where months are kept (default: books)
  command: Command,
}

type Command =
  | close(month: YearMonth)      // gather the figures, spread the costs and print the statement
  | statement(month: YearMonth)  // print the statement as it stands

Options is cli.Cli { books as "--books FOLDER", command as "COMMAND" }

fn Options.shelf(self, period: YearMonth) -> Shelf {
  Shelf { books: @books?.path() else "books", period }
}

fn load_config() -> Config {
  file = settings.load(() => {
    settings.read_json<PlanFile>(cli.given<Options>().plan?.path() else "plan.json")
  })

  file.check()
}

fn close(shelf: Shelf) -> u8 {
  month = gather.close(shelf, load_config())
  io.write_stdout(statement.render(shelf.period, month))
  if month.ledger.is_closed() { 0 } else { 1 }
}

fn run(options: Options) -> u8 {
  match options.command {
    :close(period) => return close(options.shelf(period))
    :statement(period) =>
      io.write_stdout(statement.render(period, options.shelf(period).read().month))
  }

  0
}

fn main() -> u8 {
  options = cli.read<Options>("costclose") catch e { return cli.report(e) }

  // A system's trouble is reported once, and not logged at every attempt.
  with Http = client.new_pool(quiet: true) {
    run(options) catch e { io.report(2, "costclose: {e}") }
  }
}
