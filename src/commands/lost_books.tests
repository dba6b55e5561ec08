// Books that are missing, damaged or in the wrong folder. No system answers.
import io
import server/scenarios { CommandResult, Peers, read_file, run_command, write_file }
import ../account { Money }
import ../helpers/fake_systems { Systems }
import ../helpers/issued_months {
  close_and_approve_later, correct_january_late, issue_february, january_as_issued,
}
import ../helpers/office {
  approve_product_lines, at_the_office, close_and_approve, close_and_issue, expect_not_issued,
  february_commands,
}
import ../helpers/running { adjusted, amount_under, book_of, printed, refusal }

with scenarios
with Peers = Systems {}

// ## Missing and damaged books

type Loss =
  | folder_moved
  | book_moved
  | begun_afresh
  | emptied
  | wrong_sum
  | wrong_month
  | unreadable

fn lose(period: Str, loss: Loss) {
  book = book_of(period)
  match loss {
    :folder_moved => io.rename("books/{period}", "books/{period}.old")
    :book_moved => io.rename(book, "set-aside")
    :begun_afresh => {
      io.rename("books/{period}", "set-aside")
      _ = run_command("close {period}")
    }
    :emptied => io.save(book, "")
    :wrong_sum => io.save(book, io.read_text(book).replace("600.00", "1.00"))
    :wrong_month => io.save(book, io.read_text(book).replace(period, "2020-01"))
    :unreadable => {
      io.remove(book)
      io.make_folders(book)
    }
  }
}

test "a lost book is in the way, unless its folder was moved away and is the oldest or the latest" {
  (period, loss) = (each("2027-01", "2027-02", "2027-03"), each(Loss.all))
  at_the_office(() => {
    for issued in ["2027-01", "2027-02", "2027-03"] { close_and_issue(issued) }
    close_and_approve("2027-04")
    lose(period, loss)

    if period == "2027-02" or loss is not :folder_moved | :begun_afresh {
      april = read_file("books/2027-04/book.json")
      for command in ["issue 2027-04 --by Ruth", "statement 2027-04", "close 2027-04"] {
        outcome = run_command(command)
        expect outcome.exit_code == 2 and outcome.stdout == "" and outcome.stderr.contains(period)
      }

      _ = printed("statement 2027-04 --current")
      expect read_file("books/2027-04/book.json") == april
    } else if period == "2027-03" {
      expect_not_issued("2027-04", "the latest issued month is 2027-02, so the next is 2027-03")
      close_and_issue("2027-03")
    } else {
      close_and_issue("2027-04")
    }
  })
}

fn missing(period: Str) -> CommandResult { refusal("the issued book for {period} is missing") }

test "every command refuses a month whose issued book is missing, and changes nothing" {
  at_the_office(() => {
    if each(true, false) { close_and_issue("2027-01") }
    close_and_issue("2027-02")
    if each(true, false) { close_and_issue("2027-03") }
    lose("2027-02", :book_moved)

    calls = Peers.calls
    for command in february_commands { expect run_command(command) == missing("2027-02") }
    expect run_command("statement 2027-02 --current") == missing("2027-02")
    expect io.list_names("books/2027-02") == [".issuing"] and Peers.calls == calls
  })
}

test "what a lost book carried isn't carried again, and putting it back mends it" {
  at_the_office(() => {
    correct_january_late()
    _ = issue_february()
    close_and_approve_later("2027-03")
    lose("2027-02", :book_moved)

    for command in ["close 2027-02", "statement 2027-03", "issue 2027-03 --by Ruth"] {
      expect run_command(command) == missing("2027-02")
    }

    expect printed("statement 2027-01") == january_as_issued
    io.rename("set-aside", book_of("2027-02"))
    expect printed("issue 2027-03 --by Ruth") == "issue 2027-03 (Ruth)\n"
  })
}

test "the month after the only issued book, which is missing, is gathered but not issued" {
  at_the_office(() => {
    write_file("books/2027-01/.issuing", "")
    closed = run_command("close 2027-02")
    expect closed.exit_code == 2 and closed.stdout == ""
    expect closed.stderr.ends_with(missing("2027-01").stderr)

    expect printed("statement 2027-02 --current").starts_with("Cost statement for 2027-02: closed")
    approve_product_lines("2027-02")
    expect run_command("issue 2027-02 --by Ruth") == missing("2027-01")
  })
}

type Place = Int where 0 <= it < 3
type Turn = correct_vans(Place, u8) | lose_book(Place) | put_back(Place) | carry_on

const periods: List<Text> = ["2027-01", "2027-02", "2027-03", "2027-04"]

// What each month's vans really cost, and all that the firm has ever been told that they did.
data Vans { cost: [Money; 4] = [500; 4], reported: [Money; 4] = [0; 4] }

// Closes, approves and issues whichever of the first `count` months it can.
fn Vans.carry_on(edit self, count: Int) {
  for at, period in periods[..count] {
    _ = run_command("close {period}")
    _ = run_command("approve {period} pumps=300 valves=600 repairs={@cost[at]} --by Ruth")
    if run_command("issue {period} --by Ruth").exit_code != 0 { continue }

    issued = printed("statement {period}")
    @reported[at] += amount_under(issued, "Product lines", "repairs")
    for from, earlier in periods {
      @reported[from] += amount_under(issued, adjusted, "repairs for {earlier}")
    }
  }
}

fn move_if_there(from: Path, to: Path) {
  if io.exists(from) { io.rename(from, to) }
}

test "whichever issued books are lost for a while, every cent is reported once" (turns: [Turn; 6]) {
  at_the_office(() => {
    var vans = Vans {}, count = 1
    vans.carry_on(count)
    for turn in turns {
      match turn {
        :correct_vans(at, cost) => {
          corrected = run_command("correct {periods[at]} vans={cost} --by Tom")
          if corrected.exit_code == 0 { vans.cost[at] = Money.units(100 * Int(cost)) }
        }
        :lose_book(at) => if io.exists("books/{periods[at]}/.issuing")
            and not io.exists("./lost-{at}") {
          io.rename(book_of(periods[at]), "./lost-{at}")
        }
        :put_back(at) => move_if_there("./lost-{at}", book_of(periods[at]))
        :carry_on => {
          count = min(count + 1, 3)
          vans.carry_on(count)
        }
      }
    }

    for at in 0..3 { move_if_there("./lost-{at}", book_of(periods[at])) }
    vans.carry_on(4)
    expect vans.reported == vans.cost
  })
}

test "a folder that has other files but was never issued is begun as usual" {
  at_the_office(() => {
    write_file("books/2027-01/note.txt", "Ask about the gas bill.\n")
    close_and_issue("2027-01")
  })
}

test "a backup from before an issue passes for an issue that crashed" {
  at_the_office(() => {
    close_and_approve("2027-01")
    backup = io.read(book_of("2027-01"))
    _ = printed("issue 2027-01 --by Ruth")
    io.save(book_of("2027-01"), backup)
    close_and_issue("2027-01")
  })
}

test "a book that was never issued is in nobody's way" {
  at_the_office(() => {
    period = each("2026-12", "2027-03")
    close_and_approve(period)
    others = ["2027-01", "2027-04"].map(other => printed("close {other}"))
    lose(period, each(Loss.all))
    expect ["2027-01", "2027-04"].map(other => printed("statement {other}")) == others

    close_and_issue("2027-01")
    close_and_issue("2027-02")
  })
}

test "a book that's put back in a new folder is still issued" {
  at_the_office(() => {
    close_and_issue("2027-01")
    io.rename("books/2027-01", "set-aside")
    io.make_folders("books/2027-01")
    io.rename("set-aside/book.json", book_of("2027-01"))

    expect printed("close 2027-01") == january_as_issued
    close_and_approve("2027-03")
    expect_not_issued("2027-03", "the latest issued month is 2027-01, so the next is 2027-02")
  })
}

// ## A book in the wrong month

test "every command refuses January's book in February's folder, and leaves it untouched" {
  at_the_office(() => {
    closed = printed("close 2027-01")
    book = read_file("books/2027-01/book.json") else panic("January was saved")
    write_file("books/2027-02/book.json", book)
    for command in february_commands {
      expect run_command(command) == refusal("the folder for 2027-02 holds the book for 2027-01")
      expect read_file("books/2027-02/book.json") == book
    }

    expect printed("close 2027-01") == closed
  })
}
