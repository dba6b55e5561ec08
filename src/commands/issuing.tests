// Issuing months with the real main. No system answers, so each month closes on its estimates.
import io
import tasks
import server/scenarios {
  CommandResult, Peers, check_all_or_nothing, check_concurrent, power_loss, read_file, run_command,
  start_command, wait, write_file,
}
import ../account { Money }
import ../helpers/fake_systems { Systems }
import ../helpers/office {
  at_the_office, close_and_approve, close_and_issue, close_without_hours, expect_not_issued,
  february_commands, office_plan, write_february_plan,
}
import ../helpers/plans { Draft, write_plan }
import ../helpers/running { adjusted, amount_under, book_of, owed, printed, refusal, rows }

with scenarios

with Peers = Systems {}

// ## An issued month

const january_as_issued = """
  Cost statement for 2027-01: issued by Ruth

  Product lines
    pumps               300.00  *  approved by Ruth
      heating           300.00  *
    valves              600.00  *  approved by Ruth
      heating           600.00  *
    repairs             500.00  *  approved by Ruth
      vans              500.00  *

  Departments
    heating             900.00  *  not approved
      gas               900.00  *

  Reconciliation
    all product lines  1400.00  *
    all expenses       1400.00  *

  Estimates to correct next month (* marks what rests on one)
    gas          900.00  due from utility  approved by Ruth
    vans         500.00  due from works    approved by Ruth
    area-pumps        1  due from works    approved by Ruth
    area-valves       2  due from works    approved by Ruth

  """

test "an issued month is corrected like any other, but its statement stays as it was" {
  at_the_office(() => {
    close_and_approve("2027-01")
    io.make_folders("unissued/2027-01")
    io.copy_file("books/2027-01/book.json", "unissued/2027-01/book.json")
    expect printed("issue 2027-01 --by Ruth") == "issue 2027-01 (Ruth)\n"
    expect printed("journal 2027-01").ends_with("Z\nissue 2027-01 (Ruth)\n")

    for command in [
      "correct 2027-01 gas=930.00 vans=480.00 --by Tom",
      "approve 2027-01 heating=930.00 pumps=310.00 --by Tom",
      "refresh 2027-01",
      "correct 2027-01 area-pumps=0 area-valves=0 --by Tom",
    ] {
      (issued, unissued) = (run_command(command), run_command("{command} --books unissued"))
      expect issued.exit_code == unissued.exit_code and issued.stdout == unissued.stdout
      expect printed("statement 2027-01") == january_as_issued
      expect printed("statement 2027-01 --current") == printed("statement 2027-01 --books unissued")
    }
  })
}

test "a close of an issued month gathers nothing, though a correction has opened it again" {
  at_the_office(() => {
    close_and_issue("2027-01")
    expect run_command("correct 2027-01 area-pumps=0 area-valves=0 --by Tom").exit_code == 1
    if each(true, false) { io.remove("plan.json") }

    calls = Peers.calls
    expect run_command("close 2027-01") == CommandResult { stdout: january_as_issued }
    expect Peers.calls == calls
  })
}

test "a close that's still waiting when its month is issued prints the issued statement" {
  at_the_office(() => {
    write_plan(Draft { ..office_plan(utility_cutoff: 5s, works_cutoff: 5s), poll_seconds: 5s })
    closing = start_command("close 2027-01")
    wait(1s)
    _ = printed("correct 2027-01 gas=900 vans=500 area-pumps=1 area-valves=2 --by Tom")
    _ = printed("approve 2027-01 pumps=300.00 valves=600.00 repairs=500.00 --by Ruth")
    _ = printed("issue 2027-01 --by Ruth")
    issued = printed("statement 2027-01")

    expect closing.wait_for_exit(0s) is none
    expect closing.wait_for_exit(10s) == 0 and closing.stdout() == issued
  })
}

// ## Adjustments

// January is issued and then corrected.
fn correct_january_late() {
  close_and_issue("2027-01")
  _ = printed("correct 2027-01 gas=930.00 vans=480.00 --by Tom")
  write_february_plan()
}

fn close_and_approve_later(period: Str) {
  _ = printed("close {period}")
  _ = printed("approve {period} pumps=400.00 valves=1250.00 --by Ruth")
}

fn issue_february() -> Text {
  close_and_approve_later("2027-02")
  _ = printed("approve 2027-01 pumps=310.00 valves=620.00 repairs=480.00 --by Ruth")
  printed("issue 2027-02 --by Ruth")
}

test "late corrections are carried once, when their lines are approved again" {
  at_the_office(() => {
    correct_january_late()
    close_and_approve_later("2027-02")
    _ = printed("approve 2027-01 valves=620.00 --by Ruth")
    expect_not_issued(
      "2027-02",
      "pumps for 2027-01 isn't approved; repairs for 2027-01 isn't approved",
    )

    before = printed("statement 2027-02")
    expect rows(before, adjusted)
      == ["pumps for 2027-01 10.00 *", "valves for 2027-01 20.00 *", "repairs for 2027-01 -20.00"]
    expect rows(printed("close 2027-03"), adjusted).is_empty()

    carried = issue_february()
    expect carried == """
      carry 10.00 * to pumps for 2027-01
      carry 20.00 * to valves for 2027-01
      carry -20.00 to repairs for 2027-01
      issue 2027-02 (Ruth)

      """
    expect printed("journal 2027-02").ends_with(carried)
    expect printed("statement 2027-02") == before.replace(": closed", ": issued by Ruth")
    expect rows(printed("close 2027-03"), adjusted).is_empty()

    io.rename("books/2027-02", "set-aside")
    expect rows(printed("close 2027-02"), adjusted) == rows(before, adjusted)
  })
}

test "the next month's statement has the adjustments, what to report and the estimates owed" {
  at_the_office(() => {
    correct_january_late()
    closed = printed("close 2027-02")
    expect closed == """
      Cost statement for 2027-02: closed

      Product lines
        pumps               400.00  *  not approved
          heating           400.00  *
        valves             1250.00  *  not approved
          vans              450.00  *
          heating           800.00  *

      Departments
        heating            1200.00  *  not approved
          gas              1200.00  *

      Reconciliation
        all product lines  1650.00  *
        all expenses       1650.00  *

      Adjustments from issued months
        pumps for 2027-01     10.00  *
        valves for 2027-01    20.00  *
        repairs for 2027-01  -20.00

      To report
        pumps               410.00  *
        valves             1270.00  *
        repairs             -20.00
        all product lines  1660.00  *

      Estimates still owed from issued months
        area-pumps for 2027-01   1  due from works  approved by Ruth
        area-valves for 2027-01  2  due from works  approved by Ruth

      Estimates to correct next month (* marks what rests on one)
        gas          1200.00  due from utility  approved by Ruth
        vans          450.00  due from works    approved by Ruth
        area-pumps         1  due from works    approved by Ruth
        area-valves        2  due from works    approved by Ruth

      """
    expect printed("statement 2027-02") == closed

    (totals, _) = closed.cut_text("\n{adjusted}")
    (_, some(estimates)) = closed.cut_text("\nEstimates to correct") else panic("they're listed")
    expect printed("statement 2027-02 --current") == "{totals}\nEstimates to correct{estimates}"
  })
}

test "differences that come after an issue fall to the month after" {
  at_the_office(() => {
    correct_january_late()
    _ = issue_february()
    february = printed("statement 2027-02")
    march = printed("close 2027-03")
    expect not march.contains(adjusted) and not march.contains("To report")
    expect rows(march, owed) == [
      "area-pumps for 2027-01 1 due from works approved by Ruth",
      "area-valves for 2027-01 2 due from works approved by Ruth",
      "gas for 2027-02 1200.00 due from utility approved by Ruth",
      "vans for 2027-02 450.00 due from works approved by Ruth",
      "area-pumps for 2027-02 1 due from works approved by Ruth",
      "area-valves for 2027-02 2 due from works approved by Ruth",
    ]

    _ = printed("correct 2027-01 gas=900.00 area-pumps=1 area-valves=2 --by Tom")
    _ = printed("correct 2027-02 vans=455.00 --by Tom")
    corrected = printed("statement 2027-03")
    expect rows(corrected, adjusted)
      == ["pumps for 2027-01 -10.00", "valves for 2027-01 -20.00", "valves for 2027-02 5.00 *"]
    expect rows(corrected, "To report")
      == ["pumps 390.00 *", "valves 1235.00 *", "all product lines 1625.00 *"]
    expect printed("statement 2027-01") == january_as_issued
    expect printed("statement 2027-02") == february
    expect rows(printed("statement 2027-02 --current"), "Product lines")
      .has("valves 1255.00 * not approved")

    expect run_command("correct 2027-01 area-pumps=0 area-valves=0 --by Tom").exit_code == 1
    waiting = printed("close 2027-03")
    expect rows(waiting, adjusted)
      == ["pumps for 2027-01 waiting", "valves for 2027-01 waiting", "valves for 2027-02 5.00 *"]
    expect rows(waiting, "To report")
      == ["pumps waiting", "valves waiting", "all product lines waiting"]

    close_and_approve_later("2027-03")
    _ = printed("approve 2027-02 valves=1255.00 --by Ruth")
    expect_not_issued(
      "2027-03",
      "pumps for 2027-01 isn't approved; valves for 2027-01 isn't approved",
    )

    _ = printed("correct 2027-01 area-pumps=1 area-valves=2 --by Tom")
    _ = printed("approve 2027-01 pumps=300.00 valves=600.00 --by Ruth")
    _ = printed("issue 2027-03 --by Ruth")
    io.rename("books/2027-02", "february")

    // The close fails, but what it gathered is saved.
    gap = "there's no issued book for 2027-02, though months on both sides are issued"
    expect run_command("close 2027-04").exit_code == 2
    expect run_command("statement 2027-04") == refusal(gap)

    io.rename("books/2027-01", "january")
    april = printed("statement 2027-04")
    expect april.starts_with("Cost statement for 2027-04: closed\n")
      and not april.contains(adjusted)
  })
}

test "an adjustment can be larger than any total" {
  at_the_office(() => {
    most = "92233720368547758.07"
    for period in ["2027-01", "2027-02"] {
      _ = printed("close {period}")
      _ = printed("correct {period} gas=0 vans={most} --by Tom")
      _ = printed("approve {period} pumps=0 valves=0 repairs={most} --by Ruth")
    }

    _ = printed("issue 2027-01 --by Ruth")
    _ = printed("correct 2027-01 vans=-{most} --by Tom")
    _ = printed("approve 2027-01 repairs=-{most} --by Ruth")
    expect printed("issue 2027-02 --by Ruth")
      .starts_with("carry -184467440737095516.14 to repairs for 2027-01\n")

    _ = printed("correct 2027-01 vans={most} --by Tom")
    expect rows(printed("close 2027-03"), "To report").has("repairs 184467440737096016.14 *")
  })
}

test "a line needs no new approval if its total has come back to what was reported" {
  at_the_office(() => {
    correct_january_late()
    _ = printed("correct 2027-01 gas=900.00 vans=500.00 --by Tom")
    close_and_approve_later("2027-02")
    expect printed("issue 2027-02 --by Ruth") == "issue 2027-02 (Ruth)\n"
  })
}

test "an amount that was carried for a line isn't dropped if its book is swapped for one without it" {
  at_the_office(() => {
    correct_january_late()
    _ = issue_february()
    io.rename("books/2027-02", "february")
    io.rename("books/2027-01", "january")
    close_and_approve_later("2027-01")
    _ = printed("issue 2027-01 --by Ruth")
    io.rename("february", "books/2027-02")

    expect run_command("close 2027-03").stderr.ends_with(
      "costclose: repairs for 2027-01 has been reported, but that month's book has no such line\n"
    )
  })
}

// ## What's in the way

test "a month is issued once, when each of its product lines is approved" {
  at_the_office(() => {
    expect run_command("issue 2027-01 --by Ruth")
      == refusal("there's no book for 2027-01, so run close first")

    _ = printed("close 2027-01")
    _ = printed("approve 2027-01 heating=900.00 valves=600.00 --by Ruth")
    expect_not_issued("2027-01", "pumps isn't approved; repairs isn't approved")

    close_and_issue("2027-01")
    expect_not_issued("2027-01", "Ruth has issued it already")
  })
}

test "an open month isn't issued, even if every product line is approved" {
  at_the_office(() => {
    close_without_hours()
    _ = printed("approve 2027-01 pumps=300.00 valves=600.00 repairs=500.00 --by Ruth")
    expect_not_issued("2027-01", "it isn't closed, as hours hasn't come from works")
  })
}

test "the first month issued may be any, and after that only the next" {
  at_the_office(() => {
    for period in ["2026-11", "2027-02", "2028-01"] { close_and_approve(period) }
    close_and_issue("2026-12")
    for period in ["2026-11", "2027-02", "2028-01"] {
      expect_not_issued(period, "the latest issued month is 2026-12, so the next is 2027-01")
    }

    close_and_issue("2027-01")
    close_and_issue("2027-02")
  })
}

test "the calendar's first and last months can be issued" {
  at_the_office(() => {
    close_and_issue("9999-12")
    close_and_approve("0001-01")
    expect_not_issued("0001-01", "no month comes after 9999-12")

    io.rename("books/9999-12", "set-aside")
    close_and_issue("0001-01")
  })
}

// ## Missing books

type Loss =
  | folder_moved
  | book_moved
  | begun_afresh
  | emptied
  | wrong_sum
  | wrong_month
  | unreadable

fn lose(period: Str, loss: Loss) {
  book = book_of(period)
  match loss {
    :folder_moved => io.rename("books/{period}", "books/{period}.old")
    :book_moved => io.rename(book, "set-aside")
    :begun_afresh => {
      io.rename("books/{period}", "set-aside")
      _ = run_command("close {period}")
    }
    :emptied => io.save(book, "")
    :wrong_sum => io.save(book, io.read_text(book).replace("600.00", "1.00"))
    :wrong_month => io.save(book, io.read_text(book).replace(period, "2020-01"))
    :unreadable => {
      io.remove(book)
      io.make_folders(book)
    }
  }
}

test "a lost book is in the way, unless its folder was moved away and is the oldest or the latest" {
  (period, loss) = (each("2027-01", "2027-02", "2027-03"), each(Loss.all))
  at_the_office(() => {
    for issued in ["2027-01", "2027-02", "2027-03"] { close_and_issue(issued) }
    close_and_approve("2027-04")
    lose(period, loss)

    if period == "2027-02" or loss is not :folder_moved | :begun_afresh {
      april = read_file("books/2027-04/book.json")
      for command in ["issue 2027-04 --by Ruth", "statement 2027-04", "close 2027-04"] {
        outcome = run_command(command)
        expect outcome.exit_code == 2 and outcome.stdout == "" and outcome.stderr.contains(period)
      }

      _ = printed("statement 2027-04 --current")
      expect read_file("books/2027-04/book.json") == april
    } else if period == "2027-03" {
      expect_not_issued("2027-04", "the latest issued month is 2027-02, so the next is 2027-03")
      close_and_issue("2027-03")
    } else {
      close_and_issue("2027-04")
    }
  })
}

fn missing(period: Str) -> CommandResult { refusal("the issued book for {period} is missing") }

test "every command refuses a month whose issued book is missing, and changes nothing" {
  at_the_office(() => {
    if each(true, false) { close_and_issue("2027-01") }
    close_and_issue("2027-02")
    if each(true, false) { close_and_issue("2027-03") }
    lose("2027-02", :book_moved)

    calls = Peers.calls
    for command in february_commands { expect run_command(command) == missing("2027-02") }
    expect run_command("statement 2027-02 --current") == missing("2027-02")
    expect io.list_names("books/2027-02") == [".issuing"] and Peers.calls == calls
  })
}

test "what a lost book carried isn't carried again, and putting it back mends it" {
  at_the_office(() => {
    correct_january_late()
    _ = issue_february()
    close_and_approve_later("2027-03")
    lose("2027-02", :book_moved)

    for command in ["close 2027-02", "statement 2027-03", "issue 2027-03 --by Ruth"] {
      expect run_command(command) == missing("2027-02")
    }

    expect printed("statement 2027-01") == january_as_issued
    io.rename("set-aside", book_of("2027-02"))
    expect printed("issue 2027-03 --by Ruth") == "issue 2027-03 (Ruth)\n"
  })
}

test "the month after the only issued book, which is missing, is gathered but not issued" {
  at_the_office(() => {
    write_file("books/2027-01/.issuing", "")
    closed = run_command("close 2027-02")
    expect closed.exit_code == 2 and closed.stdout == ""
    expect closed.stderr.ends_with(missing("2027-01").stderr)

    expect printed("statement 2027-02 --current").starts_with("Cost statement for 2027-02: closed")
    _ = printed("approve 2027-02 pumps=300.00 valves=600.00 repairs=500.00 --by Ruth")
    expect run_command("issue 2027-02 --by Ruth") == missing("2027-01")
  })
}

type Place = Int where 0 <= it < 3
type Turn = correct_vans(Place, u8) | lose_book(Place) | put_back(Place) | carry_on

const periods: List<Text> = ["2027-01", "2027-02", "2027-03", "2027-04"]

// What each month's vans really cost, and all that the firm has ever been told that they did.
data Vans { cost: [Money; 4] = [500; 4], reported: [Money; 4] = [0; 4] }

// Closes, approves and issues whichever of the first `count` months it can.
fn Vans.carry_on(edit self, count: Int) {
  for at, period in periods[..count] {
    _ = run_command("close {period}")
    _ = run_command("approve {period} pumps=300 valves=600 repairs={@cost[at]} --by Ruth")
    if run_command("issue {period} --by Ruth").exit_code != 0 { continue }

    issued = printed("statement {period}")
    @reported[at] += amount_under(issued, "Product lines", "repairs")
    for from, earlier in periods {
      @reported[from] += amount_under(issued, adjusted, "repairs for {earlier}")
    }
  }
}

fn move_if_there(from: Path, to: Path) {
  if io.exists(from) { io.rename(from, to) }
}

test "whichever issued books are lost for a while, every cent is reported once" (turns: [Turn; 6]) {
  at_the_office(() => {
    var vans = Vans {}, count = 1
    vans.carry_on(count)
    for turn in turns {
      match turn {
        :correct_vans(at, cost) => {
          corrected = run_command("correct {periods[at]} vans={cost} --by Tom")
          if corrected.exit_code == 0 { vans.cost[at] = Money.units(100 * Int(cost)) }
        }
        :lose_book(at) => if io.exists("books/{periods[at]}/.issuing")
            and not io.exists("./lost-{at}") {
          io.rename(book_of(periods[at]), "./lost-{at}")
        }
        :put_back(at) => move_if_there("./lost-{at}", book_of(periods[at]))
        :carry_on => {
          count = min(count + 1, 3)
          vans.carry_on(count)
        }
      }
    }

    for at in 0..3 { move_if_there("./lost-{at}", book_of(periods[at])) }
    vans.carry_on(4)
    expect vans.reported == vans.cost
  })
}

test "a folder that has other files but was never issued is begun as usual" {
  at_the_office(() => {
    write_file("books/2027-01/note.txt", "Ask about the gas bill.\n")
    close_and_issue("2027-01")
  })
}

test "a backup from before an issue passes for an issue that crashed" {
  at_the_office(() => {
    close_and_approve("2027-01")
    backup = io.read(book_of("2027-01"))
    _ = printed("issue 2027-01 --by Ruth")
    io.save(book_of("2027-01"), backup)
    close_and_issue("2027-01")
  })
}

test "a book that was never issued is in nobody's way" {
  at_the_office(() => {
    period = each("2026-12", "2027-03")
    close_and_approve(period)
    others = ["2027-01", "2027-04"].map(other => printed("close {other}"))
    lose(period, each(Loss.all))
    expect ["2027-01", "2027-04"].map(other => printed("statement {other}")) == others

    close_and_issue("2027-01")
    close_and_issue("2027-02")
  })
}

test "a book that's put back in a new folder is still issued" {
  at_the_office(() => {
    close_and_issue("2027-01")
    io.rename("books/2027-01", "set-aside")
    io.make_folders("books/2027-01")
    io.rename("set-aside/book.json", book_of("2027-01"))

    expect printed("close 2027-01") == january_as_issued
    close_and_approve("2027-03")
    expect_not_issued("2027-03", "the latest issued month is 2027-01, so the next is 2027-02")
  })
}

// ## Failures, and several people at once

const reads: List<Text> = ["statement 2027-01", "statement 2027-02", "statement 2027-03"]

table Work         | arguments: Str {
  issue            | "issue 2027-02 --by Ruth"
  issue_too        | "issue 2027-02 --by Tom"
  issue_march      | "issue 2027-03 --by Ruth"
  correct_january  | "correct 2027-01 gas=960.00 --by Tom"
  correct_february | "correct 2027-02 vans=455.00 --by Tom"
  revise_january   | "estimate 2027-01 area-pumps=2 --by Tom"
  approve_january  | "approve 2027-01 pumps=320.00 valves=640.00 --by Tom"
  approve_february | "approve 2027-02 heating=1200.00 --by Tom"
  close            | "close 2027-02"
  statement        | "statement 2027-02"
  march_statement  | "statement 2027-03"
}

// February can be issued, with three adjustments, and so can March after it.
fn ready_to_issue(scene: fn()) {
  at_the_office(() => {
    correct_january_late()
    _ = printed("approve 2027-01 pumps=310.00 valves=620.00 repairs=480.00 --by Ruth")
    for period in ["2027-02", "2027-03"] { close_and_approve_later(period) }
    scene()
  })
}

// Adds up what the office can read, with no knowledge of how it's worked out. The power is cut
// first, so that what a killed run left unsynced can't be lost between two of these readings.
fn expect_every_cent_once() {
  power_loss()
  for line in ["pumps", "valves", "repairs"] {
    var reported: Money = 0, present: Money = 0
    for period in ["2027-01", "2027-02", "2027-03", "2027-04"] {
      text = printed("close {period}")
      if not text.contains(": issued by") {
        reported += amount_under(text, adjusted, line)
        continue
      }

      heading = if text.contains("To report") { "To report" } else { "Product lines" }
      reported += amount_under(text, heading, line)
      present += amount_under(printed("statement {period} --current"), "Product lines", line)
    }

    expect reported == present
  }
}

test "an issue and another command at once act as if one ran after the other" {
  set_time_limit(120s)
  other = each(Work.all).arguments
  ready_to_issue(() => {
    if each(true, false) {
      check_concurrent(Work.issue.arguments, other, reads)
    } else {
      check_concurrent(other, Work.issue.arguments, reads)
    }
  })
}

test "of two people who each issue a different first month, only one does" {
  at_the_office(() => {
    for period in ["2027-01", "2027-02", "2027-03"] { close_and_approve(period) }
    check_concurrent("issue 2027-01 --by Ruth", "issue 2027-03 --by Tom", reads)
  })
}

test "whatever fails, an issue is saved whole or not at all" {
  ready_to_issue(() => check_all_or_nothing(Work.issue.arguments, reads: reads))
}

test "whatever fails while several people work, every cent is reported once" (work: [Work; 3]) {
  ready_to_issue(() => {
    commands = [Work.issue, work[0], work[1], work[2]]
    outcomes = simulate(() => tasks.map(commands, command => run_command(command.arguments)))
    expect_every_cent_once()
    expect printed("statement 2027-01") == january_as_issued
    if outcomes[0].exit_code == 0 {
      expect printed("statement 2027-02").starts_with("Cost statement for 2027-02: issued by Ruth")
    }
  })
}

fn issue_february_and_march() {
  for work in [Work.issue, Work.issue_march] { _ = run_command(work.arguments) }
}

test "whatever fails, a month's issue doesn't outlast that of the month before" {
  ready_to_issue(() => {
    simulate(() => issue_february_and_march())
    expect_every_cent_once()
  })
}

test "a power cut leaves no gap, though the issue before was killed as it synced" {
  ready_to_issue(() => {
    simulate(replay: "crash(Disk.sync_yielding, 5)", () => issue_february_and_march())
    expect_every_cent_once()
    expect printed("statement 2027-03").starts_with("Cost statement for 2027-03: issued by Ruth")
  })
}
