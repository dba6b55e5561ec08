// These tests run the real main against the example firm's three systems, on a simulated disk,
// network and clock. The utility's cutoff is 3 s, and the others' is 10 s.
import tasks
import server/scenarios {
  CommandResult, PeerResponse, Peers, check_all_or_nothing, check_concurrent, peer_address,
  run_command, set_peer, start_command, wait, write_file,
}
import ./helpers/fake_systems { Systems, send }
import ./helpers/running { refusal, with_plan }
import ./helpers/samples { january, month_with }

with scenarios
with Peers = Systems {}

const system_names: List<Text> = ["utility", "payroll", "works"]

// What each system has ready, unless a test says otherwise.
const right: Map<Text, Text> = Map.of_pairs([
  ("utility", samples.utility),
  ("payroll", samples.payroll),
  ("works", samples.works),
])

fn send_right_figures() {
  for name, words in right { send(name, words) }
}

fn plan_text() -> Text {
  var text = samples.plan_text()
  for name in system_names {
    text = text.replace("http://127.0.0.1:8750/{name}", peer_address(name))
  }

  text
}

fn at_the_firm(scene: fn()) {
  with_plan(plan_text(), () => {
    send_right_figures()
    scene()
  })
}

// The statement of a month whose systems sent these figures.
fn statement_of(words: Str) -> Text {
  statement.render(YearMonth { year: 2027, month: 1 }, month_with(words))
}

// Returns the result of a close, and how many whole seconds it took.
fn timed_close() -> (CommandResult, Int) {
  start = Clock.now()
  outcome = run_command("close 2027-01")
  (outcome, (Clock.now() - start).seconds())
}

// How many seconds each system takes to reply. The slowest miss the utility's cutoff.
type Pause = Int where 0 <= it <= 5
data Replies { seconds: [Pause; 3] }

fn reply_after(replies: Replies) {
  for at, seconds in replies.seconds { Peers.delay_ms[system_names[at]] = 1000 * seconds }
}

// ## Closing

test "the systems are asked together, and a closed month isn't gathered again" {
  at_the_firm(() => {
    for name in system_names { Peers.delay_ms[name] = 2000 }
    (outcome, seconds) = timed_close()
    expect outcome.exit_code == 0 and outcome.stdout == statement_of(january)
    expect seconds == 2

    expect run_command(each("close 2027-01", "statement 2027-01"))
      == CommandResult { stdout: outcome.stdout }
    expect Peers.calls == 3
  })
}

test "a silent system gets its estimate at the cutoff, and other branches don't wait for it" {
  at_the_firm(() => {
    set_peer("utility", each(:stall, :down, :drop, :status(404), :status(500)))
    (outcome, seconds) = timed_close()
    expect outcome.exit_code == 0 and seconds == 3
    expect outcome.stdout.ends_with("  gas  900.00  due from utility  approved by Ruth\n")

    (before_cutoff, after) = outcome.stderr.cut_text("utility: figure gas = 900.00 (estimate")
    expect after is not none and before_cutoff.contains("post 200.00 from transport to repairs")
  })
}

test "a system whose request timed out is asked again before its cutoff" {
  at_the_firm(() => {
    plan = plan_text()
      .replace(`"poll_seconds": 1`, `"poll_seconds": 60`)
      .replace(`"cutoff_seconds": 3`, `"cutoff_seconds": 60`)
    write_file("plan.json", plan)
    Peers.delay_ms["utility"] = 100_000
    closing = start_command("close 2027-01")
    wait(1s)

    Peers.delay_ms["utility"] = 0
    expect closing.wait_for_exit(2m) == 0
    expect closing.stdout() == statement_of(january)
  })
}

test "a figure with no approved estimate keeps the month open until it has one" {
  at_the_firm(() => {
    send("works", samples.works.replace("vans=500", ""))
    (outcome, seconds) = timed_close()
    expect outcome.exit_code == 1 and seconds == 10
    expect outcome.stdout.ends_with("Held up because\n  vans hasn't come from works\n")

    estimate = `"to": "transport", "estimate": {"value": 450, "approved_by": "Tom"}`
    write_file("plan.json", plan_text().replace(`"to": "transport"`, estimate))
    again = run_command("close 2027-01")
    expect again.exit_code == 0
    expect again.stdout.ends_with("  vans  450.00  due from works  approved by Tom\n")
  })
}

test "a second close doesn't keep an estimate because its figure is the slower to arrive" {
  at_the_firm(() => {
    send("utility", "")
    send("works", samples.works.replace("vans=500", ""))
    expect run_command("close 2027-01").exit_code == 1

    send_right_figures()
    Peers.delay_ms["utility"] = 1000
    expect run_command("close 2027-01").stdout == statement_of(january)
  })
}

table Trouble | peer: PeerResponse | is_by_hand: Bool | seconds: Int {
  error       | :status(500)       | false            | 0
  silence     | :stall             | false            | 3
  not_needed  | :stall             | true             | 0
}

test "a second close waits for one try at most, and not for figures that a person has entered" {
  trouble = each(Trouble.all)
  at_the_firm(() => {
    send("works", samples.works.replace("vans=500", ""))
    _ = run_command("close 2027-01")
    if trouble.is_by_hand { _ = run_command("correct 2027-01 gas=900 --by Tom") }

    send("works", samples.works)
    set_peer("utility", trouble.peer)
    (outcome, seconds) = timed_close()
    expect outcome.stdout == statement_of(january) and seconds == trouble.seconds
  })
}

type Sent = nothing | wrong_figures | right_figures

test "a second close gives what the systems have now, whichever of them answers first" (
  at_first: [Sent; 3],
  replies: Replies,
) {
  at_the_firm(() => {
    write_file("plan.json", plan_text().replace(`"cutoff_seconds": 3`, `"cutoff_seconds": 10`))
    for at, name in system_names {
      // Without the vans, the month stays open.
      words = right.get(name)?.replace("vans=500", "") else panic("the firm has this system")
      send(name, match at_first[at] {
        :nothing => ""
        :wrong_figures => words.replace("=", "=777")
        :right_figures => words
      })
    }

    expect run_command("close 2027-01").exit_code == 1

    send_right_figures()
    reply_after(replies)
    (outcome, seconds) = timed_close()
    expect outcome.exit_code == 0 and outcome.stdout == statement_of(january)
    expect replies.seconds.max() == seconds
  })
}

test "a figure that's too large to add up counts as missing" {
  at_the_firm(() => {
    send("works", "vans=92233720368547758.07 castings=1")
    outcome = run_command("close 2027-01")
    expect outcome.exit_code == 1
    expect outcome.stderr.contains("works: vans is too large to add up with the other expenses\n")
    expect outcome.stdout.contains("vans hasn't come")
      and not outcome.stdout.contains("castings hasn't come")
  })
}

test "editing the plan doesn't change a month that has begun" {
  at_the_firm(() => {
    _ = run_command("close 2027-01")
    write_file("plan.json", plan_text().replace(`"to": "heating"`, `"to": "repairs"`))
    expect run_command("close 2027-01") == CommandResult {
      stdout: statement_of(january),
      stderr: "2027-01 keeps the figures and spreads that the plan had when it began\n",
    }
  })
}

test "a bad plan is refused before the month begins" {
  at_the_firm(() => {
    write_file("plan.json", plan_text().replace(`"system": "utility"`, `"system": "gasworks"`))
    expect run_command("close 2027-01")
      == refusal("in the plan, gas comes from gasworks, which isn't a declared system")

    write_file("plan.json", plan_text().replace(peer_address("works"), "works.csv"))
    expect run_command("close 2027-01")
      == refusal("in the plan, the url of works isn't a plain http or https address")
    expect run_command("statement 2027-01")
      == refusal("there's no book for 2027-01, so run close first")
  })
}

// ## Corrections and approvals

test "a correction withdraws an approval for good, and leaves the others" {
  at_the_firm(() => {
    _ = run_command("close 2027-01")
    expect run_command("approve 2027-01 pumps=11933.33 repairs=200 --by Ruth").exit_code == 0
    redone = """
      figure vans = 600.00 (entered by Tom)
      reverse 500.00 from vans to transport
      post 600.00 from vans to transport
      reverse 300.00 from transport to valves
      post 360.00 from transport to valves
      reverse 200.00 from transport to repairs
      post 240.00 from transport to repairs
      withdraw approval of repairs at 200.00 (Ruth)

      """
    expect run_command("correct 2027-01 vans=600 --by Tom") == CommandResult { stdout: redone }
    expect run_command("journal 2027-01").stdout.ends_with(redone)

    _ = run_command("correct 2027-01 vans=500 --by Tom")
    expect run_command("statement 2027-01").stdout
      == statement_of(january).replace("11933.33    not approved", "11933.33    approved by Ruth")
  })
}

table Mistake | arguments: Str                           | message: Str {
  no_figure   | "correct 2027-01 vans=1 tea=1"           | "there's no figure called tea"
  twice       | "correct 2027-01 vans=1 vans=2"          | "vans is given twice"
  part_cent   | "correct 2027-01 vans=1.001"             | "vans has to be an amount in whole cents"
  too_large   | "correct 2027-01 vans=92233720368547758" | "the expenses are too large to add up"
  no_book     | "correct 2027-02 vans=1"                 | "there's no book for 2027-02, so run close first"
  no_amount   | "approve 2027-01 pumps"                  | "expected NAME=NUMBER, not pumps"
  no_total    | "approve 2027-01 gas=900"                | "there's no total called gas"
  stale       | "approve 2027-01 repairs=200 pumps=1"    | "pumps comes to 11933.33, not 1.00"
}

test "a command with a mistake in it changes nothing" {
  at_the_firm(() => {
    _ = run_command("close 2027-01")
    for mistake in Mistake.all {
      expect run_command("{mistake.arguments} --by Tom") == refusal(mistake.message)
    }

    expect run_command("statement 2027-01").stdout == statement_of(january)
  })
}

test "a correction that strands a cost opens the month again" {
  at_the_firm(() => {
    _ = run_command("close 2027-01")
    outcome = run_command("correct 2027-01 miles-valves=0 miles-repairs=0 --by Tom")
    expect outcome.exit_code == 1 and outcome.stderr.contains("transport can't be spread")
    expect run_command("correct 2027-01 miles-valves=1 --by Tom").exit_code == 0
  })
}

test "a close takes in late figures and other people's work while it waits" {
  at_the_firm(() => {
    send("utility", "")
    send("works", samples.works.replace("vans=500", ""))
    closing = start_command("close 2027-01")
    wait(4s)
    expect run_command("approve 2027-01 heating=900 --by Ruth").exit_code == 0
    expect run_command("close 2027-01")
      == refusal("another run is already gathering the figures for 2027-01")

    send("utility", "gas=930")
    wait(2s)
    expect closing.stderr().contains("utility: withdraw approval of heating at 900.00 * (Ruth)\n")

    expect run_command("correct 2027-01 vans=500 --by Tom").exit_code == 0
    expect closing.wait_for_exit(2s) == 0
    expect closing.stdout() == statement_of("{january} gas=930")
  })
}

// ## Refreshing

test "a refresh replaces an estimate once its figure has come" {
  at_the_firm(() => {
    set_peer("utility", :status(503))
    _ = run_command("close 2027-01")
    early = run_command("refresh 2027-01")
    expect early.exit_code == 1 and early.stdout == "nothing changed\n"
    expect early.stderr.starts_with("utility: ")

    set_peer("utility", :ok)
    send("utility", "gas=930")
    expect run_command("refresh 2027-01").exit_code == 0
    expect run_command("statement 2027-01").stdout == statement_of("{january} gas=930")
  })
}

test "corrections from two systems that cancel out in a total leave it approved" {
  at_the_firm(() => {
    _ = run_command("close 2027-01")
    _ = run_command("approve 2027-01 heating=900 maintenance=3000 pumps=11933.33 --by Ruth")
    send("utility", "gas=1200")
    send("payroll", "fitters=2600 machinists=7800")
    report = run_command("refresh 2027-01").stdout
    expect report.count("withdraw") == 1 and report.contains("withdraw approval of heating")
  })
}

test "a refresh doesn't undo a person's correction" {
  at_the_firm(() => {
    _ = run_command("close 2027-01")
    _ = run_command("correct 2027-01 vans=600 --by Tom")
    expect run_command("refresh 2027-01") == CommandResult {
      stdout: "nothing changed\n",
      stderr: "works: it has vans at 500.00, but 600.00 (entered by Tom) stands\n",
    }
  })
}

test "a refresh says so if one of the month's systems has left the plan" {
  at_the_firm(() => {
    _ = run_command("close 2027-01")
    write_file("plan.json", plan_text().replace(`"utility"`, `"gasworks"`))
    expect run_command("refresh 2027-01") == CommandResult {
      exit_code: 1,
      stdout: "nothing changed\n",
      stderr: "utility: it can't be asked, since the plan no longer lists it\n"
        + "sent but not counted: gas from gasworks\n",
    }
  })
}

// ## Beginning a month afresh

// The rent comes first, so every other figure moves down a place.
fn plan_with_rent() -> Text {
  rent = `{"name": "rent", "system": "works", "to": "repairs"}`
  plan_text().replace(`"expenses": [`, `"expenses": [` + rent + ",")
}

test "a close that's still waiting doesn't post the gas bill as the new month's rent" {
  at_the_firm(() => {
    send("works", "{samples.works} rent=5000")
    Peers.delay_ms["utility"] = 900
    earlier = start_command("close 2027-01")
    wait(300ms)

    Peers.delay_ms["utility"] = 0
    io.rename("books/2027-01", "set-aside")
    write_file("plan.json", plan_with_rent())
    expect run_command("close 2027-01").exit_code == 0

    _ = earlier.wait_for_exit(20s)
    expect run_command("statement 2027-01").stdout.words().list().join(" ").contains("rent 5000.00")
  })
}

// Makes a book look like one that was saved before books had ids.
fn remove_id(book: Path) {
  io.save(book, `{` + (io.read_text(book).cut(',').1 else panic("a book has several fields")))
}

test "a refresh doesn't post the gas bill as the rent of an older book that's put back" {
  at_the_firm(() => {
    send("works", "{samples.works} rent=5000")
    _ = run_command("close 2027-01")
    write_file("plan.json", plan_with_rent())
    with_rent = run_command("close 2027-01 --books kept").stdout
    remove_id("books/2027-01/book.json")
    remove_id("kept/2027-01/book.json")

    for name in ["payroll", "works"] { send(name, "") }
    Peers.delay_ms["utility"] = 900
    earlier = start_command("refresh 2027-01")
    wait(300ms)
    io.rename("kept/2027-01/book.json", "books/2027-01/book.json")

    exit_code = earlier.wait_for_exit(20s)
    expect run_command("statement 2027-01").stdout == with_rent
    expect exit_code == 2
  })
}

type Gatherer = close | refresh

table Moved | path: Path {
  folder    | "books/2027-01"
  book      | "books/2027-01/book.json"
}

data Afresh { earlier: Gatherer, replies: Replies, after: Pause, moved: Moved, has_new_plan: Bool }

test "a month that's begun afresh takes nothing from a run that was under way" (afresh: Afresh) {
  at_the_firm(() => {
    if afresh.earlier is :refresh { _ = run_command("close 2027-01") }

    // Every figure that the earlier run is sent begins with 777.
    for name, words in right { send(name, words.replace("=", "=777")) }
    reply_after(afresh.replies)
    earlier = start_command("{afresh.earlier.name} 2027-01")
    had_ended = earlier.wait_for_exit(1s * afresh.after + 500ms) is not none

    io.rename(afresh.moved.path, "set-aside")
    if afresh.has_new_plan { write_file("plan.json", plan_with_rent()) }
    for name, words in right { send(name, "{words} rent=5000") }
    Peers.delay_ms = Map()
    _ = run_command("close 2027-01")
    exit_code = earlier.wait_for_exit(20s)

    expect run_command("close 2027-01").stdout == run_command("close 2027-01 --books clean").stdout
    history = run_command("journal 2027-01").stdout
    expect not history.contains("= 777") and not history.contains("estimate")
    expect exit_code == if had_ended { 0 } else { 2 }
  })
}

// ## Failures, and several people at once

const reads: List<Text> = ["statement 2027-01"]

table Work  | arguments: Str {
  approve   | "approve 2027-01 repairs=200 --by Ruth"
  correct   | "correct 2027-01 vans=600 --by Tom"
  refresh   | "refresh 2027-01"
  statement | "statement 2027-01"
}

// The month is closed, and the utility has a correction and an uncounted figure waiting.
fn after_close(scene: fn()) {
  at_the_firm(() => {
    expect run_command("close 2027-01").exit_code == 0
    send("utility", "gas=930 electricity=4100")
    scene()
  })
}

test "two commands at once act as if one ran after the other" (first: Work, second: Work) {
  after_close(() => check_concurrent(first.arguments, second.arguments, reads, busy: [
    "already gathering",
  ]))
}

test "whatever fails, a change is saved whole or not at all" {
  work = each(Work.approve, Work.correct, Work.refresh)
  after_close(() => check_all_or_nothing(work.arguments, reads: reads))
}

test "whatever fails during a close, running it again and refreshing gives the true statement" {
  at_the_firm(() => {
    outcome = simulate(() => run_command("close 2027-01"))
    if outcome.exit_code == 0 and not outcome.stdout.contains("*") {
      expect outcome.stdout == statement_of(january)
    }

    expect run_command("close 2027-01").exit_code == 0
    expect run_command("refresh 2027-01").exit_code == 0
    expect run_command("statement 2027-01").stdout == statement_of(january)
  })
}

test "whatever fails, a close loses nothing that people saved while it ran" {
  at_the_firm(() => {
    // The first close leaves the month open, with only the heating's total known.
    send("payroll", "")
    send("works", "")
    expect run_command("close 2027-01").exit_code == 1
    send("payroll", samples.payroll)
    send("works", samples.works)

    commands: List<Text> = [
      "close 2027-01",
      "correct 2027-01 vans=600 --by Tom",
      "approve 2027-01 heating=900 --by Ruth",
    ]
    outcomes = simulate(() => tasks.map(commands, command => run_command(command)))

    closed = run_command("close 2027-01")
    expect closed.exit_code == 0
    words = closed.stdout.words().list().join(" ")
    if outcomes[1].exit_code is 0 | 1 { expect words.contains("vans 600.00") }
    if outcomes[2].exit_code == 0 { expect words.contains("heating 900.00 approved by Ruth") }
  })
}

test "a closed month survives a power cut, though an earlier run failed to sync its folder" {
  at_the_firm(() => {
    faults = "error(Disk.sync_yielding, 1, failed(other)), late_power_loss(after_failed_sync, 1)"
    _ = simulate(replay: faults, () => run_command("close 2027-01"))
    expect run_command("close 2027-01").exit_code == 0
    expect run_command("statement 2027-01").stdout == statement_of(january)
  })
}
