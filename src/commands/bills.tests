// Runs the real main at a firm whose expenses all go to pumps, and which polls every second, to
// check that a good bill which comes in time is never estimated.
import io
import server/scenarios {
  CommandResult, FakeResponse, HostProcess, PeerRequest, Peers, run_command, start_command, wait,
}
import ../account { Money }
import ../helpers/fake_systems { reply_body }
import ../helpers/plans { Draft, expense, fake_system }
import ../helpers/running { book_of, printed, refusal, rows, with_plan }

with scenarios

// A system sends the last amount whose time has come, counted from when the firm was set up.
data Sending { from: Duration = 0s, amount: Text }
data Bill { name: Text, system: Text, estimate: Text?, sendings: List<Sending> }

shared type Billers { bills: List<Bill> = [], start: Moment = Moment.epoch() }

Billers is Peers {
  fn respond(edit self, request: PeerRequest) -> FakeResponse {
    now = Clock.now() - @start
    members = @bills.filter(bill => bill.system == request.peer).filter_map(bill => {
      "\"{bill.name}\": {(try bill.sendings.last_where(each => each.from <= now)).amount}"
    })

    FakeResponse { body: reply_body(members.join(", ")) }
  }
}

with Peers = Billers {}

fn plan_for(bills: [Bill], cutoff: Duration) -> Draft {
  Draft {
    poll_seconds: 1s,
    systems: Set.of(bills.map(bill => bill.system)).keys().map(name => fake_system(name, cutoff)),
    expenses: bills.map(bill => expense(bill.name, bill.system, "pumps", bill.estimate)),
    product_lines: ["pumps"],
  }
}

fn with_bills(bills: [Bill], cutoff: Duration = 10s, scene: fn()) {
  with_plan(plan_for(bills, cutoff).text(), () => {
    Peers.bills = copy bills
    Peers.start = Clock.now()
    scene()
  })
}

// What pumps cost, with any mark.
fn pumps(statement: Str) -> Text {
  row = rows(statement, "Product lines").first() else panic("a statement was printed")
  row.trim_prefix("pumps ").trim_suffix(" not approved")
}

// ## Slow saves

test "a close goes on asking while the books are locked" {
  is_last_sent = each(true, false)
  bills = List.filled_by(8, at => Bill {
    name: "invoice-{at}",
    system: "works",
    estimate: "90.00",
    sendings: if at < 7 or is_last_sent {
      [Sending { from: 1s * (at + 1), amount: "100.00" }]
    } else {
      []
    },
  })

  with_bills(bills, cutoff: 12s, () => {
    io.make_folders("books")
    stalled_issue = io.lock("books/")
    closing = start_command("close 2027-01")
    wait(14s)
    _ = take stalled_issue

    expect closing.wait_for_exit(5s) == 0
    expect pumps(closing.stdout()) == if is_last_sent { "800.00" } else { "790.00 *" }
    expect closing.stdout().count("due from") == if is_last_sent { 0 } else { 1 }
  })
}

test "replies that wait for the books are saved together, but each is a correction of its own" {
  sendings: List<Sending> = [
    Sending { amount: "930.00" },
    Sending { from: 1500ms, amount: "940.00" },
    Sending { from: 2500ms, amount: "950.00" },
  ]
  with_bills([Bill { name: "gas", system: "utility", estimate: "900.00", sendings }], () => {
    io.make_folders("books")
    stalled_issue = io.lock("books/")
    closing = start_command("close 2027-01")
    wait(5s)
    _ = take stalled_issue

    expect closing.wait_for_exit(1s) == 0 and pumps(closing.stdout()) == "950.00"
    entries = run_command("journal 2027-01").stdout.split_text("\n\n")
    expect entries.map(entry => Text(entry.lines()[1]))
      == sendings.map(each => "figure gas = {each.amount} (from its system)")
  })
}

// ## Amounts that are too large to add up

const most = "92233720368547758.07"

fn sent_bill(name: Str, system: Str, estimate: Text?, amount: Str, from: Duration = 0s) -> Bill {
  Bill { name, system, estimate, sendings: [Sending { from, amount }] }
}

fn gas_and_oil(gas: Str, oil: Str) -> List<Bill> {
  [sent_bill("gas", "utility", "900.00", gas), sent_bill("oil", "utility", "5.00", oil)]
}

const oil_is_too_large = "utility: oil is too large to add up with the other expenses\n"

test "one absurd amount doesn't spoil the rest, in a close or a refresh" {
  with_bills(gas_and_oil("930.00", most), () => {
    closed = run_command("close 2027-01")
    expect closed.exit_code == 0 and pumps(closed.stdout) == "935.00 *"
    expect closed.stdout.ends_with("one)\n  oil  5.00  due from utility  approved by Ruth\n")
    expect closed.stderr.count(oil_is_too_large) == 1

    Peers.bills = gas_and_oil("940.00", most)
    refreshed = run_command("refresh 2027-01")
    expect refreshed.exit_code == 1 and refreshed.stderr == oil_is_too_large
    expect pumps(printed("statement 2027-01")) == "945.00 *"

    Peers.bills = gas_and_oil("940.00", "6.00")
    _ = printed("refresh 2027-01")
    expect pumps(printed("statement 2027-01")) == "946.00"
  })
}

test "of two amounts that are as large as each other, the one declared later is left out" {
  with_bills(gas_and_oil("50000000000000000.00", "-50000000000000000.00"), () => {
    closed = printed("close 2027-01")
    expect pumps(closed) == "50000000000000005.00 *"
    expect closed.ends_with("one)\n  oil  5.00  due from utility  approved by Ruth\n")
  })
}

test "a bill that was left out isn't estimated if there's room for it by its cutoff" {
  var oil = sent_bill("oil", "utility", "5.00", most)
  oil.sendings.push(Sending { from: 3s, amount: "6.00" })
  with_bills([oil, sent_bill("vans", "works", "450.00", "500.00", from: 1s)], () => {
    closed = run_command("close 2027-01")
    expect closed.exit_code == 0 and pumps(closed.stdout) == "506.00"
    expect not closed.stderr.contains("estimate")
  })
}

test "a person's figures are still refused whole" {
  with_bills(gas_and_oil("null", "null"), () => {
    closed = printed("close 2027-01")
    expect run_command("{each("correct", "estimate")} 2027-01 gas=930.00 oil={most} --by Tom")
      == refusal("the expenses are too large to add up")
    expect printed("statement 2027-01") == closed
  })
}

test "a system's estimates from the plan are still refused whole" {
  with_bills(
    [sent_bill("gas", "utility", "900.00", "null"), sent_bill("oil", "utility", most, "null")],
    () => {
      closed = run_command("close 2027-01")
      expect closed.exit_code == 1 and closed.stdout.count("hasn't come from utility") == 2
      expect closed.stderr == "utility: the expenses are too large to add up\n"
    },
  )
}

// Four expenses come from two systems by turns. Each is estimated at 0.00, which always fits.
table Amount  | cents: Int? {
  nothing     | none
  zero        | 0
  ordinary    | 93000
  credit      | -93000
  a_third     | 3_000_000_000_000_000_000
  over_half   | 5_000_000_000_000_000_000
  huge_credit | -5_000_000_000_000_000_000
  largest     | Int.max_value()
}

fn drawn_bills(amounts: [Amount; 4]) -> List<Bill> {
  List.filled_by(4, at => {
    amount = amounts[at].cents.map(cents => Money.units(cents).text()) else "null"
    sent_bill("b{at}", "s{at % 2}", "0.00", amount)
  })
}

// The slow model. It takes the amounts into `held`, where none is an estimate, and returns the
// names that it left out.
fn take_what_fits(edit held: [Int?; 4], amounts: [Amount; 4], by_hand: Int?) -> List<Text> {
  var sent = amounts.map(amount => amount.cents), left_out = List<Text>()
  if by_hand is some(at) { sent[at] = none }
  loop {
    var all: i128 = 0, largest: Int? = none
    for at in 0..4 {
      all += (sent[at] else held[at] else 0).abs()
      cents = sent[at] else continue
      if cents == (held[at] else 0) { continue }
      if largest is not some(other) or cents.abs() >= (sent[other] else 0).abs() { largest = at }
    }

    if all <= Int.max_value() { break }
    at = largest else panic("what the month held could be added up")
    sent[at] = none
    left_out.push("b{at}")
  }

  for at in 0..4 { held[at] = sent[at] else held[at] }
  left_out.sorted()
}

fn expect_month(held: [Int?; 4], left_out: [Text], outcome: CommandResult) {
  named = outcome.stderr.lines().filter(line => line.contains("too large"))
  expect named.map(line => Text(line.words().get(1) else "")).sorted() == left_out
  expect rows(printed("statement 2027-01"), "Product lines")[1..] == List.filled_by(4, at => {
    "b{at} {Money.units(held[at] else 0)}{if held[at] is none { " *" } else { "" }}"
  })
}

test "whatever systems send, just the largest changed expenses are left out" (
  at_close: [Amount; 2],
  is_first_by_hand: Bool,
  refreshes: [[Amount; 4]; 3],
) {
  first: [Amount; 4] = [at_close[0], :nothing, at_close[1], :nothing]
  with_bills(drawn_bills(first), cutoff: 1s, () => {
    var held: [Int?; 4] = [none; 4], by_hand: Int? = none
    closed = run_command("close 2027-01")
    left_at_close = take_what_fits(edit held, first, by_hand)
    expect_month(held, left_at_close, closed)
    expect closed.exit_code == 0

    if is_first_by_hand {
      _ = printed("correct 2027-01 b0=0 --by Tom")
      held[0] = 0
      by_hand = 0
    }

    for amounts in refreshes {
      Peers.bills = drawn_bills(amounts)
      refreshed = run_command("refresh 2027-01")
      left_out = take_what_fits(edit held, amounts, by_hand)
      expect_month(held, left_out, refreshed)
      expect refreshed.exit_code == if left_out.is_empty() { 0 } else { 1 }
    }
  })
}

// ## A backup that's put back

// Starts a close, copies its book at one time, and puts the copy back at another.
fn close_with_backup(copied: Duration, put_back: Duration) -> HostProcess {
  closing = start_command("close 2027-01")
  wait(copied)
  backup = io.read(book_of("2027-01"))
  wait(put_back - copied)
  io.save(book_of("2027-01"), backup)
  closing
}

test "a bill that a backup undoes is taken again" {
  gas = sent_bill("gas", "utility", each(some(Text("900.00")), none), "930.00", from: 1500ms)
  with_bills([gas, sent_bill("vans", "works", none, "500.00", from: 5500ms)], () => {
    closing = close_with_backup(1s, 3s)
    wait(2s)
    expect rows(printed("statement 2027-01"), "Product lines").has("gas 930.00")
    expect closing.wait_for_exit(2s) == 0 and pumps(closing.stdout()) == "1430.00"
    expect printed("statement 2027-01") == closing.stdout()
  })
}

test "a bill that a backup undoes is taken again before an absurd amount can take its room" {
  var gas = sent_bill("gas", "utility", "900.00", "930.00", from: 1500ms)
  gas.sendings.push(Sending { from: 2500ms, amount: each("null", "-92233720368547758.08") })
  oil = sent_bill("oil", "works", "5.00", most, from: each(2500ms, 3500ms))
  with_bills([oil, gas], () => {
    closing = close_with_backup(1s, each(3900ms, 9900ms))
    expect closing.wait_for_exit(10s) == 0 and pumps(closing.stdout()) == "935.00 *"
  })
}

test "a backup undoes a mistaken correction, and the bill that it overruled is taken" {
  gas = sent_bill("gas", "utility", "900.00", "930.00", from: 1500ms)
  with_bills([gas, sent_bill("vans", "works", none, "500.00", from: 5500ms)], () => {
    closing = start_command("close 2027-01")
    wait(500ms)
    backup = io.read(book_of("2027-01"))
    _ = run_command("correct 2027-01 gas=1.00 --by Tom")
    wait(3s)
    io.save(book_of("2027-01"), backup)
    expect closing.wait_for_exit(3s) == 0 and pumps(closing.stdout()) == "1430.00"
  })
}

test "the uncounted names that a backup undoes are listed again" {
  with_bills([sent_bill("vans", "works", "450.00", "null")], () => {
    Peers.bills.push(sent_bill("tea", "works", none, "3.00", from: 1500ms))
    closing = close_with_backup(1s, 3s)
    expect closing.wait_for_exit(10s) == 0
    expect closing.stdout().ends_with("Sent but not counted\n  tea from works\n")
  })
}
