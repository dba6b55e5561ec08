// Amounts that are too large to add up.
import server/scenarios { CommandResult, Peers, run_command }
import ../account { Money }
import ../helpers/bills { Bill, Billers, Sending, pumps, sent_bill, with_bills }
import ../helpers/running { most, printed, refusal, rows }

with scenarios
with Peers = Billers {}

fn gas_and_oil(gas: Str, oil: Str) -> List<Bill> {
  [sent_bill("gas", "utility", "900.00", gas), sent_bill("oil", "utility", "5.00", oil)]
}

const oil_is_too_large = "utility: oil is too large to add up with the other expenses\n"

test "one absurd amount doesn't spoil the rest, in a close or a refresh" {
  with_bills(gas_and_oil("930.00", most), () => {
    closed = run_command("close 2027-01")
    expect closed.exit_code == 0 and pumps(closed.stdout) == "935.00 *"
    expect closed.stdout.ends_with("one)\n  oil  5.00  due from utility  approved by Ruth\n")
    expect closed.stderr.count(oil_is_too_large) == 1

    Peers.bills = gas_and_oil("940.00", most)
    refreshed = run_command("refresh 2027-01")
    expect refreshed.exit_code == 1 and refreshed.stderr == oil_is_too_large
    expect pumps(printed("statement 2027-01")) == "945.00 *"

    Peers.bills = gas_and_oil("940.00", "6.00")
    _ = printed("refresh 2027-01")
    expect pumps(printed("statement 2027-01")) == "946.00"
  })
}

test "of two amounts that are as large as each other, the one declared later is left out" {
  with_bills(gas_and_oil("50000000000000000.00", "-50000000000000000.00"), () => {
    closed = printed("close 2027-01")
    expect pumps(closed) == "50000000000000005.00 *"
    expect closed.ends_with("one)\n  oil  5.00  due from utility  approved by Ruth\n")
  })
}

test "a bill that was left out isn't estimated if there's room for it by its cutoff" {
  var oil = sent_bill("oil", "utility", "5.00", most)
  oil.sendings.push(Sending { from: 3s, amount: "6.00" })
  with_bills([oil, sent_bill("vans", "works", "450.00", "500.00", from: 1s)], () => {
    closed = run_command("close 2027-01")
    expect closed.exit_code == 0 and pumps(closed.stdout) == "506.00"
    expect not closed.stderr.contains("estimate")
  })
}

test "a person's figures are refused whole if they're too large" {
  with_bills(gas_and_oil("null", "null"), () => {
    closed = printed("close 2027-01")
    expect run_command("{each("correct", "estimate")} 2027-01 gas=930.00 oil={most} --by Tom")
      == refusal("the expenses are too large to add up")
    expect printed("statement 2027-01") == closed
  })
}

test "a system's estimates from the plan are refused whole if they're too large" {
  with_bills(
    [sent_bill("gas", "utility", "900.00", "null"), sent_bill("oil", "utility", most, "null")],
    () => {
      closed = run_command("close 2027-01")
      expect closed.exit_code == 1 and closed.stdout.count("hasn't come from utility") == 2
      expect closed.stderr == "utility: the expenses are too large to add up\n"
    },
  )
}

// ## Generated amounts

// Four expenses come from two systems by turns. Each is estimated at 0.00, which always fits.
table Amount  | cents: Int? {
  nothing     | none
  zero        | 0
  ordinary    | 93000
  credit      | -93000
  a_third     | 3_000_000_000_000_000_000
  over_half   | 5_000_000_000_000_000_000
  huge_credit | -5_000_000_000_000_000_000
  largest     | Int.max_value()
}

fn drawn_bills(amounts: [Amount; 4]) -> List<Bill> {
  List.filled_by(4, at => {
    amount = amounts[at].cents.map(cents => Money.units(cents).text()) else "null"
    sent_bill("b{at}", "s{at % 2}", "0.00", amount)
  })
}

// The slow model. It takes the amounts into `held`, where none is an estimate, and returns the
// names that it left out.
fn take_what_fits(edit held: [Int?; 4], amounts: [Amount; 4], by_hand: Int?) -> List<Text> {
  var sent = amounts.map(amount => amount.cents), left_out = List<Text>()
  if by_hand is some(at) { sent[at] = none }
  loop {
    var all: i128 = 0, largest: Int? = none
    for at in 0..4 {
      all += (sent[at] else held[at] else 0).abs()
      cents = sent[at] else continue
      if cents == (held[at] else 0) { continue }
      if largest is not some(other) or cents.abs() >= (sent[other] else 0).abs() { largest = at }
    }

    if all <= Int.max_value() { break }
    at = largest else panic("what the month held could be added up")
    sent[at] = none
    left_out.push("b{at}")
  }

  for at in 0..4 { held[at] = sent[at] else held[at] }
  left_out.sorted()
}

fn expect_month(held: [Int?; 4], left_out: [Text], outcome: CommandResult) {
  named = outcome.stderr.lines().filter(line => line.contains("too large"))
  expect named.map(line => Text(line.words().get(1) else "")).sorted() == left_out
  expect rows(printed("statement 2027-01"), "Product lines")[1..] == List.filled_by(4, at => {
    "b{at} {Money.units(held[at] else 0)}{if held[at] is none { " *" } else { "" }}"
  })
}

test "whatever systems send, just the largest changed expenses are left out" (
  at_close: [Amount; 2],
  is_first_by_hand: Bool,
  refreshes: [[Amount; 4]; 3],
) {
  first: [Amount; 4] = [at_close[0], :nothing, at_close[1], :nothing]
  with_bills(drawn_bills(first), cutoff: 1s, () => {
    var held: [Int?; 4] = [none; 4], by_hand: Int? = none
    closed = run_command("close 2027-01")
    left_at_close = take_what_fits(edit held, first, by_hand)
    expect_month(held, left_at_close, closed)
    expect closed.exit_code == 0

    if is_first_by_hand {
      _ = printed("correct 2027-01 b0=0 --by Tom")
      held[0] = 0
      by_hand = 0
    }

    for amounts in refreshes {
      Peers.bills = drawn_bills(amounts)
      refreshed = run_command("refresh 2027-01")
      left_out = take_what_fits(edit held, amounts, by_hand)
      expect_month(held, left_out, refreshed)
      expect refreshed.exit_code == if left_out.is_empty() { 0 } else { 1 }
    }
  })
}
