// A backup of its book that's put back while a close runs.
import io
import server/scenarios { HostProcess, Peers, run_command, start_command, wait }
import ../helpers/bills { Billers, Sending, pumps, sent_bill, with_bills }
import ../helpers/running { book_of, most, printed, rows }
import ../helpers/timetables {
  Step, TimedSystems, Timetable, estimated_number, real_number, tie_ms, with_timetable,
}

with scenarios
with Peers = Billers {}

// Starts a close, copies its book at one time, and puts the copy back at another.
fn close_with_backup(copied: Duration, put_back: Duration) -> HostProcess {
  closing = start_command("close 2027-01")
  wait(copied)
  backup = io.read(book_of("2027-01"))
  wait(put_back - copied)
  io.save(book_of("2027-01"), backup)
  closing
}

test "a bill that a backup undoes is taken again" {
  gas = sent_bill("gas", "utility", each(some(Text("900.00")), none), "930.00", from: 1500ms)
  with_bills([gas, sent_bill("vans", "works", none, "500.00", from: 5500ms)], () => {
    closing = close_with_backup(1s, 3s)
    wait(2s)
    expect rows(printed("statement 2027-01"), "Product lines").has("gas 930.00")
    expect closing.wait_for_exit(2s) == 0 and pumps(closing.stdout()) == "1430.00"
    expect printed("statement 2027-01") == closing.stdout()
  })
}

test "a bill that a backup undoes is taken again before an absurd amount can take its room" {
  var gas = sent_bill("gas", "utility", "900.00", "930.00", from: 1500ms)
  gas.sendings.push(Sending { from: 2500ms, amount: each("null", "-92233720368547758.08") })
  oil = sent_bill("oil", "works", "5.00", most, from: each(2500ms, 3500ms))
  with_bills([oil, gas], () => {
    closing = close_with_backup(1s, each(3900ms, 9900ms))
    expect closing.wait_for_exit(10s) == 0 and pumps(closing.stdout()) == "935.00 *"
  })
}

test "a backup undoes a mistaken correction, and the bill that it overruled is taken" {
  gas = sent_bill("gas", "utility", "900.00", "930.00", from: 1500ms)
  with_bills([gas, sent_bill("vans", "works", none, "500.00", from: 5500ms)], () => {
    closing = start_command("close 2027-01")
    wait(500ms)
    backup = io.read(book_of("2027-01"))
    _ = run_command("correct 2027-01 gas=1.00 --by Tom")
    wait(3s)
    io.save(book_of("2027-01"), backup)
    expect closing.wait_for_exit(3s) == 0 and pumps(closing.stdout()) == "1430.00"
  })
}

test "the uncounted names that a backup undoes are listed again" {
  with_bills([sent_bill("vans", "works", "450.00", "null")], () => {
    Peers.bills.push(sent_bill("tea", "works", none, "3.00", from: 1500ms))
    closing = close_with_backup(1s, 3s)
    expect closing.wait_for_exit(10s) == 0
    expect closing.stdout().ends_with("Sent but not counted\n  tea from works\n")
  })
}

// ## Generated backups

data Backup { copied: Step, put_back_after: Step }

test "whatever backup is put back, a close ends with all that it received or estimated" (
  timetable: Timetable,
  backup: Backup,
  sends_each_figure_once: Bool,
) with Peers = TimedSystems {} {
  with_timetable(timetable, () => {
    Peers.sends_each_figure_once = sends_each_figure_once
    closing = start_command("close 2027-01")

    // The copying falls between steps, so that it's clear whether the close had ended.
    if closing.wait_for_exit(60ms + 125ms * backup.copied) is none {
      kept = io.read("books/2027-01/book.json")
      if closing.wait_for_exit(250ms * backup.put_back_after) is none {
        io.save("books/2027-01/book.json", kept)
      }
    }

    expect closing.wait_for_exit(1m) is some(0 | 1)
    end = (Clock.now() - Peers.start).ms()
    journal = run_command("journal 2027-01").stdout
    expect run_command("statement 2027-01").stdout == closing.stdout()

    for at, due in timetable.figures {
      is_taken = journal.contains("f{at} = {real_number(at)} (from its system)")
      is_estimated = journal.contains("f{at} = {estimated_number(at)} (estimate approved by Ruth)")
      if due.has_estimate { expect is_taken or is_estimated }

      arrival = Peers.delivered.get(at) else continue
      if arrival < end - tie_ms { expect is_taken }
      if arrival < timetable.systems[at % 3].cutoff_ms() - tie_ms { expect not is_estimated }
    }
  })
}
