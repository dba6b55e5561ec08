// A close whose saves are held up, which mustn't cost a figure its cutoff.
import io
import server/scenarios { Peers, run_command, set_disk_fault, start_command, wait }
import ../helpers/bills { Bill, Billers, Sending, pumps, with_bills }
import ../helpers/timetables {
  Step, TimedSystems, Timetable, real_number, tie_ms, was_ready_in_good_time, with_timetable,
}

with scenarios
with Peers = Billers {}

test "a close goes on asking while the books are locked" {
  is_last_sent = each(true, false)
  bills = List.filled_by(8, at => Bill {
    name: "invoice-{at}",
    system: "works",
    estimate: "90.00",
    sendings: if at < 7 or is_last_sent {
      [Sending { from: 1s * (at + 1), amount: "100.00" }]
    } else {
      []
    },
  })

  with_bills(bills, cutoff: 12s, () => {
    io.make_folders("books")
    stalled_issue = io.lock("books/")
    closing = start_command("close 2027-01")
    wait(14s)
    _ = take stalled_issue

    expect closing.wait_for_exit(5s) == 0
    expect pumps(closing.stdout()) == if is_last_sent { "800.00" } else { "790.00 *" }
    expect closing.stdout().count("due from") == if is_last_sent { 0 } else { 1 }
  })
}

test "replies that wait for the books are saved together, but each is a correction of its own" {
  sendings: List<Sending> = [
    Sending { amount: "930.00" },
    Sending { from: 1500ms, amount: "940.00" },
    Sending { from: 2500ms, amount: "950.00" },
  ]
  with_bills([Bill { name: "gas", system: "utility", estimate: "900.00", sendings }], () => {
    io.make_folders("books")
    stalled_issue = io.lock("books/")
    closing = start_command("close 2027-01")
    wait(5s)
    _ = take stalled_issue

    expect closing.wait_for_exit(1s) == 0 and pumps(closing.stdout()) == "950.00"
    entries = run_command("journal 2027-01").stdout.split_text("\n\n")
    expect entries.map(entry => Text(entry.lines()[1]))
      == sendings.map(each => "figure gas = {each.amount} (from its system)")
  })
}

// ## Generated holdups

type Obstacle = locked_books | slow_disk | hung_disk
data Holdup { obstacle: Obstacle, from: Step, steps: Step }

fn hold_up(holdup: Holdup) {
  wait(500ms * holdup.from)
  length = 1s * (1 + holdup.steps)
  match holdup.obstacle {
    :locked_books => {
      _lock = io.lock("books/")
      wait(length)
    }
    :slow_disk => with_disk_fault(:slow(2s), length)
    :hung_disk => with_disk_fault(:stalled("books"), length)
  }
}

fn with_disk_fault(fault: scenarios.DiskFault, length: Duration) {
  set_disk_fault(fault, optional: true)
  wait(length)
  set_disk_fault(:ok)
}

test "however saves are held up, each system is asked on time and every reply in time counts" (
  timetable: Timetable,
  holdup: Holdup,
) with Peers = TimedSystems {} {
  with_timetable(timetable, () => {
    io.make_folders("books")
    closing = start_command("close 2027-01")
    hold_up(holdup)
    expect closing.wait_for_exit(1m) is some(0 | 1)
    journal = run_command("journal 2027-01").stdout

    for system, times in Peers.asked {
      timing = timetable.systems[system]
      for at in 1..times.size {
        is_hung = Peers.hung_until.get(system) == times[at - 1] + timing.timeout_ms()
        request_ms = if is_hung { timing.timeout_ms() } else { timing.reply_ms() }
        expect times[at] < times[at - 1] + request_ms + timetable.poll_ms() + tie_ms
      }
    }

    for at in 0..timetable.figures.size {
      cutoff = timetable.systems[at % 3].cutoff_ms()
      beat_its_cutoff = Peers.delivered.get(at) is some(arrival) and arrival < cutoff - tie_ms
      if beat_its_cutoff or was_ready_in_good_time(timetable, at) {
        expect journal.count("figure f{at} ") == 1
          and journal.contains("f{at} = {real_number(at)} (from its system)")
      }
    }
  })
}
