// Runs the real close with drawn cutoffs, polling, reply times and arrivals, and checks from the
// journal when each figure was estimated and when it was taken. Times are in ms from the start.
import time
import server/scenarios { Peers, run_command }
import ../helpers/timetables {
  Due, TimedSystems, Timetable, Timing, estimated_number, real_number, tie_ms,
  was_ready_in_good_time, with_timetable,
}

with scenarios
with Peers = TimedSystems {}

// When the journal has this line, which it may have only once.
fn time_of(journal: Str, line: Str) -> Int? {
  expect journal.count(line) <= 1
  entry = try journal.split_text("\n\n").first_where(each => each.contains(line))
  at = time.parse(entry.cut('\n').0) else panic("an entry begins with its time")
  (at - Peers.start).ms()
}

fn check_close(timetable: Timetable) {
  with_timetable(timetable, () => {
    outcome = run_command("close 2027-01")
    end = (Clock.now() - Peers.start).ms()
    journal = run_command("journal 2027-01").stdout

    var settled = List<Int>()
    for at, due in timetable.figures {
      timing = timetable.systems[at % 3]
      cutoff = timing.cutoff_ms()
      taken = time_of(journal, "f{at} = {real_number(at)} (from its system)")
      estimated = time_of(journal, "f{at} = {estimated_number(at)} (estimate approved by Ruth)")
      expect journal.count("figure f{at} ") == [taken, estimated].count(ms => ms is not none)

      // A figure is taken as it arrives, for as long as the close runs, even after its cutoff.
      delivered = Peers.delivered.get(at)
      if taken is some(ms) {
        // The simulator's delays are in whole milliseconds, so a reply can seem one early.
        expect delivered is some(arrival) and arrival - 1 <= ms < arrival + tie_ms
      } else if delivered is some(arrival) {
        expect arrival > end - tie_ms
      }

      // An approved estimate is used at the cutoff, unless the figure has come by then.
      if estimated is some(ms) {
        expect due.has_estimate and cutoff <= ms < cutoff + tie_ms
        if taken is some(later) { expect later >= ms }
      } else if due.has_estimate {
        expect taken is some(ms) and ms < cutoff + tie_ms
      }

      // A figure that was ready in good time is never treated as late, however rare the polls are.
      if was_ready_in_good_time(timetable, at) { expect taken is not none and estimated is none }

      is_listed = outcome.stdout.cut_text("Estimates to correct").1
        ?.lines()
        .any(line => line.starts_with("  f{at} ") and line.ends_with("approved by Ruth"))
      expect is_listed == (estimated is not none and taken is none)

      if (estimated else taken) is some(ms) { settled.push(ms) } else { expect end >= cutoff }
    }

    // The month closes with its last figure, and nothing is waited for after the last cutoff.
    if settled.size == timetable.figures.size {
      expect outcome.exit_code == 0 and settled.any(ms => end < ms + tie_ms)
    } else {
      expect outcome.exit_code == 1
        and timetable.systems.any(timing => end < timing.cutoff_ms() + tie_ms)
    }
  })
}

test "an estimate is used just when it's approved and its figure misses the cutoff" (
  timetable: Timetable,
) {
  check_close(timetable)
}

test "a month whose figures all have estimates always closes" (drawn: Timetable) {
  var timetable = drawn
  for edit due in timetable.figures { due.has_estimate = true }
  check_close(timetable)
}

test "a figure that's ready between the last poll and the cutoff isn't estimated" {
  // Every figure is ready at 0.5 s. The cutoff is at 3 s, and the poll is the default of 5 s.
  check_close(Timetable {
    poll: 9,
    systems: [Timing { cutoff: 5, reply: 1 }; 3],
    figures: [Due { ready: 1, has_estimate: each(true, false) }; 6],
  })
}
