// Runs the real close with drawn cutoffs, polling, reply times and arrivals, and checks from the
// journal when each figure was estimated and when it was taken. Times are in ms from the start.
import io
import sim
import time
import server/scenarios {
  FakeResponse, PeerRequest, Peers, run_command, set_disk_fault, start_command, wait,
}
import ../helpers/fake_systems { reply_body }
import ../helpers/plans { Draft, DraftSystem, department, expense, fake_system, usage_figure }
import ../helpers/running { with_plan }

with scenarios

// ## Generated timetables
// Figure n comes from system n % 3. The first four are expenses, and the last two are usage.

type Step = Int where 0 <= it <= 24
data Timing { cutoff: Step, reply: Step, hang: Hang? = none }
data Due { ready: Step?, has_estimate: Bool }
data Timetable { poll: Step, systems: [Timing; 3], figures: [Due; 6] }

// The first request from this step on gets no reply, and times out.
data Hang { from: Step, timeout: Step }

// The steps are coarse, so that things often happen at the same moment.
fn Timetable.poll_ms(self) -> Int { 500 * (1 + @poll) }
fn Timing.cutoff_ms(self) -> Int { 500 * (1 + @cutoff) }
fn Timing.reply_ms(self) -> Int { 125 * @reply }
fn Due.is_ready_by(self, ms: Int) -> Bool { @ready is some(step) and 500 * step <= ms }

fn Timing.timeout_ms(self) -> Int {
  if @hang is some(hang) { @reply_ms() + 250 * (1 + hang.timeout) } else { 30_000 }
}

fn real_number(figure: Int) -> Text {
  if figure < 4 { "1{figure}.00" } else { "1{figure}" }
}

fn estimated_number(figure: Int) -> Text { "9{real_number(figure)}" }

fn Timetable.estimate(self, figure: Int) -> Text? {
  if @figures[figure].has_estimate { estimated_number(figure) } else { none }
}

fn Timetable.plan(self) -> Draft {
  Draft {
    poll_seconds: Duration.from_ms(@poll_ms()),
    systems: List.filled_by(3, at => DraftSystem {
      ..fake_system("s{at}", Duration.from_ms(@systems[at].cutoff_ms())),
      timeout_seconds: Duration.from_ms(@systems[at].timeout_ms()),
    }),
    expenses: [0, 1, 2, 3].map(at => expense("f{at}", "s{at % 3}", "works", @estimate(at))),
    usage: [4, 5].map(at => usage_figure("f{at}", "s{at % 3}", @estimate(at))),
    departments: [department("works", "f4", "f5")],
    product_lines: ["pumps", "valves"],
  }
}

// The systems send what's ready when they're asked. They note when that was, and when each figure
// first gets there.
shared type TimedSystems {
  timetable: Timetable? = none,
  start: Moment = Moment.epoch(),
  sends_each_figure_once: Bool = false,
  asked: Map<Int, List<Int>> = Map(),
  delivered: Map<Int, Int> = Map(),
  hung_until: Map<Int, Int> = Map(),
}

TimedSystems is Peers {
  fn respond(edit self, request: PeerRequest) -> FakeResponse {
    timetable = @timetable else panic("the test sets a timetable")
    system = request.peer.trim_prefix("s").to_int() else panic("the firm has no such system")
    timing = timetable.systems[system]
    (now, delay_ms) = ((Clock.now() - @start).ms(), timing.reply_ms())
    @asked.get_or_insert(system, []).push(now)
    if timing.hang is some(hang) and now >= 500 * hang.from and not @hung_until.has(system) {
      @hung_until[system] = now + timing.timeout_ms()
      return FakeResponse { delay_ms: 60_000 }
    }

    var figures = List<Text>()
    for at, due in timetable.figures {
      if @sends_each_figure_once and @delivered.has(at) { continue }
      if at % 3 == system and due.is_ready_by(now) {
        figures.push("\"f{at}\":{real_number(at)}")
        _ = @delivered.get_or_insert(at, now + delay_ms)
      }
    }

    FakeResponse { body: reply_body(figures.join(",")), delay_ms }
  }
}

with Peers = TimedSystems {}

fn with_timetable(timetable: Timetable, scene: fn()) {
  sim.set_max_delay(0ms)
  with_plan(timetable.plan().text(), () => {
    Peers.timetable = timetable
    Peers.start = Clock.now()
    scene()
  })
}

// ## The rules

// Things that are closer together than this count as happening at once, in either order.
// A simulated save takes 4 ms. Beginning the month takes a few, and six events may each need one.
const tie_ms = 50

// When the journal has this line, which it may have only once.
fn time_of(journal: Str, line: Str) -> Int? {
  expect journal.count(line) <= 1
  entry = try journal.split_text("\n\n").first_where(each => each.contains(line))
  at = time.parse(entry.cut('\n').0) else panic("an entry begins with its time")
  (at - Peers.start).ms()
}

// That's time for one request, and for either a second or the request that's under way. A request
// that hangs is no excuse, if it has timed out by then.
fn was_ready_in_good_time(timetable: Timetable, figure: Int) -> Bool {
  timing = timetable.systems[figure % 3]
  in_good_time = timing.cutoff_ms() - timing.reply_ms() - max(timing.reply_ms(), 1000) - tie_ms
  timetable.figures[figure].is_ready_by(in_good_time)
    and (Peers.hung_until.get(figure % 3) else 0) <= in_good_time
}

fn check_close(timetable: Timetable) {
  with_timetable(timetable, () => {
    outcome = run_command("close 2027-01")
    end = (Clock.now() - Peers.start).ms()
    journal = run_command("journal 2027-01").stdout

    var settled = List<Int>()
    for at, due in timetable.figures {
      timing = timetable.systems[at % 3]
      cutoff = timing.cutoff_ms()
      taken = time_of(journal, "f{at} = {real_number(at)} (from its system)")
      estimated = time_of(journal, "f{at} = {estimated_number(at)} (estimate approved by Ruth)")
      expect journal.count("figure f{at} ") == [taken, estimated].count(ms => ms is not none)

      // A figure is taken as it arrives, for as long as the close runs, even after its cutoff.
      delivered = Peers.delivered.get(at)
      if taken is some(ms) {
        // The simulator's delays are in whole milliseconds, so a reply can seem one early.
        expect delivered is some(arrival) and arrival - 1 <= ms < arrival + tie_ms
      } else if delivered is some(arrival) {
        expect arrival > end - tie_ms
      }

      // An approved estimate is used at the cutoff, unless the figure has come by then.
      if estimated is some(ms) {
        expect due.has_estimate and cutoff <= ms < cutoff + tie_ms
        if taken is some(later) { expect later >= ms }
      } else if due.has_estimate {
        expect taken is some(ms) and ms < cutoff + tie_ms
      }

      // A figure that was ready in good time is never treated as late, however rare the polls are.
      if was_ready_in_good_time(timetable, at) { expect taken is not none and estimated is none }

      is_listed = outcome.stdout.cut_text("Estimates to correct").1
        ?.lines()
        .any(line => line.starts_with("  f{at} ") and line.ends_with("approved by Ruth"))
      expect is_listed == (estimated is not none and taken is none)

      if (estimated else taken) is some(ms) { settled.push(ms) } else { expect end >= cutoff }
    }

    // The month closes with its last figure, and nothing is waited for after the last cutoff.
    if settled.size == timetable.figures.size {
      expect outcome.exit_code == 0 and settled.any(ms => end < ms + tie_ms)
    } else {
      expect outcome.exit_code == 1
        and timetable.systems.any(timing => end < timing.cutoff_ms() + tie_ms)
    }
  })
}

test "an estimate is used just when it's approved and its figure misses the cutoff" (
  timetable: Timetable,
) {
  check_close(timetable)
}

test "a month whose figures all have estimates always closes" (drawn: Timetable) {
  var timetable = drawn
  for edit due in timetable.figures { due.has_estimate = true }
  check_close(timetable)
}

test "a figure that's ready between the last poll and the cutoff isn't estimated" {
  // Every figure is ready at 0.5 s. The cutoff is at 3 s, and the poll is the default of 5 s.
  check_close(Timetable {
    poll: 9,
    systems: [Timing { cutoff: 5, reply: 1 }; 3],
    figures: [Due { ready: 1, has_estimate: each(true, false) }; 6],
  })
}

// ## Saves that are held up

type Obstacle = locked_books | slow_disk | hung_disk
data Holdup { obstacle: Obstacle, from: Step, steps: Step }

fn hold_up(holdup: Holdup) {
  wait(500ms * holdup.from)
  length = 1s * (1 + holdup.steps)
  match holdup.obstacle {
    :locked_books => {
      _lock = io.lock("books/")
      wait(length)
    }
    :slow_disk => with_disk_fault(:slow(2s), length)
    :hung_disk => with_disk_fault(:stalled("books"), length)
  }
}

fn with_disk_fault(fault: scenarios.DiskFault, length: Duration) {
  set_disk_fault(fault, optional: true)
  wait(length)
  set_disk_fault(:ok)
}

test "however saves are held up, each system is asked on time and every reply in time counts" (
  timetable: Timetable,
  holdup: Holdup,
) {
  with_timetable(timetable, () => {
    io.make_folders("books")
    closing = start_command("close 2027-01")
    hold_up(holdup)
    expect closing.wait_for_exit(1m) is some(0 | 1)
    journal = run_command("journal 2027-01").stdout

    for system, times in Peers.asked {
      timing = timetable.systems[system]
      for at in 1..times.size {
        is_hung = Peers.hung_until.get(system) == times[at - 1] + timing.timeout_ms()
        request_ms = if is_hung { timing.timeout_ms() } else { timing.reply_ms() }
        expect times[at] < times[at - 1] + request_ms + timetable.poll_ms() + tie_ms
      }
    }

    for at in 0..timetable.figures.size {
      cutoff = timetable.systems[at % 3].cutoff_ms()
      beat_its_cutoff = Peers.delivered.get(at) is some(arrival) and arrival < cutoff - tie_ms
      if beat_its_cutoff or was_ready_in_good_time(timetable, at) {
        expect journal.count("figure f{at} ") == 1
          and journal.contains("f{at} = {real_number(at)} (from its system)")
      }
    }
  })
}

// ## Backups that are put back

data Backup { copied: Step, put_back_after: Step }

test "whatever backup is put back, a close ends with all that it received or estimated" (
  timetable: Timetable,
  backup: Backup,
  sends_each_figure_once: Bool,
) {
  with_timetable(timetable, () => {
    Peers.sends_each_figure_once = sends_each_figure_once
    closing = start_command("close 2027-01")

    // The copying falls between steps, so that it's clear whether the close had ended.
    if closing.wait_for_exit(60ms + 125ms * backup.copied) is none {
      kept = io.read("books/2027-01/book.json")
      if closing.wait_for_exit(250ms * backup.put_back_after) is none {
        io.save("books/2027-01/book.json", kept)
      }
    }

    expect closing.wait_for_exit(1m) is some(0 | 1)
    end = (Clock.now() - Peers.start).ms()
    journal = run_command("journal 2027-01").stdout
    expect run_command("statement 2027-01").stdout == closing.stdout()

    for at, due in timetable.figures {
      is_taken = journal.contains("f{at} = {real_number(at)} (from its system)")
      is_estimated = journal.contains("f{at} = {estimated_number(at)} (estimate approved by Ruth)")
      if due.has_estimate { expect is_taken or is_estimated }

      arrival = Peers.delivered.get(at) else continue
      if arrival < end - tie_ms { expect is_taken }
      if arrival < timetable.systems[at % 3].cutoff_ms() - tie_ms { expect not is_estimated }
    }
  })
}
