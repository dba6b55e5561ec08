// A firm with generated cutoffs, polling, reply times and arrivals. Times are in ms from the start.
// Figure n comes from system n % 3. The first four are expenses, and the last two are usage.
import sim
import server/scenarios { FakeResponse, PeerRequest, Peers }
import ./fake_systems { reply_body }
import ./plans { Draft, DraftSystem, department, expense, fake_system, usage_figure }
import ./running { with_plan }

with scenarios

pub type Step = Int where 0 <= it <= 24
pub data Timing { cutoff: Step, reply: Step, hang: Hang? = none }
pub data Due { ready: Step?, has_estimate: Bool }
pub data Timetable { poll: Step, systems: [Timing; 3], figures: [Due; 6] }

// The first request from this step on gets no reply, and times out.
pub data Hang { from: Step, timeout: Step }

// The steps are coarse, so that things often happen at the same moment.
pub fn Timetable.poll_ms(self) -> Int { 500 * (1 + @poll) }
pub fn Timing.cutoff_ms(self) -> Int { 500 * (1 + @cutoff) }
pub fn Timing.reply_ms(self) -> Int { 125 * @reply }
fn Due.is_ready_by(self, ms: Int) -> Bool { @ready is some(step) and 500 * step <= ms }

pub fn Timing.timeout_ms(self) -> Int {
  if @hang is some(hang) { @reply_ms() + 250 * (1 + hang.timeout) } else { 30_000 }
}

pub fn real_number(figure: Int) -> Text {
  if figure < 4 { "1{figure}.00" } else { "1{figure}" }
}

pub fn estimated_number(figure: Int) -> Text { "9{real_number(figure)}" }

fn Timetable.estimate(self, figure: Int) -> Text? {
  if @figures[figure].has_estimate { estimated_number(figure) } else { none }
}

fn Timetable.plan(self) -> Draft {
  Draft {
    poll_seconds: Duration.from_ms(@poll_ms()),
    systems: List.filled_by(3, at => DraftSystem {
      ..fake_system("s{at}", Duration.from_ms(@systems[at].cutoff_ms())),
      timeout_seconds: Duration.from_ms(@systems[at].timeout_ms()),
    }),
    expenses: [0, 1, 2, 3].map(at => expense("f{at}", "s{at % 3}", "works", @estimate(at))),
    usage: [4, 5].map(at => usage_figure("f{at}", "s{at % 3}", @estimate(at))),
    departments: [department("works", "f4", "f5")],
    product_lines: ["pumps", "valves"],
  }
}

// The systems send what's ready when they're asked. They note when that was, and when each figure
// first gets there.
pub shared type TimedSystems {
  pub timetable: Timetable? = none,
  pub start: Moment = Moment.epoch(),
  pub sends_each_figure_once: Bool = false,
  pub asked: Map<Int, List<Int>> = Map(),
  pub delivered: Map<Int, Int> = Map(),
  pub hung_until: Map<Int, Int> = Map(),
}

pub TimedSystems is Peers {
  fn respond(edit self, request: PeerRequest) -> FakeResponse {
    timetable = @timetable else panic("the test sets a timetable")
    system = request.peer.trim_prefix("s").to_int() else panic("the firm has no such system")
    timing = timetable.systems[system]
    (now, delay_ms) = ((Clock.now() - @start).ms(), timing.reply_ms())
    @asked.get_or_insert(system, []).push(now)
    if timing.hang is some(hang) and now >= 500 * hang.from and not @hung_until.has(system) {
      @hung_until[system] = now + timing.timeout_ms()
      return FakeResponse { delay_ms: 60_000 }
    }

    var figures = List<Text>()
    for at, due in timetable.figures {
      if @sends_each_figure_once and @delivered.has(at) { continue }
      if at % 3 == system and due.is_ready_by(now) {
        figures.push("\"f{at}\":{real_number(at)}")
        _ = @delivered.get_or_insert(at, now + delay_ms)
      }
    }

    FakeResponse { body: reply_body(figures.join(",")), delay_ms }
  }
}

with Peers = TimedSystems {}

pub fn with_timetable(timetable: Timetable, scene: fn()) {
  sim.set_max_delay(0ms)
  with_plan(timetable.plan().text(), () => {
    Peers.timetable = timetable
    Peers.start = Clock.now()
    scene()
  })
}

// Things that are closer together than this count as happening at once, in either order.
// A simulated save takes 4 ms. Beginning the month takes a few, and six events may each need one.
pub const tie_ms = 50

// That's time for one request, and for either a second or the request that's under way. A request
// that hangs is no excuse, if it has timed out by then.
pub fn was_ready_in_good_time(timetable: Timetable, figure: Int) -> Bool {
  timing = timetable.systems[figure % 3]
  in_good_time = timing.cutoff_ms() - timing.reply_ms() - max(timing.reply_ms(), 1000) - tie_ms
  timetable.figures[figure].is_ready_by(in_good_time)
    and (Peers.hung_until.get(figure % 3) else 0) <= in_good_time
}
