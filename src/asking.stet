// Asks the systems and watches their cutoffs, for a close. A save or a print can hold up its whole
// thread, so this has a thread of its own, which never waits for the one that does the posting.
import client
import cores
import error
import tasks
import time { YearMonth }
import ./config { Config }
import ./systems { Fetched, System }

// A system goes by its place in the plan. Even reading its reply is left to the other thread, since
// a long one could make another system's last call late.
pub type Event = replied(system: Size, fetched: Fetched) | cutoff(system: Size)

// Events are kept in the order that they happened, so a reply that beat its cutoff is posted first.
// Adding one never waits for room. There can only be so many, as asking ends at the last cutoff.
pub type Inbox { events: List<Event> = [], is_open: Bool = true }

pub locked port Arrivals = Inbox { add, take_all, close, is_closed, is_empty }
locked port Asker = cores.Crew<YearMonth>

const inbox_changed = tasks.Notify.new()

pub fn Inbox.new() -> Inbox { Inbox {} }

fn Inbox.add(edit self, take event: Event) {
  if @is_open { @events.push(event) }
  inbox_changed.wake_all()
}

fn Inbox.take_all(edit self) -> List<Event> { replace(edit @events, []) }

fn Inbox.close(edit self) {
  @is_open = false
  inbox_changed.wake_all()
}

fn Inbox.is_closed(self) -> Bool { not @is_open }
fn Inbox.is_empty(self) -> Bool { @events.is_empty() }

// ## The thread that posts

// Asks the systems while `post` runs, until it calls `stop`.
pub fn during<R: Copy + Owned, E: Copy>(
  period: YearMonth,
  config: Config,
  post: concurrent fn() -> R fails E,
) -> R {
  with Asker = cores.Crew<YearMonth>.new(1) {
    cores.with_threads(
      Asker,
      () => {
        if not Asker.start(period) { fail error.other("there's no thread to ask the systems on") }
        post()
      },
      asked_period => ask_all(asked_period, config),
    )
  }
}

// Returns all that has happened since the last call, which is nothing if `patience` runs out first.
// Returns none once asking has been stopped, and there's nothing left.
pub fn next_events(patience: Duration) -> List<Event>? {
  _ = inbox_changed.wait_until(patience, () => Arrivals.is_closed() or not Arrivals.is_empty())
  if Arrivals.is_closed() and Arrivals.is_empty() { none } else { Arrivals.take_all() }
}

pub fn stop() { Arrivals.close() }

// ## The thread that asks

fn ask_all(period: YearMonth, config: Config) {
  // Nothing here saves, prints or waits for a lock on the books. The pool is told to be quiet.
  claim never uses files
  claim never uses Log except [Http]
  claim never uses Stdout

  systems = config.systems
  with Http = client.new_pool(quiet: true) {
    _ = tasks.race(
      () => tasks.each_index(systems.size, at => watch_cutoff(at, systems[at])),
      () => tasks.each_index(systems.size, at => keep_asking(at, systems[at], period, config.poll)),
      () => inbox_changed.wait_until(forever, () => Arrivals.is_closed()),
    )
  }
}

fn watch_cutoff(at: Size, system: System) {
  if tasks.sleep(system.cutoff) is :woke { Arrivals.add(:cutoff(at)) }
}

// Goes on past the cutoff, so that a late figure replaces its estimate if the month is still open.
fn keep_asking(at: Size, system: System, period: YearMonth, poll: Duration) {
  cutoff = Clock.monotonic() + system.cutoff
  var previous: Fetched? = none
  loop {
    asked = Clock.monotonic()
    fetched = system.fetch(period)
    reply_time = Clock.monotonic() - asked
    if tasks.is_canceled() { return }

    if previous != fetched { Arrivals.add(:replied(at, fetched)) }
    previous = fetched

    pause = pause_before_asking(poll, reply_time, cutoff - Clock.monotonic())
    if tasks.sleep(pause) is not :woke { return }
  }
}

// How much slower than the one before it the last reply may be, and still beat the cutoff.
const last_call_margin = 1s

// A pause is cut short for a last call before the cutoff. Otherwise a figure that was ready in time
// would count as late, only because nobody had asked for it. If the time for that call passed
// during a request, there's no pause at all.
fn pause_before_asking(poll: Duration, reply_time: Duration, until_cutoff: Duration) -> Duration {
  if until_cutoff <= last_call_margin { return poll }

  until_last_call = until_cutoff - reply_time - last_call_margin
  min(poll, max(until_last_call, 0s))
}

test pause_before_asking {
  5s, 200ms, 1m     => 5s
  5s, 200ms, 3s     => 1800ms
  5s, 200ms, 1200ms => 0s
  5s, 30s, 4s       => 0s
  5s, 200ms, 1s     => 5s
  5s, 200ms, -1m    => 5s
}
