// Gathers a month's figures from all of the systems at once.
import io
import queue
import tasks
import time { YearMonth }
import ./books { Saved, Shelf }
import ./config { Config }
import ./layout { Layout }
import ./ledger { Ledger }
import ./month { Month, Offer, TooLarge, Uncounted }
import ./plan { Plan }
import ./statement
import ./systems { Answer, System }

// ## Closing
// Each system has a task that asks it, and one that watches its cutoff. They report to a single
// task, which does all the posting.

type Event = answered(system: Text, answer: Answer) | cutoff(system: Text)

shared port Events = queue.Queue<Event> { handle }

fn events(take request: queue.Request<Event>) -> queue.Response<Event> { Events.handle(request) }

// Returns once there's nothing left to wait for. Each answer is saved as it comes, so a run that's
// stopped can simply be started again.
pub fn close(take shelf: Shelf, config: Config) -> Month {
  shelf.begin(config.layout)
  _turn = shelf.lock_for_gathering()

  book = shelf.read()
  month = book.month
  layout = month.ledger.layout
  if layout != config.layout {
    io.print_error("{shelf.period} keeps the figures and spreads that the plan had when it began")
  }

  if month.ledger.is_closed() or book.issue is not none { return month }

  with Events = queue.Queue<Event>.new(2 * config.systems.size) {
    posted = tasks.cancel_when(
      () => post_arrivals(shelf, config, month),
      () => tasks.each_index(config.systems.size, at => {
        system = config.systems[at]
        _ = tasks.all(
          () => keep_asking(system, shelf.period, layout, config.poll),
          () => watch_cutoff(system),
        )
      }),
    )

    note_unposted(shelf) else posted
  }
}

// Goes on past the cutoff, so that a late figure replaces its estimate if the month is still open.
fn keep_asking(system: System, period: YearMonth, layout: Layout, poll: Duration) {
  cutoff = Clock.monotonic() + system.cutoff
  var previous: Answer? = none
  loop {
    asked = Clock.monotonic()
    answer = system.ask(period, layout)
    reply_time = Clock.monotonic() - asked

    if previous != answer and not queue.put(events, :answered(system.name, answer)) { return }
    previous = answer

    pause = pause_before_asking(poll, reply_time, cutoff - Clock.monotonic())
    if tasks.sleep(pause) is not :woke { return }
  }
}

// How much slower than the one before it the last reply may be, and still beat the cutoff.
const last_call_margin = 1s

// A pause is cut short for a last call before the cutoff. Otherwise a figure that was ready in time
// would count as late, only because nobody had asked for it. If the time for that call passed
// during a request, there's no pause at all.
fn pause_before_asking(poll: Duration, reply_time: Duration, until_cutoff: Duration) -> Duration {
  if until_cutoff <= last_call_margin { return poll }

  until_last_call = until_cutoff - reply_time - last_call_margin
  min(poll, max(until_last_call, 0s))
}

test pause_before_asking {
  5s, 200ms, 1m     => 5s
  5s, 200ms, 3s     => 1800ms
  5s, 200ms, 1200ms => 0s
  5s, 30s, 4s       => 0s
  5s, 200ms, 1s     => 5s
  5s, 200ms, -1m    => 5s
}

fn watch_cutoff(system: System) {
  if tasks.sleep(system.cutoff) is :woke { _ = queue.put(events, :cutoff(system.name)) }
}

fn post_arrivals(shelf: Shelf, config: Config, take month: Month) -> Month {
  // A system's estimates are only drawn on when its own cutoff has been announced.
  claim before Plan.estimates(_, late, _) {
    last next_event returned :ok(:cutoff(announced)) and announced == late
  }

  var before_cutoff = Set.of(config.systems.map(system => Text(system.name)))
  var unheard = copy before_cutoff
  while is_worth_waiting(month.ledger, before_cutoff, unheard) {
    month = match next_event(config.poll) {
      :ok(:answered(system, answer)) => {
        unheard.swap_remove(system)
        post(shelf, system, answer)
      }
      :ok(:cutoff(system)) => {
        before_cutoff.swap_remove(system)
        post(shelf, system, Answer { offers: config.plan.estimates(system, month.ledger.layout) })
      }
      // All is quiet, but someone may have entered a figure by hand.
      :not_yet => shelf.read().month
      :done => panic("nothing closes the queue")
    }
  }

  month
}

// Replies that weren't waited for may have come during the last save. They're too late to be
// posted, but are still their systems' latest. Returns none if there weren't any.
fn note_unposted(shelf: Shelf) -> Month? {
  latest = queue.drain(events).filter_map(event => {
    if event is :answered(_, answer) { answer.uncounted } else { none }
  })

  if latest.is_empty() { none } else { save(shelf, [], latest).month }
}

fn next_event(patience: Duration) -> tasks.Next<Event> {
  tasks.limit_waits(patience, () => queue.pop(events))
}

// A system is waited for until its cutoff, if it owes a figure. So is one that hasn't been heard in
// this run, even if the month has all it needs, since it may replace what an earlier run saved.
fn is_worth_waiting(ledger: Ledger, before_cutoff: Set<Text>, unheard: Set<Text>) -> Bool {
  for at, figure in ledger.layout.figures {
    if not before_cutoff.has(figure.system) { continue }
    held = ledger.readings[at] else return true
    if unheard.has(figure.system) and held.origin is not :hand(_) { return true }
  }

  false
}

fn post(shelf: Shelf, system: Str, answer: Answer) -> Month {
  for problem in answer.problems { tell(system, problem) }

  latest: List<Uncounted> = if answer.uncounted is some(names) { [names] } else { [] }
  saved = save(shelf, answer.offers, latest) catch TooLarge(refusal) {
    tell(system, "{refusal.text()}")
    return shelf.read().month
  }

  for change in saved.changes { tell(system, change.line()) }
  saved.month
}

// Saves the offers as one correction. The uncounted names are kept even if that's refused.
fn save(shelf: Shelf, offers: [Offer], latest: [Uncounted]) -> Saved {
  shelf.change((edit month) => {
    for uncounted in latest { month.note_uncounted(uncounted) }
    month.record(offers)
  }) catch TooLarge(refusal) {
    _ = shelf.change((edit month) => {
      for uncounted in latest { month.note_uncounted(uncounted) }
    })

    fail refusal
  }
}

// ## Late corrections

pub data Refreshed { saved: Saved, had_problems: Bool }

// Asks each system once. Their answers make one correction, so that a cost which has only moved
// from one system to another doesn't disturb its total's approval.
pub fn refresh(take shelf: Shelf, systems: [System]) -> Refreshed {
  _turn = shelf.lock_for_gathering()
  layout = shelf.read().month.ledger.layout

  lost = unlisted_systems(layout, systems)
  for system in lost {
    tell(system, "it can't be asked, since the plan no longer lists it")
  }

  answers = tasks.map(systems, system => system.ask(shelf.period, layout))
  for at, answer in answers {
    for problem in answer.problems { tell(systems[at].name, problem) }
  }

  offers = answers.flat_map(answer => answer.offers)
  latest = answers.filter_map(answer => answer.uncounted)
  saved = save(shelf, offers, latest) catch TooLarge(refusal) {
    tell_uncounted(shelf.read().month)
    fail refusal
  }

  tell_overruled(offers, saved.month.ledger)
  tell_uncounted(saved.month)

  had_problems = not lost.is_empty() or answers.any(answer => not answer.problems.is_empty())
  Refreshed { saved, had_problems }
}

fn unlisted_systems(layout: Layout, systems: [System]) -> Set<Text> {
  needed = Set.of(layout.figures.map(figure => Text(figure.system)))
  needed.difference(Set.of(systems.map(system => Text(system.name))))
}

fn tell_overruled(offers: [Offer], ledger: Ledger) {
  for offer in offers {
    figure = ledger.layout.figures[offer.figure]
    if ledger.readings[offer.figure] is some(held) and held.value != offer.reading.value {
      tell(
        figure.system,
        "it has {figure.name} at {offer.reading.value.number()}, but {held.describe()} stands",
      )
    }
  }
}

pub fn tell_uncounted(month: Month) {
  for figure in statement.uncounted_figures(month) {
    io.print_error("sent but not counted: {figure}")
  }
}

fn tell(system: Str, news: Str) { io.print_error("{system}: {news}") }
