// Gathers a month's figures from all of the systems at once.
import io
import tasks
import ./asking { Arrivals, Inbox, next_events }
import ./books { Saved, Shelf }
import ./config { Config }
import ./layout { Layout }
import ./ledger { Ledger }
import ./month { Month, Offer, TooLarge, Uncounted }
import ./plan { Plan }
import ./statement
import ./systems { Answer, System }

// ## Closing

// Returns once there's nothing left to wait for. Each answer is saved as it comes, so a run that's
// stopped can simply be started again.
pub fn close(take shelf: Shelf, config: Config) -> Month {
  shelf.begin(config.layout)
  _turn = shelf.lock_for_gathering()

  book = shelf.read()
  month = book.month
  layout = month.ledger.layout
  if layout != config.layout {
    io.print_error("{shelf.period} keeps the figures and spreads that the plan had when it began")
  }

  if month.ledger.is_closed() or book.issue is not none { return month }

  with Arrivals = Inbox() {
    asking.during(shelf.period, config, () => post_arrivals(shelf, config, month))
  }
}

fn post_arrivals(shelf: Shelf, config: Config, take month: Month) -> Month {
  // A system's estimates are only drawn on when its own cutoff has been announced.
  claim before Plan.estimates(_, late, _) {
    last next_events returned some(events)
      and any at, system in config.systems { system.name == late and events.has(:cutoff(at)) }
  }

  layout = copy month.ledger.layout
  var before_cutoff = Set.of(config.systems.map(system => Text(system.name)))
  var heard = Map<Text, Answer>()
  loop {
    // What has come already is still posted.
    if not is_worth_waiting(month.ledger, before_cutoff, heard) { asking.stop() }
    events = next_events(config.poll) else return month

    var news = List<(Text, Answer)>()
    for event in events {
      match event {
        :replied(at, fetched) => {
          system = config.systems[at]
          answer = system.read(fetched, shelf.period, layout)
          if heard.get(system.name) != answer { news.push((system.name, answer)) }
          heard[system.name] = answer
        }
        :cutoff(at) => {
          name = config.systems[at].name
          before_cutoff.swap_remove(name)
          news.push((name, Answer { offers: config.plan.estimates(name, layout) }))
        }
      }
    }

    // Even if all is quiet, someone may have entered a figure by hand.
    month = if news.is_empty() { shelf.read().month } else { post(shelf, news) }
  }
}

// A system is waited for until its cutoff, if it owes a figure. So is one that hasn't been heard in
// this run, even if the month has all it needs, since it may replace what an earlier run saved.
fn is_worth_waiting(ledger: Ledger, before_cutoff: Set<Text>, heard: Map<Text, Answer>) -> Bool {
  for at, figure in ledger.layout.figures {
    if not before_cutoff.has(figure.system) { continue }
    held = ledger.readings[at] else return true
    if not heard.has(figure.system) and held.origin is not :hand(_) { return true }
  }

  false
}

// Each answer is a correction of its own. They're saved together, or a close that had fallen behind
// would rewrite its whole book for each.
fn post(shelf: Shelf, news: [(Text, Answer)]) -> Month {
  for (system, answer) in news {
    for problem in answer.problems { tell(system, problem) }
  }

  (saved, done) = shelf.change_in_steps(news.size, (edit month, step) => {
    answer = news[step].1
    if answer.uncounted is some(names) { month.note_uncounted(names) }
    month.record(answer.offers) catch refusal { return some(refusal) }
    none
  })

  for step, (system, _) in news {
    if done[step].outcome is some(refusal) { tell(system, "{refusal.text()}") }
    for change in done[step].changes { tell(system, change.line()) }
  }

  saved
}

// Saves the offers as one correction. The uncounted names are kept even if that's refused.
fn save(shelf: Shelf, offers: [Offer], latest: [Uncounted]) -> Saved {
  shelf.change((edit month) => {
    for uncounted in latest { month.note_uncounted(uncounted) }
    month.record(offers)
  }) catch TooLarge(refusal) {
    _ = shelf.change((edit month) => {
      for uncounted in latest { month.note_uncounted(uncounted) }
    })

    fail refusal
  }
}

// ## Late corrections

pub data Refreshed { saved: Saved, had_problems: Bool }

// Asks each system once. Their answers make one correction, so that a cost which has only moved
// from one system to another doesn't disturb its total's approval.
pub fn refresh(take shelf: Shelf, systems: [System]) -> Refreshed {
  _turn = shelf.lock_for_gathering()
  layout = shelf.read().month.ledger.layout

  lost = unlisted_systems(layout, systems)
  for system in lost {
    tell(system, "it can't be asked, since the plan no longer lists it")
  }

  answers = tasks.map(systems, system => system.ask(shelf.period, layout))
  for at, answer in answers {
    for problem in answer.problems { tell(systems[at].name, problem) }
  }

  offers = answers.flat_map(answer => answer.offers)
  latest = answers.filter_map(answer => answer.uncounted)
  saved = save(shelf, offers, latest) catch TooLarge(refusal) {
    tell_uncounted(shelf.read().month)
    fail refusal
  }

  tell_overruled(offers, saved.month.ledger)
  tell_uncounted(saved.month)

  had_problems = not lost.is_empty() or answers.any(answer => not answer.problems.is_empty())
  Refreshed { saved, had_problems }
}

fn unlisted_systems(layout: Layout, systems: [System]) -> Set<Text> {
  needed = Set.of(layout.figures.map(figure => Text(figure.system)))
  needed.difference(Set.of(systems.map(system => Text(system.name))))
}

fn tell_overruled(offers: [Offer], ledger: Ledger) {
  for offer in offers {
    figure = ledger.layout.figures[offer.figure]
    if ledger.readings[offer.figure] is some(held) and held.value != offer.reading.value {
      tell(
        figure.system,
        "it has {figure.name} at {offer.reading.value.number()}, but {held.describe()} stands",
      )
    }
  }
}

pub fn tell_uncounted(month: Month) {
  for figure in statement.uncounted_figures(month) {
    io.print_error("sent but not counted: {figure}")
  }
}

fn tell(system: Str, news: Str) { io.print_error("{system}: {news}") }
