// Gathers a month's figures from all of the systems at once.
import io
import tasks
import ./asking { Arrivals, Inbox, next_events }
import ./books { Saved, Shelf }
import ./config { Config }
import ./delivery { Delivery }
import ./layout { Layout }
import ./ledger { Ledger }
import ./month { Month }
import ./plan { Plan }
import ./statement
import ./systems { Answer, System }

// ## Closing

// Returns once there's nothing left to wait for. Answers are saved as soon as they can be, so a run
// that's stopped can simply be started again.
pub fn close(take shelf: Shelf, config: Config) -> Month {
  shelf.begin(config.layout)
  _turn = shelf.lock_for_gathering()

  book = shelf.read()
  month = book.month
  layout = month.ledger.layout
  if layout != config.layout {
    io.print_error("{shelf.period} keeps the figures and spreads that the plan had when it began")
  }

  if month.ledger.is_closed() or book.issue is not none { return month }

  with Arrivals = Inbox() {
    asking.during(shelf.period, config, () => post_arrivals(shelf, config, month))
  }
}

fn post_arrivals(shelf: Shelf, config: Config, take month: Month) -> Month {
  // A system's estimates are only drawn on when its own cutoff has been announced.
  claim before Plan.estimates(_, late, _) {
    last next_events returned some(events)
      and any at, system in config.systems { system.name == late and events.has(:cutoff(at)) }
  }

  layout = copy month.ledger.layout
  var before_cutoff = Set.of(config.systems.map(system => Text(system.name)))
  var heard = Map<Text, Answer>(), gathered = Delivery {}
  loop {
    // What has come already is still posted.
    if not is_worth_waiting(month.ledger, before_cutoff, heard) { asking.stop() }
    events = next_events(config.poll)

    var news = List<News>()
    for event in events else [] {
      match event {
        :replied(at, fetched) => {
          system = config.systems[at]
          answer = system.read(fetched, shelf.period, layout)
          if heard.get(system.name) == answer { continue }

          for problem in answer.problems { tell(system.name, problem) }
          news.push(News { source: system.name, delivery: Delivery.of_answers([answer]) })
          heard[system.name] = answer
        }
        :cutoff(at) => {
          name = config.systems[at].name
          before_cutoff.swap_remove(name)

          // A figure that was left out gets another try, since there may be room for it by now.
          sent = heard.get(name)?.offers else []
          delivery = Delivery.of_offers(sent, config.plan.estimates(name, layout))
          news.push(News { source: name, delivery, is_retry: true })
        }
      }
    }

    // Even if all is quiet, someone may have entered a figure by hand, or put back a backup.
    if news.is_empty() {
      month = shelf.read().month
      if not gathered.would_change(month) {
        if events is none { return month } else { continue }
      }
    }

    month = post(shelf, edit gathered, news)
  }
}

// A system is waited for until its cutoff, if it owes a figure. So is one that hasn't been heard in
// this run, even if the month has all it needs, since it may replace what an earlier run saved.
fn is_worth_waiting(ledger: Ledger, before_cutoff: Set<Text>, heard: Map<Text, Answer>) -> Bool {
  for at, figure in ledger.layout.figures {
    if not before_cutoff.has(figure.system) { continue }
    held = ledger.readings[at] else return true
    if not heard.has(figure.system) and held.origin is not :hand(_) { return true }
  }

  false
}

// A retry's figures have been named already if they're too large.
data News { source: Text, delivery: Delivery, is_retry: Bool = false }

// Each piece of news is a correction of its own. They're saved together, or a close that had fallen
// behind would rewrite its whole book for each.
fn post(shelf: Shelf, edit gathered: Delivery, take news: List<News>) -> Month {
  // Whatever the book has lost goes back first and in the same save, so nothing can take its place.
  news.insert(0, News { source: "taken again", delivery: gathered })
  (saved, done) =
    shelf.change_in_steps(news.size, (edit month, step) => news[step].delivery.post(edit month))

  for step, each in news {
    refused = done[step].outcome
    gathered.add(each.delivery, refused)
    if not each.is_retry { tell_left_out(refused.figures, saved.ledger.layout) }
    if refused.estimates is some(refusal) { tell(each.source, "{refusal.text()}") }
    for change in done[step].changes { tell(each.source, change.line()) }
  }

  saved
}

// ## Late corrections

pub data Refreshed { saved: Saved, had_problems: Bool }

// Asks each system once. Their answers make one correction, so that a cost which has only moved
// from one system to another doesn't disturb its total's approval.
pub fn refresh(take shelf: Shelf, systems: [System]) -> Refreshed {
  _turn = shelf.lock_for_gathering()
  layout = shelf.read().month.ledger.layout

  lost = unlisted_systems(layout, systems)
  for system in lost {
    tell(system, "it can't be asked, since the plan no longer lists it")
  }

  answers = tasks.map(systems, system => system.ask(shelf.period, layout))
  for at, answer in answers {
    for problem in answer.problems { tell(systems[at].name, problem) }
  }

  delivery = Delivery.of_answers(answers)
  (month, done) = shelf.change_in_steps(1, (edit month, _) => delivery.post(edit month))
  left_out = done[0].outcome.figures
  tell_left_out(left_out, layout)
  tell_overruled(delivery, month.ledger)
  tell_uncounted(month)

  had_problems = not lost.is_empty()
    or not left_out.is_empty()
    or answers.any(answer => not answer.problems.is_empty())
  Refreshed { saved: Saved { month, changes: done[0].changes }, had_problems }
}

fn unlisted_systems(layout: Layout, systems: [System]) -> Set<Text> {
  needed = Set.of(layout.figures.map(figure => Text(figure.system)))
  needed.difference(Set.of(systems.map(system => Text(system.name))))
}

fn tell_overruled(delivery: Delivery, ledger: Ledger) {
  for _, offer in delivery.sent {
    figure = ledger.layout.figures[offer.figure]
    held = ledger.readings[offer.figure] else continue
    if held.origin is :hand(_) and held.value != offer.reading.value {
      tell(
        figure.system,
        "it has {figure.name} at {offer.reading.value.number()}, but {held.describe()} stands",
      )
    }
  }
}

fn tell_left_out(figures: [Size], layout: Layout) {
  for at in figures {
    figure = layout.figures[at]
    tell(figure.system, "{figure.name} is too large to add up with the other expenses")
  }
}

pub fn tell_uncounted(month: Month) {
  for figure in statement.uncounted_figures(month) {
    io.print_error("sent but not counted: {figure}")
  }
}

fn tell(system: Str, news: Str) { io.print_error("{system}: {news}") }
