// Gathers a month's figures from all of the systems at once.
import io
import tasks
import ./asking { Arrivals, Inbox, next_events }
import ./books { Saved, Shelf }
import ./config { Config }
import ./delivery { Delivery, Refused }
import ./hearing { Heard, News }
import ./layout { Layout }
import ./month { Month }
import ./plan { Plan }
import ./progress
import ./systems { System }

// ## Closing

// Returns once there's nothing left to wait for. Answers are saved as soon as they can be, so a run
// that's stopped can simply be started again.
pub fn close(take shelf: Shelf, config: Config) -> Month {
  shelf.begin(config.layout)
  _turn = shelf.lock_for_gathering()

  book = shelf.read()
  month = book.month
  layout = month.ledger.layout
  if layout != config.layout {
    io.print_error("{shelf.period} keeps the figures and spreads that the plan had when it began")
  }

  if month.ledger.is_closed() or book.issue is not none { return month }

  with Arrivals = Inbox() {
    asking.during(shelf.period, config, () => post_arrivals(shelf, config, month))
  }
}

fn post_arrivals(shelf: Shelf, config: Config, take month: Month) -> Month {
  // A system's estimates are only drawn on when its own cutoff has been announced.
  claim before Plan.estimates(_, late, _) {
    last next_events returned some(events)
      and any at, system in config.systems { system.name == late and events.has(:cutoff(at)) }
  }

  var heard = Heard(config.systems), gathered = Delivery {}
  loop {
    // What has come already is still posted.
    if not heard.is_worth_waiting(month.ledger) { asking.stop() }
    events = next_events(config.poll) else return read_mended(shelf, edit gathered)

    news = events.filter_map(event => heard.note(event, config, shelf.period, month.ledger.layout))
    month = if news.is_empty() {
      read_mended(shelf, edit gathered)
    } else {
      post(shelf, edit gathered, news)
    }
  }
}

// Even if the systems are quiet, someone may have entered a figure by hand, or put back a backup.
// This returns the saved month once it has all that the close has gathered.
fn read_mended(shelf: Shelf, edit gathered: Delivery) -> Month {
  loop {
    month = shelf.read().month
    if not gathered.would_change(month) { return month }
    _ = post(shelf, edit gathered, [])
  }
}

// Each piece of news is a correction of its own. They're saved together, or a close that had fallen
// behind would rewrite its whole book for each.
fn post(shelf: Shelf, edit gathered: Delivery, news: [News]) -> Month {
  // Whatever the book has lost goes back first and in the same save, so nothing can take its place.
  saved = shelf.change_in_steps(1 + news.size, (edit month, at) => {
    if at == 0 { gathered.post(edit month) } else { news[at - 1].delivery.post(edit month) }
  })

  layout = saved.month.ledger.layout
  progress.tell_correction(:taking_again, saved.steps[0], layout)
  for at, step in saved.steps[1..] {
    gathered.add(news[at].delivery, step.outcome)
    progress.tell_correction(news[at].occasion, step, layout)
  }

  saved.month
}

// ## Late corrections

pub data Refreshed { saved: Saved<Refused>, had_problems: Bool }

// Asks each system once. Their answers make one correction, so that a cost which has only moved
// from one system to another doesn't disturb its total's approval.
pub fn refresh(take shelf: Shelf, systems: [System]) -> Refreshed {
  _turn = shelf.lock_for_gathering()
  layout = shelf.read().month.ledger.layout

  lost = unlisted_systems(layout, systems)
  for system in lost {
    progress.tell(system, "it can't be asked, since the plan no longer lists it")
  }

  answers = tasks.map(systems, system => system.ask(shelf.period, layout))
  var delivery = Delivery {}
  for at, answer in answers {
    progress.tell_problems(systems[at].name, answer)
    delivery.add_answer(answer)
  }

  saved = shelf.change((edit month) => delivery.post(edit month))
  left_out = saved.steps.flat_map(step => step.outcome.figures)
  progress.tell_left_out(left_out, layout)
  progress.tell_overruled(delivery.sent, saved.month.ledger)
  progress.tell_uncounted(saved.month)

  had_problems = not lost.is_empty()
    or not left_out.is_empty()
    or answers.any(answer => not answer.problems.is_empty())
  Refreshed { saved, had_problems }
}

fn unlisted_systems(layout: Layout, systems: [System]) -> Set<Text> {
  needed = Set.of(layout.figures.map(figure => Text(figure.system)))
  needed.difference(Set.of(systems.map(system => Text(system.name))))
}
