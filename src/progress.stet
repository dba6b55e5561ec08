// What a close or a refresh says on standard error as it works.
import io
import ./books { Step }
import ./delivery { Refused }
import ./layout { Layout, Name }
import ./ledger { Ledger }
import ./month { Month, Offer }
import ./statement
import ./systems { Answer }

// Why a close posts a delivery. `taking_again` puts back whatever a backup may have undone.
pub type Occasion = reply(system: Name) | cutoff(system: Name) | taking_again

fn Occasion.label(self) -> Str {
  match self {
    :reply(system) | :cutoff(system) => system
    :taking_again => "taken again"
  }
}

pub fn tell(label: Str, message: Str) { io.print_error("{label}: {message}") }

pub fn tell_problems(system: Str, answer: Answer) {
  for problem in answer.problems { tell(system, problem) }
}

pub fn tell_correction(occasion: Occasion, step: Step<Refused>, layout: Layout) {
  refused = step.outcome

  // A cutoff only tries its system's last reply again, whose trouble was told when it came.
  if occasion is not :cutoff(_) { tell_left_out(refused.figures, layout) }
  if refused.estimates is some(refusal) { tell(occasion.label(), "{refusal.text()}") }
  for change in step.changes { tell(occasion.label(), change.line()) }
}

pub fn tell_overruled(offers: [Offer], ledger: Ledger) {
  for offer in offers {
    figure = ledger.layout.figures[offer.figure]
    held = ledger.readings[offer.figure] else continue
    if held.origin is :hand(_) and held.value != offer.reading.value {
      tell(
        figure.system,
        "it has {figure.name} at {offer.reading.value.number()}, but {held.describe()} stands",
      )
    }
  }
}

pub fn tell_left_out(figures: [Size], layout: Layout) {
  for at in figures {
    figure = layout.figures[at]
    tell(figure.system, "{figure.name} is too large to add up with the other expenses")
  }
}

pub fn tell_uncounted(month: Month) {
  for figure in statement.uncounted_figures(month) {
    io.print_error("sent but not counted: {figure}")
  }
}
