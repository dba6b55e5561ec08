// What a close has heard from the systems, which tells it what's news and who is worth waiting for.
import time { YearMonth }
import ./asking { Event }
import ./config { Config }
import ./delivery { Delivery }
import ./layout { Layout }
import ./ledger { Ledger }
import ./month { Offer }
import ./progress { Occasion }
import ./systems { Answer, System }

// Both fields go by the system's name.
pub type Heard { latest: Map<Text, Answer> = Map(), before_cutoff: Set<Text> }

pub data News { occasion: Occasion, delivery: Delivery }

pub fn Heard.new(systems: [System]) -> Heard {
  Heard { before_cutoff: Set.of(systems.map(system => Text(system.name))) }
}

// A system is waited for until its cutoff, if it owes a figure. So is one that hasn't been heard in
// this run, even if the month has all it needs, since it may replace what an earlier run saved.
pub fn Heard.is_worth_waiting(self, ledger: Ledger) -> Bool {
  for at, figure in ledger.layout.figures {
    if not @before_cutoff.has(figure.system) { continue }
    held = ledger.readings[at] else return true
    if not @latest.has(figure.system) and held.origin is not :hand(_) { return true }
  }

  false
}

// Returns none for an answer that only repeats its system's last.
pub fn Heard.note(
  edit self,
  event: Event,
  config: Config,
  period: YearMonth,
  layout: Layout,
) -> News? {
  match event {
    :replied(at, fetched) => {
      system = config.systems[at]
      @note_answer(system, system.read(fetched, period, layout))
    }
    :cutoff(at) => {
      system = config.systems[at]
      @note_cutoff(system, config.plan.estimates(system.name, layout))
    }
  }
}

fn Heard.note_answer(edit self, system: System, take answer: Answer) -> News? {
  if @latest.get(system.name) == answer { return none }

  progress.tell_problems(system.name, answer)
  var delivery = Delivery {}
  delivery.add_answer(answer)
  @latest[system.name] = answer
  News { occasion: :reply(system.name), delivery }
}

fn Heard.note_cutoff(edit self, system: System, take estimates: List<Offer>) -> News {
  @before_cutoff.swap_remove(system.name)

  // A figure that was left out gets another try, since there may be room for it by now.
  sent = @latest.get(system.name)?.offers else []
  News { occasion: :cutoff(system.name), delivery: Delivery { sent, estimates } }
}
