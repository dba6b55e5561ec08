// Asks the firm's other systems for their figures.
import json { Json }
import time { YearMonth }
import web
import ./layout { Layout, Name }
import ./month { Offer, Uncounted }
import ./readings { Reading, expected_number, parse_value }

pub data System { name: Name, api: web.Client, cutoff: Duration, ignored: Set<Text> = Set() }

// The figures that a system had ready, and whatever was wrong with its reply. `uncounted` is none
// unless there was a readable reply for the month.
pub data Answer {
  offers: List<Offer> = [],
  uncounted: Uncounted? = none,
  problems: List<Text> = [],
}

// Each number is read by itself, so that a bad one doesn't spoil the rest.
data Reply is Json { month: YearMonth, figures: Map<Text, json.RawJson> }

// What came of one request, before it's read.
pub type Fetched = body(List<u8>) | problem(Text)

pub fn System.ask(self, period: YearMonth, layout: Layout) -> Answer {
  @read(@fetch(period), period, layout)
}

pub fn System.fetch(self, period: YearMonth) -> Fetched {
  response = @api.get("/{period}.json") catch e {
    if e.cause is :missing { return :problem("it has no figures for {period} (404)") }
    return :problem(e.operator_message())
  }

  :body(response.body)
}

pub fn System.read(self, fetched: Fetched, period: YearMonth, layout: Layout) -> Answer {
  // A system speaks only for its own figures, and can't pass for a person or an estimate.
  claim every offer in result.offers {
    offer.suits(layout)
      and layout.figures[offer.figure].system == @name
      and offer.reading.origin is :system
  }

  match fetched {
    :body(body) => read_reply(body, self, period, layout)
    :problem(problem) => failed(problem)
  }
}

fn failed(take problem: Text) -> Answer { Answer { problems: [problem] } }

fn read_reply(body: [u8], system: System, period: YearMonth, layout: Layout) -> Answer {
  reply = json.decode_strict<Reply>(body, ignores_unknown_names: true) catch e {
    return failed("its reply can't be read: {e.text()}")
  }

  if reply.month != period { return failed("it sent the figures for {reply.month}") }

  var answer = Answer { uncounted: reply.uncounted(system, layout) }
  for at, figure in layout.figures {
    if figure.system != system.name { continue }
    sent = reply.figures.get(figure.name) else continue
    if parse_value(figure.kind, sent.text()) is some(value) {
      answer.offers.push(Offer { figure: at, reading: Reading { value, origin: :system } })
    } else if sent.text() != "null" {
      answer.problems.push("{figure.name} has to be {expected_number(figure.kind)}")
    }
  }

  answer
}

fn Reply.uncounted(self, system: System, layout: Layout) -> Uncounted {
  // Whatever has a value is uncounted, unless it's ignored or the month takes it from this system.
  claim result.system == system.name
  claim every name: Text {
    result.names.has(name)
      == (@figures.get(name) is some(sent)
        and sent.text() != "null"
        and not system.ignored.has(name)
        and not layout.figures.any(figure => figure.system == system.name and figure.name == name))
  }

  var names = Set<Text>()
  for name, sent in @figures {
    if sent.text() != "null" and not system.ignored.has(name) { names.add(name) }
  }

  for figure in layout.figures {
    if figure.system == system.name { names.swap_remove(figure.name) }
  }

  Uncounted { system: system.name, names }
}
