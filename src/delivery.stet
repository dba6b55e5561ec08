// What a close or a refresh has gathered for a month, and how the month takes it.
import ./month { Month, Offer, Uncounted }
import ./size_limit { TooLarge }
import ./systems { Answer }

// Offers go by figure, and uncounted names by system, so that a later one replaces an earlier.
pub data Delivery {
  sent: Map<Size, Offer> = Map(),
  uncounted: Map<Text, Uncounted> = Map(),
  estimates: Map<Size, Offer> = Map(),
}

// What was too large to add up. Sent figures are left out one by one, and estimates all together.
pub data Refused { figures: List<Size>, estimates: TooLarge? = none }

pub fn Delivery.of_offers(sent: [Offer], estimates: [Offer]) -> Delivery {
  Delivery { sent: by_figure(sent), estimates: by_figure(estimates) }
}

fn by_figure(offers: [Offer]) -> Map<Size, Offer> {
  var found = Map<Size, Offer>()
  add_offers(edit found, offers)
  found
}

fn add_offers(edit held: Map<Size, Offer>, offers: [Offer]) {
  held.reserve(offers.size)
  for offer in offers { held[offer.figure] = offer }
}

pub fn Delivery.add_answer(edit self, answer: Answer) {
  add_offers(edit @sent, answer.offers)
  if answer.uncounted is some(names) { @uncounted[names.system] = names }
}

pub fn Delivery.post(self, edit month: Month) -> Refused {
  // A figure that was sent is neither missing nor estimated afterwards, unless it's named as
  // refused.
  claim if succeeds {
    every _, offer in @sent {
      result.figures.has(offer.figure)
        or (month.ledger.readings[offer.figure] is some(held) and held.origin is not :estimate(_))
    }
  }

  for _, names in @uncounted { month.note_uncounted(names) }
  record(edit month, @sent.values(), @estimates.values())
}

// What was sent goes first, so that an estimate only fills a gap that's left.
// allow(slow-guard): recording goes through the same offers anyway.
fn record(edit month: Month, sent: [Offer], estimates: [Offer]) -> Refused {
  require sent.all(offer => offer.suits(month.ledger.layout) and offer.reading.origin is :system)
  require estimates.all(offer => offer.suits(month.ledger.layout))

  figures = month.record_what_fits(sent)
  if estimates.is_empty() { return Refused { figures } }  // This spares a pass over the ledger.

  month.record(estimates) catch refusal { return Refused { figures, estimates: refusal } }
  Refused { figures }
}

// This posts to a copy, since comparing figures wouldn't do. A month that has had the delivery may
// hold something else for one of them, such as a person's correction or the bill that replaced an
// estimate. Only the month's own rules say which of the two stands.
pub fn Delivery.would_change(self, month: Month) -> Bool {
  var trial = copy month
  _ = @post(edit trial)
  trial != month
}

// Adds a later delivery, apart from what was refused. A figure is added even if a person's
// correction overruled it, since a backup may undo that correction.
pub fn Delivery.add(edit self, later: Delivery, refused: Refused) {
  left_out = Set.of(refused.figures)
  for figure, offer in later.sent {
    if not left_out.has(figure) { @sent[figure] = offer }
  }

  for system, names in later.uncounted { @uncounted[system] = names }
  if refused.estimates is none {
    for figure, offer in later.estimates { @estimates[figure] = offer }
  }
}
