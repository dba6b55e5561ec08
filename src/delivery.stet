// What a close or a refresh has gathered for a month, and how the month takes it.
import ./month { Month, Offer, TooLarge, Uncounted }

pub data Delivery {
  sent: List<Offer> = [],
  uncounted: List<Uncounted> = [],
  estimates: List<Offer> = [],
}

// What was too large to add up. Sent figures are left out one by one, and estimates all together.
pub data Refused { figures: List<Size>, estimates: TooLarge? = none }

pub fn Delivery.post(self, edit month: Month) -> Refused {
  require @sent.all(offer => offer.suits(month.ledger.layout) and offer.reading.origin is :system)
  require @estimates.all(offer => offer.suits(month.ledger.layout))

  // A figure that was sent is neither missing nor estimated afterwards, unless it's named as
  // refused.
  claim if succeeds {
    every offer in @sent {
      result.figures.has(offer.figure)
        or (month.ledger.readings[offer.figure] is some(held) and held.origin is not :estimate(_))
    }
  }

  for names in @uncounted { month.note_uncounted(names) }
  figures = month.record_what_fits(@sent)
  month.record(@estimates) catch refusal { return Refused { figures, estimates: refusal } }
  Refused { figures }
}

// All that a close has put in its book so far, which someone may undo by putting back a backup.
// That includes what a person's figure overruled, since the backup may undo that figure too.
pub data Posted {
  sent: Map<Size, Offer> = Map(),
  uncounted: Map<Text, Uncounted> = Map(),
  estimates: Map<Size, Offer> = Map(),
}

pub fn Posted.add(edit self, delivery: Delivery, refused: Refused) {
  left_out = Set.of(refused.figures)
  for offer in delivery.sent {
    if not left_out.has(offer.figure) { @sent[offer.figure] = offer }
  }

  for names in delivery.uncounted { @uncounted[names.system] = names }
  if refused.estimates is none {
    for offer in delivery.estimates { @estimates[offer.figure] = offer }
  }
}

// This changes nothing in a month that hasn't lost any of it.
pub fn Posted.again(self) -> Delivery {
  Delivery { sent: @sent.values(), uncounted: @uncounted.values(), estimates: @estimates.values() }
}

pub fn Posted.is_all_in(self, month: Month) -> Bool {
  var mended = copy month
  _ = @again().post(edit mended)
  mended == month
}
