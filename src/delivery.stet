// What a close or a refresh has gathered for a month, and how the month takes it.
import ./month { Month, Offer, Uncounted }
import ./size_limit { TooLarge }
import ./systems { Answer }

pub data Delivery {
  sent: List<Offer> = [],
  uncounted: List<Uncounted> = [],
  estimates: List<Offer> = [],
}

// What was too large to add up. Sent figures are left out one by one, and estimates all together.
pub data Refused { figures: List<Size>, estimates: TooLarge? = none }

pub fn Delivery.add_answer(edit self, answer: Answer) {
  @sent.extend(answer.offers)
  if answer.uncounted is some(names) { @uncounted.push(names) }
}

pub fn Delivery.post(self, edit month: Month) -> Refused {
  require @sent.all(offer => offer.suits(month.ledger.layout) and offer.reading.origin is :system)
  require @estimates.all(offer => offer.suits(month.ledger.layout))

  // A figure that was sent is neither missing nor estimated afterwards, unless it's named as
  // refused.
  claim if succeeds {
    every offer in @sent {
      result.figures.has(offer.figure)
        or (month.ledger.readings[offer.figure] is some(held) and held.origin is not :estimate(_))
    }
  }

  for names in @uncounted { month.note_uncounted(names) }
  figures = month.record_what_fits(@sent)
  month.record(@estimates) catch refusal { return Refused { figures, estimates: refusal } }
  Refused { figures }
}

// This posts to a copy, since comparing figures wouldn't do. A month that has had the delivery may
// hold something else for one of them, such as a person's correction or the bill that replaced an
// estimate. Only the month's own rules say which of the two stands.
pub fn Delivery.would_change(self, month: Month) -> Bool {
  var trial = copy month
  _ = @post(edit trial)
  trial != month
}

// Adds a later delivery, apart from what was refused. A figure is added even if a person's
// correction overruled it, since a backup may undo that correction.
pub fn Delivery.add(edit self, later: Delivery, refused: Refused) {
  left_out = Set.of(refused.figures)
  supersede(edit @sent, later.sent.filter(offer => not left_out.has(offer.figure)))
  if refused.estimates is none { supersede(edit @estimates, later.estimates) }

  for names in later.uncounted {
    if @uncounted.find_where(earlier => earlier.system == names.system) is some(at) {
      @uncounted[at] = names
    } else {
      @uncounted.push(names)
    }
  }
}

// Keeps only the latest offer for each figure.
fn supersede(edit offers: List<Offer>, take later: List<Offer>) {
  figures = Set.of(later.map(offer => offer.figure))
  offers.retain(offer => not figures.has(offer.figure))
  offers.append(later)
}
