// What a close or a refresh has gathered for a month, and how the month takes it.
import ./month { Month, Offer, TooLarge, Uncounted }

pub data Delivery {
  sent: List<Offer> = [],
  uncounted: List<Uncounted> = [],
  estimates: List<Offer> = [],
}

// What was too large to add up. Sent figures are left out one by one, and estimates all together.
pub data Refused { figures: List<Size>, estimates: TooLarge? = none }

pub fn Delivery.post(self, edit month: Month) -> Refused {
  for names in @uncounted { month.note_uncounted(names) }
  figures = month.record_what_fits(@sent)
  month.record(@estimates) catch refusal { return Refused { figures, estimates: refusal } }
  Refused { figures }
}
