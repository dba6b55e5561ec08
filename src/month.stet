// One month's ledger, the approvals of its totals, and the names of figures that it doesn't count.
// Figures only change through `record`, `record_what_fits` and `revise`.
import json { Json }
import ./account { Cost, Money }
import ./layout { Figure, Layout, Name }
import ./ledger { Ledger, is_estimate, suit_their_figures }
import ./readings { Origin, Person, Reading, Value }
import ./size_limit {
  TooLarge, are_the_largest_changed, can_be_added_up, had_to_go_on, is_too_large, leave_out_largest,
}

pub data Approval { by: Person, amount: Money }

// There's a place in `approvals` for each center.
pub type Month {
  pub readonly ledger: Ledger,
  pub readonly approvals: List<Approval?>,
  pub readonly uncounted: Map<Text, Set<Text>> = Map(),  // by system
}
  claim @approvals.size == @ledger.accounts.size

  // Nobody's name stands beside an amount that they didn't approve.
  claim every center, approval in @approvals {
    if approval is some(given) { @ledger.accounts[center].total?.amount == given.amount }
  }

pub Month is Json

pub fn Month.new(take layout: Layout) -> Month {
  claim result.ledger.layout == old layout
  claim result.ledger.readings.all(reading => reading is none)
  claim result.approvals.all(approval => approval is none)

  Month { approvals: List.filled(layout.centers.size, none), ledger: Ledger(layout) }
}

// ## Approvals

pub type Unapprovable = not_known | differs(total: Money)

// `seen` is the amount that the approver looked at, which a correction may have changed since.
pub fn Month.approve(edit self, center: Size, take by: Person, seen: Money) {
  require center < @approvals.size
  claim succeeds == ((old @ledger).accounts[center].total?.amount == seen)
  claim @ledger == old @ledger and identical(@uncounted, old @uncounted)
  claim every other, approval in old @approvals {
    @approvals[other]
      == if succeeds and other == center { Approval { by: old by, amount: seen } } else { approval }
  }

  total = @ledger.amount(center) else fail Unapprovable.not_known
  if total != seen { fail Unapprovable.differs(total) }
  @approvals[center] = Approval { by, amount: total }
}

// Approval is withdrawn from exactly those totals that change.
spec fn withdraws_just_what_changed(was: Month, now: Month) -> Bool {
  now.approvals.size == was.approvals.size and every center, approval in was.approvals {
    (before, after) = (was.ledger.accounts[center].total, now.ledger.accounts[center].total)
    now.approvals[center] == if after?.amount == before?.amount { approval } else { none }
  }
}

// Takes new readings, and withdraws approval from the totals that they change.
fn Month.rework(edit self, take readings: List<Reading?>) {
  proved require suit_their_figures(readings, @ledger.layout)

  if not can_be_added_up(readings) { fail TooLarge {} }

  @ledger.rework(readings)
  for center in 0..@approvals.size {
    if @approvals[center]?.amount != @ledger.amount(center) { @approvals[center] = none }
  }
}

// ## Corrections

// A reading that's put forward for a figure.
pub data Offer { figure: Size, reading: Reading }

// Whether the layout has this figure, and the reading is of its kind.
pub fn Offer.suits(self, layout: Layout) -> Bool {
  @figure < layout.figures.size and layout.figures[@figure].kind == @reading.value.kind()
}

// Takes the offers as one correction, so a total in which they cancel out keeps its approval.
pub fn Month.record(edit self, offers: [Offer]) {
  require offers.all(offer => offer.suits(@ledger.layout))
  claim if fails { self == old self }
  claim @ledger.layout == old @ledger.layout and identical(@uncounted, old @uncounted)

  // Each figure becomes the reading that ranks highest, of the one it had and those offered for it.
  claim if succeeds { @ledger.readings == corrected(old @ledger.readings, offers) }

  // A correction is refused only if its expenses and credits together wouldn't fit in 64 bits.
  claim fails == is_too_large(corrected(old @ledger.readings, offers))

  claim withdraws_just_what_changed(old self, self)

  // No figure is forgotten, and none is replaced by an estimate.
  claim every figure, was in old @ledger.readings { is_kept(was, @ledger.readings[figure]) }

  // A figure only changes to what was offered for it, and only a person overrules a person.
  claim every figure, was in old @ledger.readings {
    @ledger.readings[figure] == was or any offer in offers {
      offer.figure == figure
        and @ledger.readings[figure] == offer.reading
        and (is_by_hand(offer.reading) or not is_by_hand(was))
    }
  }

  @rework(@readings_after(offers))
}

// Takes what systems have sent as one correction, like `record`. If it's too large to add up, this
// leaves out the largest changed expenses until the rest fit, and returns those figures.
pub fn Month.record_what_fits(edit self, offers: [Offer]) -> List<Size> {
  require offers.all(offer => offer.suits(@ledger.layout))
  claim if fails { self == old self }
  claim @ledger.layout == old @ledger.layout and identical(@uncounted, old @uncounted)

  spec held = old @ledger.readings
  spec wanted = corrected(held, offers)

  // Nothing that's sent can get the correction refused, and nothing is left out if it all fits.
  claim if fails { is_too_large(held) }
  claim if succeeds and not is_too_large(wanted) { result.is_empty() }

  // A figure that's left out keeps what it had, and every other is as `record` would leave it.
  claim if succeeds {
    every figure, was in held {
      @ledger.readings[figure] == if result.has(figure) { was } else { wanted[figure] }
    }
  }

  // Only changed expenses are left out, and none that's taken is larger, or as large and later.
  claim if succeeds { are_the_largest_changed(result, held, wanted) }

  // It stops as soon as the rest fit.
  claim if succeeds { had_to_go_on(result, @ledger.readings, wanted) }

  claim withdraws_just_what_changed(old self, self)

  var readings = @readings_after(offers)
  left_out = leave_out_largest(edit readings, @ledger.readings)
  @rework(readings)
  left_out
}

// The plan's estimate only fills a gap. A system can't undo a person's correction, since it may
// well go on sending the figure that was wrong.
table may_replace(offered: Origin, held: Origin) -> Bool {
  :estimate(_) | _        => false
  :system      | :hand(_) => false
  _            | _        => true
}

fn Month.readings_after(self, offers: [Offer]) -> List<Reading?> {
  proved require offers.all(offer => offer.suits(@ledger.layout))

  var readings = @ledger.readings
  for at, offer in offers {
    invariant every figure, was in @ledger.readings {
      readings[figure] == prevailing(was, offers[..at], figure)
    }

    if readings[offer.figure] is some(held) and not may_replace(offer.reading.origin, held.origin) {
      continue
    }

    readings[offer.figure] = offer.reading
  }

  // Taking the offers one by one leaves each figure with the reading that ranks highest.
  prove readings == corrected(@ledger.readings, offers)
  readings
}

spec fn corrected(readings: [Reading?], offers: [Offer]) -> [Reading?] {
  range_list(0, readings.size).map(figure => prevailing(readings[figure], offers, figure))
}

// A person outranks a system, and among equals the latest wins. An estimate is the last resort.
spec fn prevailing(held: Reading?, offers: [Offer], figure: Int) -> Reading? {
  by_hand = offers.last_where(offer => offer.figure == figure and offer.reading.origin is :hand(_))
  sent = offers.last_where(offer => offer.figure == figure and offer.reading.origin is :system)
  estimate =
    offers.first_where(offer => offer.figure == figure and offer.reading.origin is :estimate(_))

  if by_hand is some(offer) { return offer.reading }
  if is_by_hand(held) { return held }
  sent?.reading else held else estimate?.reading
}

spec fn is_by_hand(reading: Reading?) -> Bool {
  reading is some(known) and known.origin is :hand(_)
}

spec fn is_kept(was: Reading?, now: Reading?) -> Bool {
  was is none or now == was or (now is some(reading) and reading.origin is not :estimate(_))
}

// ## Revising estimates

pub type Unrevisable = not_known(figure: Name) | real(figure: Name, held: Reading)

// Puts new estimates in place of ones that are in use, as one correction.
pub fn Month.revise(edit self, offers: [Offer]) {
  require offers.all(offer => offer.suits(@ledger.layout) and offer.reading.origin is :estimate(_))
  claim if fails { self == old self }
  claim @ledger.layout == old @ledger.layout and identical(@uncounted, old @uncounted)

  // Each named figure takes its new estimate, and no other changes.
  claim if succeeds { @ledger.readings == revised(old @ledger.readings, offers) }

  // A revision is refused only if a figure has no estimate in use, or the expenses wouldn't fit.
  claim fails
    == (any offer in offers { not is_estimate((old @ledger).readings[offer.figure]) }
      or is_too_large(revised(old @ledger.readings, offers)))

  claim withdraws_just_what_changed(old self, self)

  // A guess never replaces a real figure or fills a gap. Nor does it pass for real, so by
  // `marks_follow_estimates` every total that rests on it is marked.
  claim every figure, was in old @ledger.readings {
    if is_estimate(was) {
      is_estimate(@ledger.readings[figure])
    } else {
      @ledger.readings[figure] == was
    }
  }

  var readings = @ledger.readings
  for at, offer in offers {
    invariant every figure, was in @ledger.readings {
      readings[figure] == latest_reading(was, offers[..at], figure)
    }

    name = @ledger.layout.figures[offer.figure].name
    held = @ledger.readings[offer.figure] else fail Unrevisable.not_known(name)
    if held.origin is not :estimate(_) { fail Unrevisable.real(name, held) }
    readings[offer.figure] = offer.reading
  }

  @rework(readings)
}

spec fn revised(readings: [Reading?], offers: [Offer]) -> [Reading?] {
  range_list(0, readings.size).map(figure => latest_reading(readings[figure], offers, figure))
}

spec fn latest_reading(held: Reading?, offers: [Offer], figure: Int) -> Reading? {
  offers.last_where(offer => offer.figure == figure)?.reading else held
}

// ## Uncounted names

// The names in one reply that the month doesn't take from that system.
pub data Uncounted { system: Name, names: Set<Text> }

pub fn Month.note_uncounted(edit self, latest: Uncounted) {
  // Only this system's names change. No total or approval does.
  claim identical(@ledger, old @ledger) and @approvals == old @approvals
  claim every system: Text {
    every name: Text {
      @lists(system, name)
        == if system == latest.system {
          latest.names.has(name)
        } else {
          (old self).lists(system, name)
        }
    }
  }

  if latest.names.is_empty() {
    _ = @uncounted.swap_remove(latest.system)
  } else {
    @uncounted[latest.system] = latest.names
  }
}

spec fn Month.lists(self, system: Text, name: Text) -> Bool {
  @uncounted.get(system) is some(names) and names.has(name)
}

// ## What a statement lists

pub data Line { name: Name, total: Cost?, is_approved: Bool }

pub fn Month.product_lines(self) -> List<Line> {
  // Every product line is here, with its own total and approval, and no department is.
  claim every at, center in @ledger.layout.centers {
    if center.shares.is_empty() {
      any line in result { @is_shown_by(at, line) }
    }
  }

  claim every line in result {
    any at, center in @ledger.layout.centers { center.shares.is_empty() and @is_shown_by(at, line) }
  }

  var lines = List<Line>()
  for at, center in @ledger.layout.centers {
    if not center.is_product_line() { continue }
    total = @ledger.accounts[at].total
    lines.push(Line { name: center.name, total, is_approved: @approvals[at] is not none })
  }

  lines
}

spec fn Month.is_shown_by(self, center: Int, line: Line) -> Bool {
  0 <= center < @approvals.size
    and line.name == @ledger.layout.centers[center].name
    and line.total == @ledger.accounts[center].total
    and line.is_approved == (@approvals[center] is not none)
}

pub data Estimated { figure: Figure, value: Value, approved_by: Person }

// The estimates that no real figure has replaced yet.
pub fn Month.estimates(self) -> List<Estimated> {
  var found = List<Estimated>()
  for at, figure in @ledger.layout.figures {
    if @ledger.readings[at] is some(reading) and reading.origin is :estimate(approved_by) {
      found.push(Estimated { figure, value: reading.value, approved_by })
    }
  }

  found
}
