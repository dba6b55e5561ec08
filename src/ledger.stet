// Keeps every center's account in step with the figures that are known so far.
part proofs/ledger

import json { Json }
import ./account { Account, Cost, Money }
import ./layout { Center, Layout, Source, is_cost, times_charged }
import ./readings { Reading, as_cost, as_usage }

// There's a reading for each of the layout's figures, and an account for each of its centers.
pub type Ledger {
  pub readonly layout: Layout,
  pub readonly readings: List<Reading?>,
  pub readonly accounts: List<Account>,
}
  claim @readings.size == @layout.figures.size and @accounts.size == @layout.centers.size
  claim suit_their_figures(@readings, @layout)

  // No account is ever out of date. `totals_follow_figures` and `spreads_follow_usage` say what
  // that means without the code's helpers.
  claim every at in 0..@accounts.size {
    is_current(@accounts[at], @layout.centers[at], @readings, @accounts)
  }

pub Ledger is Json

// An expense has an amount of money, and a usage figure has a quantity.
pub spec fn suit_their_figures(readings: [Reading?], layout: Layout) -> Bool {
  every at, reading in readings {
    if reading is some(known) { layout.figures.get(at)?.kind == known.value.kind() }
  }
}

fn is_current(account: Account, center: Center, readings: [Reading?], accounts: [Account]) -> Bool {
  account.costs.size == center.sources.size
    and account.usage.size == center.shares.size
    and every at, source in center.sources {
      account.costs[at] == cost_from(source, readings, accounts)
    }
    and every at, share in center.shares { account.usage[at] == as_usage(readings[share.by]) }
}

fn cost_from(source: Source, readings: [Reading?], accounts: [Account]) -> Cost? {
  match source {
    :expense(figure) => as_cost(readings[figure])
    :share(center, position) => (try accounts[center].shares)[position]
  }
}

fn work_out(center: Center, readings: [Reading?], accounts: [Account]) -> Account {
  claim is_current(result, center, readings, accounts)

  Account(
    center.sources.map(source => cost_from(source, readings, accounts)),
    center.shares.map(share => as_usage(readings[share.by])),
  )
}

pub fn Ledger.new(take layout: Layout) -> Ledger {
  claim result.layout == old layout and result.readings.all(reading => reading is none)

  readings: List<Reading?> = List.filled(layout.figures.size, none)
  var accounts = List<Account>()
  for at, center in layout.centers {
    invariant accounts.size == at
    invariant every done in 0..at {
      is_current(accounts[done], layout.centers[done], readings, accounts)
    }

    accounts.push(work_out(center, readings, accounts))
  }

  Ledger { layout, readings, accounts }
}

// Takes new readings, and reworks the accounts that they reach. A change travels no further than
// the shares that it moves, and a center that waits for a figure holds up only those that it feeds.
pub fn Ledger.rework(edit self, take readings: List<Reading?>) {
  require readings.size == @readings.size
  proved require suit_their_figures(readings, @layout)
  claim @readings == old readings and @layout == old @layout

  // An account is left as it was unless one of its own costs or usage figures has changed.
  claim every at, was in old @accounts {
    if @accounts[at].costs == was.costs and @accounts[at].usage == was.usage {
      @accounts[at] == was
    }
  }

  @readings = readings
  for at, center in @layout.centers {
    invariant @accounts.size == @layout.centers.size
    invariant every done in 0..at {
      is_current(@accounts[done], @layout.centers[done], @readings, @accounts)
    }

    if not is_current(@accounts[at], center, @readings, @accounts) {
      @accounts[at] = work_out(center, @readings, @accounts)
    }
  }
}

pub fn Ledger.amount(self, center: Size) -> Money? { @accounts[center].total?.amount }

pub fn Ledger.is_closed(self) -> Bool {
  // Only a missing figure, or a cost that nobody used, keeps a month open. Either always does.
  claim result
    == (every reading in @readings { reading is not none }
      and every center in 0..@accounts.size { not @has_unused_cost(center) })

  // A closed month has every total, and its product lines cost what the firm spent.
  claim if result { @has_every_total() and @cents_charged() == @cents_spent() }

  proof closes_unless_a_cost_is_unused(self)
  proof if @has_every_total() { product_lines_cost_what_was_spent(self) }
  not @readings.has(none) and @accounts.all(account => account.total is not none)
}

spec fn Ledger.has_every_total(self) -> Bool {
  every account in @accounts { account.total is not none }
}

// Whether a department has a cost to spread, and all of its usage figures are zero.
spec fn Ledger.has_unused_cost(self, center: Int) -> Bool {
  @share_count(center) > 0
    and @total_cents(center) != 0
    and every share in @layout.centers[center].shares {
      @readings[share.by] is not none and units(@readings, share.by) == 0
    }
}

pub fn Ledger.missing_figures(self) -> List<Size> {
  claim every figure in result { figure < @readings.size }
  claim every figure, reading in @readings { result.has(figure) == (reading is none) }

  var missing = List<Size>()
  for figure, reading in @readings {
    if reading is none { missing.push(figure) }
  }

  missing
}

pub fn Ledger.is_stranded(self, center: Size) -> Bool {
  claim result == @has_unused_cost(center)

  @accounts[center].is_stranded()
}

// ## Amounts
// These read the figures for themselves, so that a slip in `cost_from`, `as_cost` or `as_usage`
// can't change them too.

// A figure in cents, or in millionths if it's usage. It's 0 until it's known.
spec fn units(readings: [Reading?], figure: Int) -> Int {
  if not 0 <= figure < readings.size { return 0 }

  reading = readings[figure] else return 0
  match reading.value {
    :money(amount) => amount.units
    :quantity(quantity) => quantity.units
  }
}

spec fn Ledger.has_arrived(self, source: Source) -> Bool {
  match source {
    :expense(figure) => figure < @readings.size and @readings[figure] is not none
    :share(center, _) => center < @accounts.size and @accounts[center].shares is not none
  }
}

spec fn Ledger.share_cents(self, center: Int, position: Int) -> Int {
  if 0 <= center < @accounts.size
      and @accounts[center].shares is some(shares)
      and 0 <= position < shares.size {
    shares[position].amount.units
  } else {
    0
  }
}

spec fn Ledger.cents_from(self, source: Source) -> Int {
  match source {
    :expense(figure) => units(@readings, figure)
    :share(center, position) => @share_cents(center, position)
  }
}

pub proof fn totals_follow_figures(ledger: Ledger, center: Size) {
  require center < ledger.accounts.size

  spec sources = ledger.layout.centers[center].sources
  spec account = ledger.accounts[center]

  // Each posting is there as soon as its expense or its share is, and has that amount.
  claim account.costs.size == sources.size and every at, source in sources {
    (account.costs[at] is not none) == ledger.has_arrived(source)
      and (account.costs[at]?.amount.units else 0) == ledger.cents_from(source)
  }

  // There's a total as soon as they have all arrived, and it's their sum.
  claim (account.total is not none) == every source in sources { ledger.has_arrived(source) }
  claim if account.total is some(total) {
    total.amount.units == sources.sum(source => ledger.cents_from(source))
  }
}

pub proof fn spreads_follow_usage(ledger: Ledger, center: Size) {
  require center < ledger.accounts.size

  spec routes = ledger.layout.centers[center].shares
  spec account = ledger.accounts[center]
  spec all_used = routes.sum(route => units(ledger.readings, route.by))

  // A department is spread as soon as it has its total and its own usage figures, whatever else is
  // missing, unless it has a cost and nobody used anything.
  claim (account.shares is not none)
    == (account.total is some(total)
      and every route in routes { ledger.readings[route.by] is not none }
      and any route in routes { units(ledger.readings, route.by) > 0 or total.amount == 0 })

  // Each share is less than a cent from its exact part, by the usage figures as they are now.
  claim if account.shares is some(shares) and account.total is some(total) and all_used > 0 {
    every at, route in routes {
      -all_used
        < shares[at].amount.units * all_used - total.amount.units * units(ledger.readings, route.by)
        < all_used
    }
  }
}

spec fn Ledger.total_cents(self, center: Int) -> Int {
  @accounts.get(center)?.total?.amount.units else 0
}

// What the firm spent, from its expense figures alone.
spec fn Ledger.cents_spent(self) -> Int {
  range_list(0, @readings.size).sum(figure => @expense_cents(figure))
}

spec fn Ledger.expense_cents(self, figure: Int) -> Int {
  if @layout.figures.get(figure)?.kind == :expense { units(@readings, figure) } else { 0 }
}

// What the product lines cost. They're the centers that have no shares to pass on.
spec fn Ledger.cents_charged(self) -> Int {
  range_list(0, @accounts.size)
    .sum(center => if @share_count(center) == 0 { @total_cents(center) } else { 0 })
}

spec fn Ledger.share_count(self, center: Int) -> Int {
  @layout.centers.get(center)?.shares.size else 0
}

pub proof fn product_lines_cost_what_was_spent(ledger: Ledger) {
  require ledger.has_every_total()

  // Not a cent is lost or made up on the way through the departments.
  claim ledger.cents_charged() == ledger.cents_spent()

  totals_are_all_postings(ledger)
  postings_are_expenses_and_shares(ledger)
  spec centers = range_list(0, ledger.accounts.size)
  prove every center in centers {
    ledger.total_cents(center)
      == ledger.cents_passed_on(center)
        + if ledger.share_count(center) == 0 { ledger.total_cents(center) } else { 0 }
  } by {
    passes_on_its_total(ledger, center)
  }
}

// ## Marks
// These say what rests on an estimate from the layout and the readings alone, without any account.

pub spec fn is_estimate(reading: Reading?) -> Bool {
  reading is some(known) and known.origin is :estimate(_)
}

pub spec fn rests_on_estimate(layout: Layout, readings: [Reading?], center: Int) -> Bool {
  decreases center

  if not 0 <= center < layout.centers.size or readings.size != layout.figures.size { return false }

  any source in layout.centers[center].sources {
    match source {
      :expense(figure) => is_estimate(readings[figure])
      :share(earlier, _) => rests_on_estimate(layout, readings, earlier)
        or any share in layout.centers[earlier].shares { is_estimate(readings[share.by]) }
    }
  }
}

pub proof fn marks_follow_estimates(ledger: Ledger, center: Size) {
  require center < ledger.accounts.size
  decreases center

  // A total is marked if and only if it rests on an estimate, however many steps away.
  claim if ledger.accounts[center].total is some(total) {
    total.is_estimated == rests_on_estimate(ledger.layout, ledger.readings, center)
  }

  spec sources = ledger.layout.centers[center].sources
  prove every at in 0..sources.size {
    if sources[at] is :share(earlier, position)
        and ledger.accounts[earlier].shares is some(shares) {
      shares[position].is_estimated
        == (rests_on_estimate(ledger.layout, ledger.readings, earlier)
          or any share in ledger.layout.centers[earlier].shares {
            is_estimate(ledger.readings[share.by])
          })
    }
  } by {
    if sources[at] is :share(earlier, _) { marks_follow_estimates(ledger, earlier) }
  }
}
