// The arithmetic of one cost center: it adds up the costs that reach it, and splits that total by
// usage. Throughout, none stands for something that isn't known yet.
import json { Json }

pub type Money = Decimal(2)
pub type Quantity = Decimal(6)

pub data Cost { amount: Money, is_estimated: Bool = false }
pub data Usage { quantity: Quantity, is_estimated: Bool = false } where quantity >= 0

// An account keeps the costs and usage that it was worked out from, which shows when it's out of
// date. A product line has no usage, and so no shares.
pub type Account {
  pub readonly costs: List<Cost?>,
  pub readonly usage: List<Usage?>,
  pub readonly total: Cost?,
  pub readonly shares: List<Cost>?,
}
  // There's a total as soon as every cost is known. It's their sum, and is marked if any of them
  // is.
  claim (@total is not none) == @costs.all(cost => cost is not none)
  claim if @total is some(total) {
    total.amount.units == @costs.sum(cost => cost?.amount.units else 0)
      and total.is_estimated == @costs.any(cost => cost?.is_estimated == true)
  }

  // A spread adds up to its source amount, to the cent.
  claim if @shares is some(shares) {
    @total is some(total) and shares.sum(share => share.amount.units) == total.amount.units
  }

  // A spread waits for all of its usage. One estimate there moves every share, so it marks them
  // all.
  claim if @shares is some(shares) and @total is some(total) {
    shares.size == @usage.size and @usage.all(used => used is not none) and every share in shares {
      share.is_estimated == (total.is_estimated or @usage.any(used => used?.is_estimated == true))
    }
  }

  // A department is spread as soon as it has its total and its usage, unless it has a cost and
  // nobody used anything.
  claim (@shares is not none)
    == (@total is some(total)
      and @usage.all(used => used is not none)
      and @usage.any(used => units_used(used) > 0 or total.amount == 0))

  // Nobody is charged as much as a cent more or less than their exact part.
  claim if @shares is some(shares) and @total is some(total) {
    is_in_proportion(shares, total, @usage)
  }

pub Account is Json

spec fn units_used(used: Usage?) -> Int { used?.quantity.units else 0 }

spec fn is_in_proportion(shares: [Cost], total: Cost, usage: [Usage?]) -> Bool {
  all_used = usage.sum(used => units_used(used))
  shares.size == usage.size and every at, share in shares {
    if all_used == 0 {
      share.amount == 0
    } else {
      -all_used
        < share.amount.units * all_used - total.amount.units * units_used(usage[at])
        < all_used
    }
  }
}

pub fn Account.new(take costs: List<Cost?>, take usage: List<Usage?>) -> Account {
  claim result.costs == old costs and result.usage == old usage

  known_costs = all_known(costs) else return Account { costs, usage, total: none, shares: none }
  total = add_up(known_costs)
  known_usage = all_known(usage) else return Account { costs, usage, total, shares: none }
  Account { costs, usage, total, shares: spread(total, known_usage) }
}

// Whether a department has all that it was waiting for, and still can't be spread.
pub fn Account.is_stranded(self) -> Bool {
  claim result
    == (@total is some(total)
      and total.amount != 0
      and not @usage.is_empty()
      and @usage.all(used => used?.quantity == 0))

  @total is not none and @shares is none and not @usage.is_empty() and not @usage.has(none)
}

pub fn all_known<T: Copy + Equal>(items: [T?]) -> List<T>? {
  claim (result is not none) == items.all(item => item is not none)
  claim if result is some(known) {
    known.size == items.size and every at in 0..items.size { items[at] == known[at] }
  }

  var known = List<T>()
  for item in items { known.push(try item) }
  known
}

pub fn add_up(costs: [Cost]) -> Cost {
  Cost {
    amount: costs.sum(cost => cost.amount),
    is_estimated: costs.any(cost => cost.is_estimated),
  }
}

// Splits by largest remainder. Returns none if there's a cost to spread and nobody used anything.
fn spread(total: Cost, usage: [Usage]) -> List<Cost>? {
  claim (result is not none) == usage.any(used => used.quantity > 0 or total.amount == 0)

  // Nobody is charged as much as a cent more or less than their exact part.
  spec all_used = usage.sum(used => used.quantity.units)
  claim if result is some(shares) and all_used > 0 {
    every at, used in usage {
      (shares[at].amount.units * all_used - total.amount.units * used.quantity.units).abs()
        < all_used
    }
  }

  // An idle department has nothing to spread, so it needs no usage.
  weights = usage.map(used => if total.amount == 0 { 1 } else { used.quantity.units })
  amounts = try total.amount.split_by_weights(weights)
  is_estimated = total.is_estimated or usage.any(used => used.is_estimated)
  amounts.map(amount => Cost { amount, is_estimated })
}
