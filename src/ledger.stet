// Keeps every center's account in step with the figures that are known so far.
import json { Json }
import ./account { Account, Cost, Money }
import ./layout { Center, Layout, Source }
import ./readings { Reading, as_cost, as_usage }

// There's a reading for each of the layout's figures, and an account for each of its centers.
pub type Ledger {
  pub readonly layout: Layout,
  pub readonly readings: List<Reading?>,
  pub readonly accounts: List<Account>,
}
  claim @readings.size == @layout.figures.size and @accounts.size == @layout.centers.size

  // No account is ever out of date.
  claim every at in 0..@accounts.size {
    is_current(@accounts[at], @layout.centers[at], @readings, @accounts)
  }

pub Ledger is Json

fn is_current(account: Account, center: Center, readings: [Reading?], accounts: [Account]) -> Bool {
  account.costs.size == center.sources.size
    and account.usage.size == center.shares.size
    and every at, source in center.sources {
      account.costs[at] == cost_from(source, readings, accounts)
    }
    and every at, share in center.shares { account.usage[at] == as_usage(readings[share.by]) }
}

fn cost_from(source: Source, readings: [Reading?], accounts: [Account]) -> Cost? {
  match source {
    :expense(figure) => as_cost(readings[figure])
    :share(center, position) => (try accounts[center].shares)[position]
  }
}

fn work_out(center: Center, readings: [Reading?], accounts: [Account]) -> Account {
  claim is_current(result, center, readings, accounts)

  Account(
    center.sources.map(source => cost_from(source, readings, accounts)),
    center.shares.map(share => as_usage(readings[share.by])),
  )
}

pub fn Ledger.new(take layout: Layout) -> Ledger {
  readings: List<Reading?> = List.filled(layout.figures.size, none)
  var accounts = List<Account>()
  for at, center in layout.centers {
    invariant accounts.size == at
    invariant every done in 0..at {
      is_current(accounts[done], layout.centers[done], readings, accounts)
    }

    accounts.push(work_out(center, readings, accounts))
  }

  Ledger { layout, readings, accounts }
}

// Takes new readings, and reworks the accounts that they reach. A change travels no further than
// the shares that it moves, and a center that waits for a figure holds up only those that it feeds.
pub fn Ledger.rework(edit self, take readings: List<Reading?>) {
  require readings.size == @readings.size
  claim @readings == old readings and @layout == old @layout

  // An account is left as it was unless one of its own costs or usage figures has changed.
  claim every at, was in old @accounts {
    if @accounts[at].costs == was.costs and @accounts[at].usage == was.usage {
      @accounts[at] == was
    }
  }

  @readings = readings
  for at, center in @layout.centers {
    invariant @accounts.size == @layout.centers.size
    invariant every done in 0..at {
      is_current(@accounts[done], @layout.centers[done], @readings, @accounts)
    }

    if not is_current(@accounts[at], center, @readings, @accounts) {
      @accounts[at] = work_out(center, @readings, @accounts)
    }
  }
}

pub fn Ledger.amount(self, center: Size) -> Money? { @accounts[center].total?.amount }

pub fn Ledger.is_closed(self) -> Bool {
  not @readings.has(none) and @accounts.all(account => account.total is not none)
}

pub fn Ledger.missing_figures(self) -> List<Size> {
  var missing = List<Size>()
  for figure, reading in @readings {
    if reading is none { missing.push(figure) }
  }

  missing
}

// ## Marks
// These say what rests on an estimate from the layout and the readings alone, without any account.

spec fn is_estimate(reading: Reading?) -> Bool {
  reading is some(known) and known.origin is :estimate(_)
}

spec fn rests_on_estimate(layout: Layout, readings: [Reading?], center: Int) -> Bool {
  decreases center

  if not 0 <= center < layout.centers.size or readings.size != layout.figures.size { return false }

  any source in layout.centers[center].sources {
    match source {
      :expense(figure) => is_estimate(readings[figure])
      :share(earlier, _) => rests_on_estimate(layout, readings, earlier)
        or any share in layout.centers[earlier].shares { is_estimate(readings[share.by]) }
    }
  }
}

pub proof fn marks_follow_estimates(ledger: Ledger, center: Size) {
  require center < ledger.accounts.size
  decreases center

  // A total is marked if and only if it rests on an estimate, however many steps away.
  claim if ledger.accounts[center].total is some(total) {
    total.is_estimated == rests_on_estimate(ledger.layout, ledger.readings, center)
  }

  spec sources = ledger.layout.centers[center].sources
  prove every at in 0..sources.size {
    if sources[at] is :share(earlier, position)
        and ledger.accounts[earlier].shares is some(shares) {
      shares[position].is_estimated
        == (rests_on_estimate(ledger.layout, ledger.readings, earlier)
          or any share in ledger.layout.centers[earlier].shares {
            is_estimate(ledger.readings[share.by])
          })
    }
  } by {
    if sources[at] is :share(earlier, _) { marks_follow_estimates(ledger, earlier) }
  }
}
