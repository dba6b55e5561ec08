// Keeps every center's account in step with the figures that are known so far.
import ./account { Account, Cost, Money }
import ./layout { Center, Layout, Source }
import ./readings { Reading, as_cost, as_usage }

// There's a reading for each of the layout's figures, and an account for each of its centers.
pub type Ledger {
  pub readonly layout: Layout,
  pub readonly readings: List<Reading?>,
  pub readonly accounts: List<Account>,
}
  claim @readings.size == @layout.figures.size and @accounts.size == @layout.centers.size

  // No account is ever out of date.
  claim every at in 0..@accounts.size {
    is_current(@accounts[at], @layout.centers[at], @readings, @accounts)
  }

fn is_current(account: Account, center: Center, readings: [Reading?], accounts: [Account]) -> Bool {
  account.costs.size == center.sources.size
    and account.usage.size == center.shares.size
    and every at, source in center.sources {
      account.costs[at] == cost_from(source, readings, accounts)
    }
    and every at, share in center.shares { account.usage[at] == as_usage(readings[share.by]) }
}

fn cost_from(source: Source, readings: [Reading?], accounts: [Account]) -> Cost? {
  match source {
    :expense(figure) => as_cost(readings[figure])
    :share(center, position) => (try accounts[center].shares)[position]
  }
}

fn work_out(center: Center, readings: [Reading?], accounts: [Account]) -> Account {
  claim is_current(result, center, readings, accounts)

  Account(
    center.sources.map(source => cost_from(source, readings, accounts)),
    center.shares.map(share => as_usage(readings[share.by])),
  )
}

pub fn Ledger.new(take layout: Layout) -> Ledger {
  readings: List<Reading?> = List.filled(layout.figures.size, none)
  var accounts = List<Account>()
  for at, center in layout.centers {
    invariant accounts.size == at
    invariant every done in 0..at {
      is_current(accounts[done], layout.centers[done], readings, accounts)
    }

    accounts.push(work_out(center, readings, accounts))
  }

  Ledger { layout, readings, accounts }
}

// Takes new readings, and reworks the accounts that they reach. A change travels no further than
// the shares that it moves, and a center that waits for a figure holds up only those that it feeds.
pub fn Ledger.rework(edit self, take readings: List<Reading?>) {
  require readings.size == @readings.size
  claim @readings == old readings and @layout == old @layout

  @readings = readings
  for at, center in @layout.centers {
    invariant @accounts.size == @layout.centers.size
    invariant every done in 0..at {
      is_current(@accounts[done], @layout.centers[done], @readings, @accounts)
    }

    if not is_current(@accounts[at], center, @readings, @accounts) {
      @accounts[at] = work_out(center, @readings, @accounts)
    }
  }
}

pub fn Ledger.amount(self, center: Size) -> Money? { @accounts[center].total?.amount }
