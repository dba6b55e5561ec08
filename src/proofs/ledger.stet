// The lemmas behind the ledger's claims.
part of ledger

// ## When a month closes

proof fn closes_unless_a_cost_is_unused(ledger: Ledger) {
  claim if every reading in ledger.readings { reading is not none } {
    ledger.has_every_total()
      == every center in 0..ledger.accounts.size { not ledger.has_unused_cost(center) }
  }

  if ledger.has_every_total() {
    prove every center in 0..ledger.accounts.size { not ledger.has_unused_cost(center) } by {
      is_spread(ledger, center)
    }
  } else if every reading in ledger.readings { reading is not none } {
    waits_for_an_unused_cost(ledger)
  }
}

// The first center with no total waits for a department that has its total and all of its usage.
proof fn waits_for_an_unused_cost(ledger: Ledger) {
  require every reading in ledger.readings { reading is not none }, not ledger.has_every_total()
  claim any center in 0..ledger.accounts.size { ledger.has_unused_cost(center) }

  if ledger.accounts.find_where(account => account.total is none) is some(first) {
    totals_follow_figures(ledger, first)
    spec awaited =
      ledger.layout.centers[first].sources.first_where(source => not ledger.has_arrived(source))
    if awaited is some(:share(department, _)) {
      spreads_follow_usage(ledger, department)
      prove ledger.has_unused_cost(department)  // Nothing else could stop its spread.
    }
  }
}

// If a department weren't spread, the center that gets its first share would have no total.
proof fn is_spread(ledger: Ledger, center: Size) {
  require center < ledger.accounts.size, ledger.has_every_total()
  claim if ledger.share_count(center) > 0 { ledger.accounts[center].shares is not none }

  if ledger.share_count(center) > 0 { reaches_its_receiver(ledger, center) }
}

// A department's first share is among the sources of the center that it goes to.
proof fn reaches_its_receiver(ledger: Ledger, center: Size) {
  spec centers = ledger.layout.centers

  require center < centers.size and not centers[center].shares.is_empty()

  claim centers[centers[center].shares[0].to].sources.has(:share(center, 0))
}

// ## Why the product lines cost what the firm spent
// Add up every posting in two ways. By where it goes, that's all of the totals. By where it comes
// from, it's the expenses and the departments' shares, and those shares are the departments'
// totals. What's left on each side is the claim.

spec fn Ledger.postings(self) -> [Source] { @layout.centers.flat_map(center => center.sources) }

spec fn Ledger.cents_passed_on(self, center: Int) -> Int {
  range_list(0, @share_count(center)).sum(position => @share_cents(center, position))
}

proof fn passes_on_its_total(ledger: Ledger, center: Int) {
  require 0 <= center < ledger.accounts.size
  require ledger.has_every_total()
  claim ledger.cents_passed_on(center)
    == if ledger.share_count(center) == 0 { 0 } else { ledger.total_cents(center) }

  is_spread(ledger, center)
}

// ## By where each posting goes

proof fn totals_are_all_postings(ledger: Ledger) {
  require ledger.has_every_total()
  claim range_list(0, ledger.accounts.size).sum(center => ledger.total_cents(center))
    == ledger.postings().sum(source => ledger.cents_from(source))

  prove every at, center in ledger.layout.centers {
    ledger.total_cents(at) == center.sources.sum(source => ledger.cents_from(source))
  }

  sum_by_center(ledger, ledger.layout.centers)
}

proof fn sum_by_center(ledger: Ledger, centers: [Center]) {
  claim centers.flat_map(center => center.sources).sum(source => ledger.cents_from(source))
    == centers.sum(center => center.sources.sum(source => ledger.cents_from(source)))
}

// ## By where each posting comes from

proof fn count_by_center(centers: [Center], source: Source) {
  claim centers.flat_map(center => center.sources).count_of(source)
    == times_charged(centers, source)
}

spec fn has_expense(sources: [Source], figure: Int) -> Bool {
  any source in sources { source is :expense(at) and at == figure }
}

spec fn has_share(sources: [Source], center: Int, position: Int) -> Bool {
  any source in sources {
    source is :share(from, at) and from == center and at == position
  }
}

spec fn Ledger.expenses_among(self, sources: [Source]) -> Int {
  range_list(0, @readings.size).sum(figure => @expense_among(sources, figure))
}

spec fn Ledger.expense_among(self, sources: [Source], figure: Int) -> Int {
  if has_expense(sources, figure) { @expense_cents(figure) } else { 0 }
}

spec fn Ledger.spreads_among(self, sources: [Source]) -> Int {
  range_list(0, @accounts.size).sum(center => @spread_among(sources, center))
}

spec fn Ledger.spread_among(self, sources: [Source], center: Int) -> Int {
  range_list(0, @share_count(center)).sum(position => @share_among(sources, center, position))
}

spec fn Ledger.share_among(self, sources: [Source], center: Int, position: Int) -> Int {
  if has_share(sources, center, position) { @share_cents(center, position) } else { 0 }
}

// A list of different costs adds up to the expenses and the shares that it has.
proof fn sum_by_origin(ledger: Ledger, sources: [Source]) {
  require every source in sources {
    is_cost(ledger.layout.figures, ledger.layout.centers, source) and sources.count_of(source) <= 1
  }

  decreases sources.size
  claim sources.sum(source => ledger.cents_from(source))
    == ledger.expenses_among(sources) + ledger.spreads_among(sources)

  if sources.last() is some(last) {
    spec rest = sources[..sources.size - 1]
    sum_by_origin(ledger, rest)
    match last {
      :expense(figure) => one_more_expense(ledger, rest, figure)
      :share(center, position) => one_more_share(ledger, rest, center, position)
    }
  } else {
    prove every center in 0..ledger.accounts.size { ledger.spread_among(sources, center) == 0 }
  }
}

proof fn one_more_expense(ledger: Ledger, rest: [Source], figure: Size) {
  require is_cost(ledger.layout.figures, ledger.layout.centers, :expense(figure))
    and not rest.has(:expense(figure))

  spec more = rest + [Source.expense(figure)]
  claim ledger.expenses_among(more) == ledger.expenses_among(rest) + units(ledger.readings, figure)
  claim ledger.spreads_among(more) == ledger.spreads_among(rest)

  sum_differs_at(
    range_list(0, ledger.readings.size),
    figure,
    at => ledger.expense_among(more, at),
    at => ledger.expense_among(rest, at),
  )
  prove every center in 0..ledger.accounts.size {
    ledger.spread_among(more, center) == ledger.spread_among(rest, center)
  }
}

proof fn one_more_share(ledger: Ledger, rest: [Source], center: Size, position: Size) {
  require position < ledger.share_count(center) and not rest.has(:share(center, position))

  spec more = rest + [Source.share(center, position)]
  claim ledger.expenses_among(more) == ledger.expenses_among(rest)
  claim ledger.spreads_among(more)
    == ledger.spreads_among(rest) + ledger.share_cents(center, position)

  sum_differs_at(
    range_list(0, ledger.share_count(center)),
    position,
    at => ledger.share_among(more, center, at),
    at => ledger.share_among(rest, center, at),
  )
  prove every other in 0..ledger.accounts.size {
    other == center or ledger.spread_among(more, other) == ledger.spread_among(rest, other)
  }

  sum_differs_at(
    range_list(0, ledger.accounts.size),
    center,
    at => ledger.spread_among(more, at),
    at => ledger.spread_among(rest, at),
  )
}

proof fn postings_are_expenses_and_shares(ledger: Ledger) {
  claim ledger.postings().sum(source => ledger.cents_from(source))
    == ledger.cents_spent()
      + range_list(0, ledger.accounts.size).sum(center => ledger.cents_passed_on(center))

  spec layout = ledger.layout
  spec postings = ledger.postings()
  prove every source: Source {
    postings.count_of(source) == if is_cost(layout.figures, layout.centers, source) { 1 } else { 0 }
  } by {
    count_by_center(layout.centers, source)
  }

  sum_by_origin(ledger, postings)
  prove every figure in 0..ledger.readings.size {
    ledger.expense_among(postings, figure) == ledger.expense_cents(figure)
  } by {
    prove if layout.figures[figure].kind is :expense { postings.count_of(:expense(figure)) == 1 }
  }

  prove every center in 0..ledger.accounts.size {
    ledger.spread_among(postings, center) == ledger.cents_passed_on(center)
  } by {
    prove every position in 0..ledger.share_count(center) {
      has_share(postings, center, position)
    } by {
      prove postings.count_of(:share(center, position)) == 1
    }
  }
}
