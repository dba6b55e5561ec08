// How costs flow: which figures a month needs, and where each one goes. Figures and cost centers
// refer to each other by position. The centers are in their declared order, and costs only move
// forward through it, so there can't be a cycle.
import json { Json }

const name_characters = ascii_set_where(c => c is 'a'..='z' | '0'..='9' | '-' | '_' | '.')

pub type Name = Text
  where is_name(it), "has to be lower-case letters, digits, -, _ or ., and can't begin with -"

fn is_name(text: Str) -> Bool {
  not text.is_empty() and not text.starts_with("-") and text.bytes.all(c => name_characters.has(c))
}

pub type Kind = expense | usage
pub data Figure { name: Name, kind: Kind, system: Name }

// Where one of a center's costs comes from.
pub type Source = expense(figure: Size) | share(center: Size, position: Size)

// The center `to` gets a part of a spread, in proportion to the figure `by`.
pub data Share { to: Size, by: Size }

// A department, or a product line, which spreads nothing.
pub data Center { name: Name, sources: List<Source> = [], shares: List<Share> = [] }

pub fn Center.is_product_line(self) -> Bool { @shares.is_empty() }

pub type Layout { pub readonly figures: List<Figure>, pub readonly centers: List<Center> }
  where every at, center in centers {
    center.shares.all(share => at < share.to < centers.size and share.by < figures.size)
      and every source in center.sources {
        match source {
          :expense(figure) => figure < figures.size
          :share(earlier, position) => earlier < at and position < centers[earlier].shares.size
        }
      }
  }
  claim follows_routes(@figures, @centers)
  claim has_each_cost_once(@figures, @centers)

pub Layout is Json

pub fn Layout.new(take figures: List<Figure>, take centers: List<Center>) -> Layout {
  proved require follows_routes(figures, centers) and charges_each_cost_once(figures, centers)

  Layout { figures, centers }
}

// Only expenses are charged, only usage decides a spread, and a share reaches only its `to`.
pub spec fn follows_routes(figures: [Figure], centers: [Center]) -> Bool {
  every at, center in centers {
    every share in center.shares { figures.get(share.by)?.kind == :usage }
      and every source in center.sources {
        match source {
          :expense(figure) => figures.get(figure)?.kind == :expense
          :share(from, position) => from < centers.size
            and position < centers[from].shares.size
            and centers[from].shares[position].to == at
        }
      }
  }
}

pub spec fn times_charged(centers: [Center], source: Source) -> Int {
  centers.sum(center => center.sources.count_of(source))
}

// No expense or share is left out of every center, or counted twice.
pub spec fn charges_each_cost_once(figures: [Figure], centers: [Center]) -> Bool {
  every source: Source {
    times_charged(centers, source) == if is_cost(figures, centers, source) { 1 } else { 0 }
  }
}

pub spec fn is_cost(figures: [Figure], centers: [Center], source: Source) -> Bool {
  match source {
    :expense(figure) => figure < figures.size and figures[figure].kind is :expense
    :share(center, position) => center < centers.size and position < centers[center].shares.size
  }
}

// ## Checking a saved layout
// Counting each cost's charges would take quadratic time, so a reader ticks them off in one pass.

fn has_each_cost_once(figures: [Figure], centers: [Center]) -> Bool {
  claim result == charges_each_cost_once(figures, centers)

  var uncharged = Checklist {
    expenses: figures.map(figure => figure.kind is :expense),
    shares: centers.map(center => List.filled(center.shares.size, true)),
  }

  for at, center in centers {
    invariant every cost: Source {
      times_charged(centers[..at], cost) + one_if(uncharged.has(cost))
        == one_if(is_cost(figures, centers, cost))
    }

    for position, source in center.sources {
      invariant every cost: Source {
        times_charged(centers[..at], cost)
            + center.sources[..position].count_of(cost)
            + one_if(uncharged.has(cost))
          == one_if(is_cost(figures, centers, cost))
      }

      if not uncharged.tick(source) { return false }
    }
  }

  uncharged.is_done()
}

spec fn one_if(condition: Bool) -> Int {
  if condition { 1 } else { 0 }
}

data Checklist { expenses: List<Bool>, shares: List<List<Bool>> }

spec fn Checklist.has(self, source: Source) -> Bool {
  match source {
    :expense(figure) => figure < @expenses.size and @expenses[figure]
    :share(center, position) =>
      center < @shares.size and position < @shares[center].size and @shares[center][position]
  }
}

// Takes a cost off the list. Returns false if it wasn't there.
fn Checklist.tick(edit self, source: Source) -> Bool {
  claim result == (old self).has(source)
  claim every cost: Source { @has(cost) == ((old self).has(cost) and cost != source) }

  match source {
    :expense(figure) => figure < @expenses.size and replace(edit @expenses[figure], false)
    :share(center, position) => center < @shares.size
      and position < @shares[center].size
      and replace(edit @shares[center][position], false)
  }
}

fn Checklist.is_done(self) -> Bool {
  claim result == every cost: Source { not @has(cost) }

  proof if @expenses.find(true) is some(figure) { prove @has(:expense(figure)) }
  proof if @shares.find_where(row => row.has(true)) is some(center) {
    prove @shares[center].find(true) is some(position) and @has(:share(center, position))
  }

  not @expenses.has(true) and @shares.all(row => not row.has(true))
}

// ## Names

pub fn Layout.source_name(self, source: Source) -> Name {
  match source {
    :expense(figure) => @figures[figure].name
    :share(center, _) => @centers[center].name
  }
}

pub fn Layout.figures_by_name(self) -> Map<Text, Size> {
  positions(@figures.map(figure => figure.name))
}

pub fn Layout.centers_by_name(self) -> Map<Text, Size> {
  positions(@centers.map(center => center.name))
}

pub fn positions(names: [Name]) -> Map<Text, Size> {
  claim every name, at in result { at < names.size and names[at] == name }
  claim every name in names { result.has(name) }

  var by_name = Map<Text, Size>()
  for at, name in names { by_name[name] = at }
  by_name
}

test "a name can be typed on a command line" {
  expect is_name("4100.gas_bill-2")
  expect not is_name(each("", "-gas", "gas bill", "gas=1", "Gas"))
}
