// The plan that the accounts office writes: its figures, its departments in the order that they're
// spread, and its product lines.
import json { Json }
import system { unquoted_line }
import ./account { Money }
import ./layout {
  Center, Figure, Kind, Layout, Name, Share, Source, follows_routes, charges_each_cost_once,
  positions, times_charged,
}
import ./month { Offer }
import ./readings { Person, Reading, Used }

pub data Plan {
  expenses: List<Expense>,
  usage: List<Measure> = [],
  departments: List<Department> = [],
  product_lines: List<Name>,
}

pub Plan is Json

pub data Expense { name: Name, system: Name, to: Name, estimate: Estimate<Money>? = none }
pub data Measure { name: Name, system: Name, estimate: Estimate<Used>? = none }
pub data Estimate<T> { value: T, approved_by: Person }
pub data Department { name: Name, spread: List<Receiver> }
pub data Receiver { to: Name, by: Name }

pub data BadPlan { message: Text }

pub BadPlan is Shown {
  fn text(self) -> LogLine { "in the plan, {unquoted_line(@message)}" }
}

pub fn bad(take message: Text) -> BadPlan { BadPlan { message } }

// Resolves the plan's names. Fails unless every cost has a way to reach the product lines.
pub fn Plan.layout(self) -> Layout {
  claim if succeeds {
    has_figures(self, result.figures)
      and has_centers(self, result.centers)
      and every figure, expense in @expenses { is_charged_to(result.centers, figure, expense.to) }
      and every at, department in @departments {
        is_spread_to(result.figures, result.centers, at, department.spread)
      }
  }

  if @product_lines.is_empty() { fail bad("there are no product lines") }

  figures = @expenses.map(each => Figure { name: each.name, kind: :expense, system: each.system })
    + @usage.map(each => Figure { name: each.name, kind: :usage, system: each.system })
  figure_at = distinct_positions(figures.map(figure => figure.name))

  center_names = @departments.map(department => department.name) + @product_lines
  center_at = distinct_positions(center_names)
  var centers = center_names.map(name => Center { name })

  for figure, expense in @expenses {
    invariant follows_routes(figures, centers)
    invariant every at, center in centers {
      center.name == center_names[at] and center.shares.is_empty()
    }

    invariant every done in 0..@expenses.size { is_charged_to(centers, done, @expenses[done].to) }
    invariant every source: Source {
      times_charged(centers, source)
        == if source is :expense(done) and done < figure { 1 } else { 0 }
    }

    to = find_receiver(center_at, expense.name, expense.to)
    centers[to].sources.push(:expense(figure))
  }

  for at, department in @departments {
    invariant follows_routes(figures, centers) and charges_each_cost_once(figures, centers)
    invariant every later in at..centers.size { centers[later].shares.is_empty() }
    invariant every each, center in centers { center.name == center_names[each] }
    invariant every figure, expense in @expenses { is_charged_to(centers, figure, expense.to) }
    invariant every done in 0..at {
      not centers[done].shares.is_empty()
        and is_spread_to(figures, centers, done, @departments[done].spread)
    }

    name = department.name
    if department.spread.is_empty() { fail bad("{name} isn't spread to anything") }

    var receivers = Set<Size>()
    for position, receiver in department.spread {
      invariant follows_routes(figures, centers) and charges_each_cost_once(figures, centers)
      invariant every later in at + 1..centers.size { centers[later].shares.is_empty() }
      invariant every each, center in centers { center.name == center_names[each] }
      invariant every figure, expense in @expenses { is_charged_to(centers, figure, expense.to) }
      invariant every done in 0..at {
        not centers[done].shares.is_empty()
          and is_spread_to(figures, centers, done, @departments[done].spread)
      }

      invariant is_spread_to(figures, centers, at, department.spread[..position])

      to = find_receiver(center_at, name, receiver.to)
      if to <= at {
        fail bad("{name} goes to {receiver.to}, which has to be declared after it")
      }

      if not receivers.add(to) { fail bad("{name} goes to {receiver.to} twice") }

      by = figure_at.get(receiver.by)
        else fail bad("{name} is spread by {receiver.by}, which isn't declared")
      if figures[by].kind is :expense {
        fail bad("{name} is spread by {receiver.by}, which isn't a usage figure")
      }

      centers[at].shares.push(Share { to, by })
      centers[to].sources.push(:share(at, position))
    }
  }

  Layout(figures, centers)
}

// The figures are the plan's expenses, and then its usage.
spec fn has_figures(plan: Plan, figures: [Figure]) -> Bool {
  figures.size == plan.expenses.size + plan.usage.size
    and every at, expense in plan.expenses {
      figures[at] == Figure { name: expense.name, kind: :expense, system: expense.system }
    }
    and every at, measure in plan.usage {
      figures[plan.expenses.size + at]
        == Figure { name: measure.name, kind: :usage, system: measure.system }
    }
}

// The centers are the plan's departments in their declared order, and then its product lines.
spec fn has_centers(plan: Plan, centers: [Center]) -> Bool {
  centers.size == plan.departments.size + plan.product_lines.size and every at, center in centers {
    if at < plan.departments.size {
      center.name == plan.departments[at].name and not center.shares.is_empty()
    } else {
      center.name == plan.product_lines[at - plan.departments.size] and center.shares.is_empty()
    }
  }
}

// A layout has each expense in just one center, and this says which.
spec fn is_charged_to(centers: [Center], figure: Size, name: Name) -> Bool {
  every center in centers {
    if center.sources.has(:expense(figure)) { center.name == name }
  }
}

spec fn is_spread_to(
  figures: [Figure],
  centers: [Center],
  at: Size,
  receivers: [Receiver],
) -> Bool {
  at < centers.size
    and centers[at].shares.size == receivers.size
    and every position, share in centers[at].shares {
      centers.get(share.to)?.name == receivers[position].to
        and figures.get(share.by)?.name == receivers[position].by
    }
}

fn find_receiver(center_at: Map<Text, Size>, sender: Str, receiver: Str) -> Size {
  center_at.get(receiver)
    else fail bad("{sender} goes to {receiver}, which isn't a department or a product line")
}

pub fn distinct_positions(names: [Name]) -> Map<Text, Size> {
  by_name = positions(names)
  for at, name in names {
    if by_name.get(name) != at { fail bad("{name} is declared twice") }
  }

  by_name
}

// Returns the approved estimates for one system's figures. They're matched by name, since the
// layout is the month's, and the plan may have been edited since that month began.
pub fn Plan.estimates(self, system: Str, layout: Layout) -> List<Offer> {
  // Each is for one of this system's figures, and has the value and the approver that the plan
  // gives.
  claim every offer in result {
    offer.suits(layout)
      and layout.figures[offer.figure].system == system
      and @approves(layout.figures[offer.figure].name, offer.reading)
  }

  // No approved estimate is left out.
  claim every at, figure in layout.figures {
    if figure.system == system and @has_estimate(figure) {
      any offer in result { offer.figure == at }
    }
  }

  approved = @approved_estimates()
  var offers = List<Offer>()
  for at, figure in layout.figures {
    if figure.system == system and approved.get((figure.kind, figure.name)) is some(reading) {
      offers.push(Offer { figure: at, reading })
    }
  }

  offers
}

fn Plan.approved_estimates(self) -> Map<(Kind, Name), Reading> {
  claim every (kind, name), reading in result {
    reading.value.kind() == kind and @approves(name, reading)
  }

  claim every each in @expenses { each.estimate is none or result.has((:expense, each.name)) }
  claim every each in @usage { each.estimate is none or result.has((:usage, each.name)) }

  var approved = Map<(Kind, Name), Reading>()
  for expense in @expenses {
    estimate = expense.estimate else continue
    approved[(:expense, expense.name)] = Reading {
      value: :money(estimate.value),
      origin: :estimate(estimate.approved_by),
    }
  }

  for measure in @usage {
    estimate = measure.estimate else continue
    approved[(:usage, measure.name)] = Reading {
      value: :quantity(estimate.value),
      origin: :estimate(estimate.approved_by),
    }
  }

  approved
}

spec fn Plan.approves(self, name: Name, reading: Reading) -> Bool {
  reading.origin is :estimate(approved_by) and match reading.value {
    :money(value) => any expense in @expenses {
      expense.name == name and expense.estimate == Estimate { value, approved_by }
    }
    :quantity(value) => any measure in @usage {
      measure.name == name and measure.estimate == Estimate { value, approved_by }
    }
  }
}

spec fn Plan.has_estimate(self, figure: Figure) -> Bool {
  match figure.kind {
    :expense => any each in @expenses { each.name == figure.name and each.estimate is not none }
    :usage => any each in @usage { each.name == figure.name and each.estimate is not none }
  }
}
