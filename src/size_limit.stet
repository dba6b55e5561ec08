// The limit on a month's size, and which expenses are left out to keep to it.
import ./account { Money }
import ./readings { Reading, as_cost }

pub data TooLarge {}

pub TooLarge is Shown {
  fn text(self) -> LogLine { "the expenses are too large to add up" }
}

// No total can be larger than all the expenses and credits together, so if those fit, it does.
pub fn can_be_added_up(readings: [Reading?]) -> Bool {
  claim result == not is_too_large(readings)

  total_size(readings) <= Int.max_value()
}

fn total_size(readings: [Reading?]) -> i128 {
  claim result == readings.sum(reading => magnitude(reading))

  var cents: i128 = 0
  for reading in readings { cents += size_of(reading) }
  cents
}

// An expense's cents, ignoring its sign.
fn size_of(reading: Reading?) -> i128 {
  cost = as_cost(reading) else return 0
  i128(cost.amount.units).abs()
}

pub spec fn is_too_large(readings: [Reading?]) -> Bool {
  readings.sum(reading => magnitude(reading)) >= 1 << 63
}

spec fn magnitude(reading: Reading?) -> Int {
  if reading?.value is some(:money(amount)) { max(amount.units, -amount.units) } else { 0 }
}

// ## Leaving out what's too large

// Gives figures back what they held until the readings can be added up, and returns which.
pub fn leave_out_largest(edit readings: List<Reading?>, held: [Reading?]) -> List<Size> {
  proved require readings.size == held.size
  claim readings.size == held.size and every figure, was in held {
    readings[figure] == if result.has(figure) { was } else { (old readings)[figure] }
  }

  claim if is_too_large(readings) { is_too_large(held) }
  claim if not is_too_large(old readings) { result.is_empty() }
  claim are_the_largest_changed(result, held, old readings)
  claim had_to_go_on(result, readings, old readings)

  spec wanted = readings
  changed = largest_changed_first(held, readings)
  var cents = total_size(readings), left_out = List<Size>()
  for figure in changed {
    invariant cents == readings.sum(reading => magnitude(reading))
    invariant every each, was in held {
      readings[each] == if left_out.has(each) { was } else { wanted[each] }
    }

    if cents <= Int.max_value() { break }
    cents += size_of(held[figure]) - size_of(readings[figure])
    readings[figure] = held[figure]
    left_out.push(figure)
  }

  prove if left_out.size == changed.size {
    every each, was in held { magnitude(readings[each]) == magnitude(was) }
  }

  left_out
}

// The expenses whose amounts differ. In a tie, the one declared later comes first.
fn largest_changed_first(held: [Reading?], wanted: [Reading?]) -> List<Size> {
  proved require wanted.size == held.size
  claim every figure in result { figure < held.size }
  claim every figure, was in held {
    result.has(figure) == (expense(wanted[figure]) != expense(was))
  }

  claim every at, figure in result {
    every later in at + 1..result.size { goes_before(figure, result[later], wanted) }
  }

  var changed = List<Size>()
  for figure, reading in wanted {
    invariant every each in changed { each < figure and changed.count(other => other == each) == 1 }

    if as_cost(reading)?.amount != as_cost(held[figure])?.amount { changed.push(figure) }
  }

  changed.sorted_by(figure => (-size_of(wanted[figure]), -figure))
}

pub spec fn are_the_largest_changed(figures: [Size], held: [Reading?], wanted: [Reading?]) -> Bool {
  held.size == wanted.size and every out in figures {
    out < held.size and expense(wanted[out]) != expense(held[out]) and every other, was in held {
      if expense(wanted[other]) != expense(was) and not figures.has(other) {
        goes_before(out, other, wanted)
      }
    }
  }
}

spec fn goes_before(first: Int, second: Int, wanted: [Reading?]) -> Bool {
  0 <= first < wanted.size
    and 0 <= second < wanted.size
    and (magnitude(wanted[first]) > magnitude(wanted[second])
      or (magnitude(wanted[first]) == magnitude(wanted[second]) and first > second))
}

// Whether the readings would be too large with the last figure that was left out.
pub spec fn had_to_go_on(left_out: [Size], readings: [Reading?], wanted: [Reading?]) -> Bool {
  last = left_out.last() else return true
  last < readings.size
    and last < wanted.size
    and readings.sum(reading => magnitude(reading))
        - magnitude(readings[last])
        + magnitude(wanted[last])
      >= 1 << 63
}

spec fn expense(reading: Reading?) -> Money? {
  if reading?.value is some(:money(amount)) { amount } else { none }
}
