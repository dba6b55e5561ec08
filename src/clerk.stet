// What people do to a month by hand: correct its figures, revise its estimates, and approve its
// totals.
import error
import system { unquoted_line }
import ./account { Money }
import ./layout { Layout }
import ./month { Month, Offer, Unrevisable }
import ./readings { Origin, Person, Reading, expected_number, parse_value }

// Takes words such as "gas=950.00", as one correction.
pub fn correct(edit month: Month, words: [Text], by: Person) {
  // allow(slow-guard): the check is one pass over figures that were typed.
  month.record(read_offers(words, month.ledger.layout, :hand(by)))
}

// Takes the same words as `correct`, but the figures stay estimates.
pub fn estimate(edit month: Month, words: [Text], by: Person) {
  month.revise(read_offers(words, month.ledger.layout, :estimate(by))) catch Unrevisable(reason) {
    fail match reason {
      :not_known(name) => mistake("{name} has no value yet, so there's no estimate to revise")
      :real(name, held) =>
        mistake("{name} is {held.describe()}, and an estimate can't replace a real figure")
    }
  }
}

fn read_offers(words: [Text], layout: Layout, origin: Origin) -> List<Offer> {
  read_pairs(words, layout.figures_by_name(), "figure").map(pair => {
    kind = layout.figures[pair.at].kind
    value = parse_value(kind, pair.number)
      else fail mistake("{pair.name} has to be {expected_number(kind)}")
    Offer { figure: pair.at, reading: Reading { value, origin } }
  })
}

// Takes words such as "pumps=11933.33".
pub fn approve(edit month: Month, words: [Text], by: Person) {
  for pair in read_pairs(words, month.ledger.layout.centers_by_name(), "total") {
    seen =
      Money.read(pair.number) else fail mistake("{pair.name} has to be an amount in whole cents")
    month.approve(pair.at, by, seen) catch reason {
      fail match reason {
        :not_known => mistake("{pair.name} has no total yet")
        :differs(total) => mistake("{pair.name} comes to {total}, not {seen}")
      }
    }
  }
}

data Pair { name: Text, at: Size, number: Text }

fn read_pairs(words: [Text], positions: Map<Text, Size>, noun: Str) -> List<Pair> {
  var pairs = List<Pair>(), named = Set<Size>()
  for word in words {
    (name, some(number)) = word.cut('=') else fail mistake("expected NAME=NUMBER, not {word}")
    at = positions.get(name) else fail mistake("there's no {noun} called {name}")
    if not named.add(at) { fail mistake("{name} is given twice") }
    pairs.push(Pair { name, at, number })
  }

  pairs
}

fn mistake(message: Str) -> error.Error { error.other("{unquoted_line(message)}") }
