// What people do to a month by hand: correct its figures, and approve its totals.
import error
import system { unquoted_line }
import ./account { Money }
import ./month { Month, Offer }
import ./readings { Person, Reading, expected_number, parse_value }

// Takes words such as "gas=950.00", as one correction.
pub fn correct(edit month: Month, words: [Text], by: Person) {
  layout = month.ledger.layout
  offers = read_pairs(words, layout.figures_by_name(), "figure").map(pair => {
    kind = layout.figures[pair.at].kind
    value = parse_value(kind, pair.number)
      else fail mistake("{pair.name} has to be {expected_number(kind)}")
    Offer { figure: pair.at, reading: Reading { value, origin: :hand(by) } }
  })

  month.record(offers)
}

// Takes words such as "pumps=11933.33".
pub fn approve(edit month: Month, words: [Text], by: Person) {
  for pair in read_pairs(words, month.ledger.layout.centers_by_name(), "total") {
    seen =
      Money.read(pair.number) else fail mistake("{pair.name} has to be an amount in whole cents")
    month.approve(pair.at, by, seen) catch reason {
      fail match reason {
        :not_known => mistake("{pair.name} has no total yet")
        :differs(total) => mistake("{pair.name} comes to {total}, not {seen}")
      }
    }
  }
}

data Pair { name: Text, at: Size, number: Text }

fn read_pairs(words: [Text], positions: Map<Text, Size>, noun: Str) -> List<Pair> {
  var pairs = List<Pair>(), named = Set<Size>()
  for word in words {
    (name, some(number)) = word.cut('=') else fail mistake("expected NAME=NUMBER, not {word}")
    at = positions.get(name) else fail mistake("there's no {noun} called {name}")
    if not named.add(at) { fail mistake("{name} is given twice") }
    pairs.push(Pair { name, at, number })
  }

  pairs
}

fn mistake(message: Str) -> error.Error { error.other("{unquoted_line(message)}") }
