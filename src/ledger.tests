import ./readings { Origin }
import ./helpers/samples

fn Ledger.enter(edit self, words: Str, origin: Origin = :system) {
  var readings = @readings
  for offer in samples.offers(words, origin) { readings[offer.figure] = offer.reading }
  @rework(readings)
}

// Lists the totals that are known, with a star for a mark.
fn Ledger.totals(self) -> Text {
  var words = List<Text>()
  for at, center in @layout.centers {
    total = @accounts[at].total else continue
    words.push("{center.name}={total.amount}{if total.is_estimated { "*" } else { "" }}")
  }

  words.join(" ")
}

test "a branch is spread as soon as its own figures are in" {
  var ledger = Ledger(samples.firm())
  expect ledger.totals() == ""

  ledger.enter(samples.works)
  expect ledger.totals() == "transport=500.00 repairs=200.00"
}

test "costs step down through the departments to the product lines" {
  var ledger = Ledger(samples.firm())
  ledger.enter(samples.january)
  expect ledger.totals()
    == "heating=900.00 maintenance=3000.00 machining=11000.00 transport=500.00 "
      + "pumps=11933.33 valves=3966.67 repairs=200.00"
}

test "an estimate marks every total downstream, until its figure comes" {
  var ledger = Ledger(samples.firm())
  ledger.enter("{samples.payroll} {samples.works}")
  ledger.enter("gas=900", :estimate("Ruth"))
  expect ledger.totals()
    == "heating=900.00* maintenance=3000.00* machining=11000.00* transport=500.00 "
      + "pumps=11933.33* valves=3966.67* repairs=200.00"

  ledger.enter("gas=900")
  expect not ledger.totals().contains("*")
}
