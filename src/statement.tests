import ./plan { Expense, Plan }
import ./helpers/samples { january, month_with, offers, payroll, works }

const period = YearMonth { year: 2027, month: 1 }

test "a closed statement shows its postings, marks, approvals and estimates" {
  var month = month_with("{payroll} {works}")
  month.record(offers("gas=900", :estimate("Ruth")))
  month.approve(6, "Tom", 200)
  expect render(period, month) == """
    Cost statement for 2027-01: closed

    Product lines
      pumps              11933.33  *  not approved
        castings          4000.00
        maintenance        600.00  *
        machining         7333.33  *
      valves              3966.67  *  not approved
        machining         3666.67  *
        transport          300.00
      repairs              200.00     approved by Tom
        transport          200.00

    Departments
      heating              900.00  *  not approved
        gas                900.00  *
      maintenance         3000.00  *  not approved
        fitters           2700.00
        heating            300.00  *
      machining          11000.00  *  not approved
        machinists        8000.00
        heating            600.00  *
        maintenance       2400.00  *
      transport            500.00     not approved
        vans               500.00

    Reconciliation
      all product lines  16100.00  *
      all expenses       16100.00  *

    Estimates to correct next month (* marks what rests on one)
      gas  900.00  due from utility  approved by Ruth

    """
}

test "an open month names the figures that it lacks, and shows no partial total" {
  text = render(period, month_with("{payroll} {works}"))
  expect text.starts_with("Cost statement for 2027-01: NOT CLOSED\n")
  expect text.contains("\n  pumps          waiting\n") and not text.contains("Reconciliation")
  expect text.ends_with("Held up because\n  gas hasn't come from utility\n")
}

test "amounts stand to the right of the first heading, however short the names are" {
  gas = Expense { name: "gas", system: "utility", to: "pumps" }
  month = Month(Plan { expenses: [gas], product_lines: ["pumps"] }.layout())
  expect render(period, month).contains("\nProduct lines\n  pumps        waiting\n")
}

test "a cost that nobody used keeps the month open" {
  month = month_with("{january} miles-valves=0 miles-repairs=0")
  expect not month.ledger.is_closed()
  expect holdups(month.ledger)
    == ["transport can't be spread, since its usage figures are all zero"]
}

test "an odd name is printed as JSON that reads back, and can't act on a terminal" (name: Text) {
  odd = "{name}\u{7f}\u{9b}\u{202e}\u{2028}\u{10ffff}"
  expect json.unquote(printed_name(odd)) == odd
  expect printed_name(odd).char_list().all(c => not c.is_unsafe_to_print())
}
