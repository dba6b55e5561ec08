import ./helpers/samples { approve_all, january, month_with, offers }

fn lines_after(correction: Str) -> Text {
  var was = month_with(january)
  approve_all(edit was)
  var now = copy was
  now.record(offers(correction))
  changes(was, now).map(change => change.line()).join("\n")
}

test "a correction of one cent redoes only the postings that the cent passes through" {
  expect lines_after("gas=900.01") == """
    figure gas = 900.01 (from its system)
    reverse 900.00 from gas to heating
    post 900.01 from gas to heating
    reverse 600.00 from heating to machining
    post 600.01 from heating to machining
    reverse 7333.33 from machining to pumps
    post 7333.34 from machining to pumps
    withdraw approval of heating at 900.00 (Ruth)
    withdraw approval of machining at 11000.00 (Ruth)
    withdraw approval of pumps at 11933.33 (Ruth)
    """
}

test "usage in the same proportions redoes nothing" {
  expect lines_after("miles-valves=1.5 miles-repairs=1") == """
    figure miles-valves = 1.5 (from its system)
    figure miles-repairs = 1 (from its system)
    """
}

test "figures that are sent again change nothing" { expect lines_after(january) == "" }
