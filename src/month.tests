import ./helpers/samples { approve_all, january, month_with, offers }

// Approves all of January, corrects it, and lists the totals that lose their approval.
fn withdrawn_by(correction: Str) -> Text {
  var month = month_with(january)
  approve_all(edit month)
  month.record(offers(correction))

  var names = List<Text>()
  for at, center in month.ledger.layout.centers {
    if month.approvals[at] is none { names.push(center.name) }
  }

  names.join(" ")
}

test "a correction withdraws approval along its own branch" {
  expect withdrawn_by("vans=600") == "transport valves repairs"
  expect withdrawn_by("gas=1200") == "heating maintenance machining pumps valves"
}

test "a total that's downstream keeps its approval if it comes out the same" {
  expect withdrawn_by("gas=900.01") == "heating machining pumps"
  expect withdrawn_by("hours-pumps=100") == "pumps valves"
  expect withdrawn_by("hours-pumps=400 hours-valves=200") == ""
  expect withdrawn_by("gas=1200 fitters=2600 machinists=7800") == "heating"
}

test "a figure that bears out its estimate clears the mark and keeps the approval" {
  var month = month_with("")
  month.record(offers("gas=900", :estimate("Ruth")))
  approve_all(edit month)
  month.record(offers("gas=900"))
  expect month.ledger.accounts[0].total?.is_estimated == false
  expect month.approvals[0] == Approval { by: "Ruth", amount: 900 }
}

test "a person's figure outranks a system's, which outranks an estimate" {
  var month = month_with("gas=1")
  month.record(offers("gas=2", :estimate("Ruth")))
  expect month.ledger.amount(0) == 1

  month.record(offers("gas=3", :hand("Tom")) + offers("gas=4"))
  expect month.ledger.amount(0) == 3

  month.record(offers("gas=5", :hand("Ruth")))
  expect month.ledger.amount(0) == 5
}

test "only the amount that a total has now can be approved" {
  var month = month_with("gas=900")
  expect month.approve(0, "Ruth", 899) fails Unapprovable.differs(900)
  expect month.approve(1, "Ruth", 300) fails Unapprovable.not_known
}

test "expenses that can't be added up are refused" {
  var month = month_with("gas=92233720368547758.07")
  expect month.record(offers(each("vans=0.01", "vans=-0.01"))) fails TooLarge {}
}
