import ./helpers/samples

// Says what's wrong with the example's plan once it has been edited.
fn problem(original: Str, edited: Str) -> Text? {
  plan = json.decode<Plan>(samples.plan_text().replace(original, edited))
  _ = plan.layout() catch BadPlan(e) { return e.message }
  none
}

test "a center's sources are its expenses, and its shares of earlier spreads" {
  expect samples.firm().centers[2] == Center {
    name: "machining",
    sources: [:expense(2), :share(0, 1), :share(1, 0)],
    shares: [Share { to: 4, by: 9 }, Share { to: 5, by: 10 }],
  }
}

test "costs only move forward through the declared order" {
  expect problem(`"to": "pumps", "by": "hours`, `"to": "heating", "by": "hours`)
    == "machining goes to heating, which has to be declared after it"
  expect problem(`"to": "repairs"`, `"to": "transport"`)
    == "transport goes to transport, which has to be declared after it"
}

test "no cost can be stranded" {
  expect problem(`"departments": [`, `"departments": [{"name": "yard", "spread": []},`)
    == "yard isn't spread to anything"
  expect problem(`"to": "heating"`, `"to": "boiler"`)
    == "gas goes to boiler, which isn't a department or a product line"
  expect problem(`["pumps", "valves", "repairs"]`, "[]") == "there are no product lines"
}

test "a spread goes by usage figures" {
  expect problem(`"by": "jobs-pumps"`, `"by": "gas"`)
    == "maintenance is spread by gas, which isn't a usage figure"
  expect problem(`"by": "jobs-pumps"`, `"by": "luck"`)
    == "maintenance is spread by luck, which isn't declared"
}

test "nothing is named twice" {
  expect problem(`"name": "vans"`, `"name": "gas"`) == "gas is declared twice"
  expect problem(`"repairs"]`, `"repairs", "heating"]`) == "heating is declared twice"
  expect problem(`"to": "repairs"`, `"to": "valves"`) == "transport goes to valves twice"
}

test "each system has its own estimates, and each needs an approver" {
  plan = json.decode<Plan>(samples.plan_text())
  expect plan.estimates("utility", plan.layout()) == samples.offers("gas=900", :estimate("Ruth"))
  expect plan.estimates("payroll", plan.layout())
    == samples.offers("hours-valves=120", :estimate("Tom"))
  expect plan.estimates("works", plan.layout()).is_empty()

  expect problem(`, "approved_by": "Ruth"`, "") fails json.Error { .. }
  expect problem(`"value": 120`, `"value": -120`) fails json.Error { .. }
}
