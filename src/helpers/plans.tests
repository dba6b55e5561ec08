// Writes plan.json. These aren't the program's own types, so that a change to the file's form fails
// the tests. A field that's none is left out of the file.
import json { Json }
import time { Seconds }
import server/scenarios { peer_address, write_file }

with scenarios

pub data Draft {
  poll_seconds: Seconds? = none,
  systems: List<DraftSystem>,
  expenses: List<DraftFigure>,
  usage: List<DraftFigure>? = none,
  departments: List<DraftDepartment>? = none,
  product_lines: List<Text>,
}

Draft is Json

pub data DraftSystem {
  name: Text,
  url: Text,
  cutoff_seconds: Seconds,
  timeout_seconds: Seconds? = none,
  ignore: List<Text>? = none,
}

pub data DraftFigure { name: Text, system: Text, to: Text? = none, estimate: DraftEstimate? }
pub data DraftEstimate { value: json.RawJson, approved_by: Text }
pub data DraftDepartment { name: Text, spread: List<DraftShare> }
pub data DraftShare { to: Text, by: Text }

pub fn Draft.text(self) -> Text { json.encode(self) }

pub fn write_plan(plan: Draft) { write_file("plan.json", plan.text()) }

pub fn fake_system(name: Str, cutoff: Duration) -> DraftSystem {
  DraftSystem { name, url: peer_address(name), cutoff_seconds: cutoff }
}

pub fn expense(name: Str, system: Str, to: Str, estimate: Text? = none) -> DraftFigure {
  DraftFigure { name, system, to, estimate: estimate.map(number => approved(number)) }
}

pub fn usage_figure(name: Str, system: Str, estimate: Text? = none) -> DraftFigure {
  DraftFigure { name, system, estimate: estimate.map(number => approved(number)) }
}

fn approved(number: Str) -> DraftEstimate {
  value = json.RawJson.read_json(number) else panic("an estimate is a number")
  DraftEstimate { value, approved_by: "Ruth" }
}

// A department that's spread to pumps and valves, by these usage figures.
pub fn department(name: Str, pumps_by: Str, valves_by: Str) -> DraftDepartment {
  DraftDepartment {
    name,
    spread: [DraftShare { to: "pumps", by: pumps_by }, DraftShare { to: "valves", by: valves_by }],
  }
}
