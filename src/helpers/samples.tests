// The example firm, for other tests to share.
import json
import ../layout { Layout }
import ../month { Month, Offer }
import ../plan { Plan }
import ../readings { Origin, Reading, parse_value }

const plan_bytes: [u8] = embed "../../example/plan.json"

pub fn plan_text() -> Text { plan_bytes.utf8_lossy() }
pub fn firm() -> Layout { json.decode<Plan>(plan_bytes).layout() }

// January's figures, from each system.
pub const utility = "gas=900"
pub const payroll = "fitters=2700 machinists=8000 hours-pumps=200 hours-valves=100"
pub const works = """
  vans=500 castings=4000 area-maintenance=100 area-machining=200
  jobs-machining=4 jobs-pumps=1 miles-valves=30 miles-repairs=20
  """
pub const january = "{utility} {payroll} {works}"

// Turns words such as "gas=900" into offers for the firm's figures.
pub fn offers(words: Str, origin: Origin = :system) -> List<Offer> {
  layout = firm()
  words.words().map(word => {
    (name, some(number)) = word.cut('=') else panic("expected NAME=VALUE")
    figure = layout.figures_by_name().get(name) else panic("the firm has this figure")
    value = parse_value(layout.figures[figure].kind, number) else panic("expected a number")
    Offer { figure, reading: Reading { value, origin } }
  })
}

pub fn month_with(words: Str) -> Month {
  var month = Month(firm())
  month.record(offers(words))
  month
}

pub fn approve_all(edit month: Month) {
  for center in 0..month.approvals.size {
    month.approve(center, "Ruth", month.ledger.amount(center) else continue)
  }
}
