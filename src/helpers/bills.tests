// A firm whose expenses all go to pumps, and which polls every second. A test lists its bills.
import server/scenarios { FakeResponse, PeerRequest, Peers }
import ./fake_systems { reply_body }
import ./plans { Draft, expense, fake_system }
import ./running { rows, with_plan }

with scenarios

// A system sends the last amount whose time has come, counted from when the firm was set up.
pub data Sending { from: Duration = 0s, amount: Text }
pub data Bill { name: Text, system: Text, estimate: Text?, sendings: List<Sending> }

pub shared type Billers { pub bills: List<Bill> = [], pub start: Moment = Moment.epoch() }

pub Billers is Peers {
  fn respond(edit self, request: PeerRequest) -> FakeResponse {
    now = Clock.now() - @start
    members = @bills.filter(bill => bill.system == request.peer).filter_map(bill => {
      "\"{bill.name}\": {(try bill.sendings.last_where(each => each.from <= now)).amount}"
    })

    FakeResponse { body: reply_body(members.join(", ")) }
  }
}

with Peers = Billers {}

fn plan_for(bills: [Bill], cutoff: Duration) -> Draft {
  Draft {
    poll_seconds: 1s,
    systems: Set.of(bills.map(bill => bill.system)).keys().map(name => fake_system(name, cutoff)),
    expenses: bills.map(bill => expense(bill.name, bill.system, "pumps", bill.estimate)),
    product_lines: ["pumps"],
  }
}

pub fn with_bills(bills: [Bill], cutoff: Duration = 10s, scene: fn()) {
  with_plan(plan_for(bills, cutoff).text(), () => {
    Peers.bills = copy bills
    Peers.start = Clock.now()
    scene()
  })
}

// What pumps cost, with any mark.
pub fn pumps(statement: Str) -> Text {
  row = rows(statement, "Product lines").first() else panic("a statement was printed")
  row.trim_prefix("pumps ").trim_suffix(" not approved")
}

pub fn sent_bill(
  name: Str,
  system: Str,
  estimate: Text?,
  amount: Str,
  from: Duration = 0s,
) -> Bill {
  Bill { name, system, estimate, sendings: [Sending { from, amount }] }
}
