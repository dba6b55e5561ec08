// Runs the real main at a firm whose expenses all go to pumps, and which polls every second, to
// check that a good bill which comes in time is never estimated.
import io
import server/scenarios {
  CommandResult, FakeResponse, PeerRequest, Peers, peer_address, run_command, start_command, wait,
  write_file,
}
import ./issuing { rows }
import ./main

with scenarios

// A system sends the last amount whose time has come, counted from when the firm was set up.
data Sending { from: Duration = 0s, amount: Text }
data Bill { name: Text, system: Text, estimate: Text?, sendings: List<Sending> }

shared type Systems { bills: List<Bill> = [], start: Moment = Moment.epoch() }

Systems is Peers {
  fn respond(edit self, request: PeerRequest) -> FakeResponse {
    now = Clock.now() - @start
    members = @bills.filter(bill => bill.system == request.peer).filter_map(bill => {
      "\"{bill.name}\": {(try bill.sendings.last_where(each => each.from <= now)).amount}"
    })

    FakeResponse { body: `{"month": "2027-01", "figures": {` + members.join(", ") + ` }}` }
  }
}

with Peers = Systems {}

fn plan_text(bills: [Bill], cutoff: Duration) -> Text {
  systems = Set.of(bills.map(bill => bill.system)).keys().map(name => {
    "\{'name': '{name}', 'url': '{peer_address(name)}', 'cutoff_seconds': {cutoff.seconds()}\}"
  })

  expenses = bills.map(bill => {
    estimate =
      bill.estimate.map(value => ", 'estimate': \{'value': {value}, 'approved_by': 'Ruth'\}")
    "\{'name': '{bill.name}', 'system': '{bill.system}', 'to': 'pumps'{estimate else ""}\}"
  })

  text = """
    \{
      'poll_seconds': 1,
      'systems': [{systems.join(", ")}],
      'expenses': [{expenses.join(", ")}],
      'product_lines': ['pumps']
    \}
    """
  text.replace("'", `"`)
}

fn with_bills(bills: [Bill], cutoff: Duration = 10s, scene: fn()) {
  scenarios.run(main.main, autostart: false, () => {
    write_file("plan.json", plan_text(bills, cutoff))
    Peers.bills = copy bills
    Peers.start = Clock.now()
    scene()
  })
}

// What pumps cost, with any mark.
fn pumps(statement: Str) -> Text {
  row = rows(statement, "Product lines").first() else panic("a statement was printed")
  row.trim_prefix("pumps ").trim_suffix(" not approved")
}

// ## Slow saves

test "a close goes on asking while the books are locked" {
  is_last_sent = each(true, false)
  bills = List.filled_by(8, at => Bill {
    name: "invoice-{at}",
    system: "works",
    estimate: "90.00",
    sendings: if at < 7 or is_last_sent {
      [Sending { from: 1s * (at + 1), amount: "100.00" }]
    } else {
      []
    },
  })

  with_bills(bills, cutoff: 12s, () => {
    io.make_folders("books")
    stalled_issue = io.lock("books/")
    closing = start_command("close 2027-01")
    wait(14s)
    _ = take stalled_issue

    expect closing.wait_for_exit(5s) == 0
    expect pumps(closing.stdout()) == if is_last_sent { "800.00" } else { "790.00 *" }
    expect closing.stdout().count("due from") == if is_last_sent { 0 } else { 1 }
  })
}

test "replies that wait for the books are saved together, but each is a correction of its own" {
  sendings: List<Sending> = [
    Sending { amount: "930.00" },
    Sending { from: 1500ms, amount: "940.00" },
    Sending { from: 2500ms, amount: "950.00" },
  ]
  with_bills([Bill { name: "gas", system: "utility", estimate: "900.00", sendings }], () => {
    io.make_folders("books")
    stalled_issue = io.lock("books/")
    closing = start_command("close 2027-01")
    wait(5s)
    _ = take stalled_issue

    expect closing.wait_for_exit(1s) == 0 and pumps(closing.stdout()) == "950.00"
    entries = run_command("journal 2027-01").stdout.split_text("\n\n")
    expect entries.map(entry => Text(entry.lines()[1]))
      == sendings.map(each => "figure gas = {each.amount} (from its system)")
  })
}
