// Figures that are sent but not counted. None may go unmentioned.
import json
import sim
import server/scenarios {
  CommandResult, FakeResponse, PeerRequest, Peers, run_command, set_peer, start_command, wait,
}
import ../main
import ../helpers/fake_systems { Systems, reply_body, send }
import ../helpers/office { at_the_office, office_plan }
import ../helpers/plans { Draft, DraftSystem, expense, fake_system, write_plan }
import ../helpers/running { printed, refusal }

with scenarios

// ## At the small office

const works_figures = "vans=500.00 area-pumps=1 area-valves=2"

test "an expense that nobody added to the plan is named" with Peers = Systems {} {
  at_the_office(() => {
    send("utility", "gas=930.00 electricity=4100.00")
    send("works", works_figures)
    closed = run_command("close 2027-01")
    expect closed.exit_code == 0
    expect closed.stdout.ends_with("none\n\nSent but not counted\n  electricity from utility\n")
    expect closed.stderr.ends_with("sent but not counted: electricity from utility\n")
  })
}

test "a figure that comes from the wrong system is listed, and its estimate is used"
    with Peers = Systems {} {
  at_the_office(() => {
    set_peer("utility", :stall)
    send("works", "gas=930.00 {works_figures}")
    expect printed("close 2027-01").ends_with(
      "  gas  900.00  due from utility  approved by Ruth\n\nSent but not counted\n  gas from works\n"
    )
  })
}

test "a close that's waiting follows a reply that changes only in what isn't counted"
    with Peers = Systems {} {
  at_the_office(() => {
    write_plan(office_plan(utility_cutoff: 5s, works_cutoff: 5s))
    send("utility", "gas=930.00 oil=1")
    closing = start_command("close 2027-01")
    wait(500ms)
    expect printed("statement 2027-01").ends_with("counted\n  oil from utility\n")

    send("utility", "gas=930.00 electricity=4100.00")
    expect closing.wait_for_exit(10s) == 0
    expect closing.stdout().ends_with("counted\n  electricity from utility\n")
  })
}

test "the list leaves out nulls and what's ignored, and lasts until the next readable reply"
    with Peers = Systems {} {
  at_the_office(() => {
    Peers.sends["utility"] =
      `"gas": 930.00, "electricity": 4100.00, "water": 50.00, "Meter 2": "n/a", "oil": null`
    send("works", works_figures)
    section = "\nSent but not counted\n  \"Meter 2\" from utility\n  electricity from utility\n"
    closed = printed("close 2027-01")
    expect closed.contains("  all expenses       1430.00\n") and closed.ends_with(section)
    expect printed("statement 2027-01") == closed

    _ = Peers.sends.swap_remove("utility")
    expect run_command("refresh 2027-01").exit_code == 1
    expect printed("statement 2027-01") == closed

    send("utility", "gas=930.00")
    expect run_command("refresh 2027-01") == CommandResult { stdout: "nothing changed\n" }
    expect printed("statement 2027-01") + section == closed
  })
}

test "a plan can't both take and ignore a name from one system" with Peers = Systems {} {
  at_the_office(() => {
    var plan = office_plan()
    plan.systems[0].ignore = ["water", "vans", "gas"]
    write_plan(plan)
    expect run_command(each("close 2027-01", "refresh 2027-01"))
      == refusal("in the plan, gas from utility is both taken and ignored")
  })
}

// ## Generated replies
// The month takes gas from the utility, vans from the works, and nothing from the bank. The vans
// have no estimate, so it often stays open.

// These two lists are in byte order. Plans and replies have them the other way round.
const system_names: List<Text> = ["bank", "utility", "works"]

table Label | sent: Str    | printed: Str {
  empty     | ""           | `""`
  digits    | "4100"       | "4100"
  capital   | "Meter 2"    | `"Meter 2"`
  gas       | "gas"        | "gas"
  vans      | "vans"       | "vans"
  two_lines | "é\n  \"oil" | `"é\n  \"oil"`
}

fn is_taken(system: Str, label: Label) -> Bool {
  (system == "utility" and label is :gas) or (system == "works" and label is :vans)
}

table Sent  | json: Str? {
  nothing   | none
  null      | "null"
  amount    | "930.00"
  zero      | "0"
  words     | `"null"`
  object    | `{"total": null}`
  too_large | "-92233720368547758.08"
}

type Fault = error | cut_short | another_month
data Reply { figures: [Sent; 6], fault: Fault? }
type Gatherer = close | refresh

// After the first round, the plan may say that the gas comes from the works.
data Round { command: Gatherer, replies: [Reply; 3], has_moved_gas: Bool, ignores: [[Bool; 6]; 3] }

fn Round.gas_system(self) -> Str {
  if @has_moved_gas { "works" } else { "utility" }
}

// A plan can't ignore what it takes. Once the gas has moved, it can ignore what the month takes.
fn Round.ignored(self, system: Size) -> List<Label> {
  Label.all.filter(label => {
    is_planned = (label is :gas and system_names[system] == @gas_system())
      or (label is :vans and system_names[system] == "works")
    @ignores[system][Int(label)] and not is_planned
  })
}

fn Round.plan(self) -> Draft {
  var systems = List<DraftSystem>()
  for at, name in reverse system_names {
    ignore = @ignored(at).map(label => Text(label.sent))
    systems.push(DraftSystem { ..fake_system(name, 1s), ignore })
  }

  Draft {
    systems,
    expenses: [expense("vans", "works", "pumps"), expense("gas", @gas_system(), "pumps", "900")],
    product_lines: ["pumps"],
  }
}

shared type DrawnReplies { round: Round? = none, sends_only_what_is_taken: Bool = false }

DrawnReplies is Peers {
  fn respond(edit self, request: PeerRequest) -> FakeResponse {
    round = @round else panic("the test sets a round")
    reply = round.replies[system_names.find(request.peer) else panic("there's no such system")]

    var members = List<Text>()
    for at, label in reverse Label.all {
      if @sends_only_what_is_taken and not is_taken(request.peer, label) { continue }
      members.push("{json.quote(label.sent)}: {reply.figures[at].json else continue} ")
    }

    body = reply_body(members.join(","))
    match reply.fault {
      none => FakeResponse { body }
      some(:error) => FakeResponse { status: 500, body }
      some(:cut_short) => FakeResponse { body: body.trim_suffix(`}`) }
      some(:another_month) => FakeResponse { body: body.replace("2027-01", "2026-12") }
    }
  }
}

with Peers = DrawnReplies {}

// ## The rules

fn expected_lines(system: Str, reply: Reply, ignored: [Label]) -> List<Text> {
  Label.all
    .filter(label => reply.figures[Int(label)] is not :nothing | :null)
    .filter(label => not is_taken(system, label) and not ignored.has(label))
    .map(label => "{label.printed} from {system}")
}

fn check_rounds(rounds: [Round]) {
  // The replies arrive together, so a close has the bank's, though it wouldn't wait for it.
  sim.set_max_delay(0ms)
  scenarios.run(main.main, autostart: false, () => {
    var by_system = List.filled(3, List<Text>()), is_closed = false
    for round in rounds {
      if round.command is :refresh or not is_closed {
        for at, reply in round.replies {
          if reply.fault is none {
            by_system[at] = expected_lines(system_names[at], reply, round.ignored(at))
          }
        }
      }

      listed = by_system.flat_map(lines => lines)
      var section = listed.map(line => "  {line}\n").join("")
      if not listed.is_empty() { section = "\nSent but not counted\n{section}" }

      // The same month is kept in plain/, where nothing uncounted is ever sent or ignored.
      write_plan(Round { ..round, ignores: [[false; 6]; 3] }.plan())
      Peers.round = round
      Peers.sends_only_what_is_taken = true
      plain = run_command("{round.command.name} 2027-01 --books plain")

      write_plan(round.plan())
      Peers.sends_only_what_is_taken = false
      outcome = run_command("{round.command.name} 2027-01")

      statement = run_command("statement 2027-01").stdout
      expect statement == run_command("statement 2027-01 --books plain").stdout + section
      expect outcome.stdout == plain.stdout + (if round.command is :close { section } else { "" })
      expect outcome.exit_code == plain.exit_code
      named = outcome.stderr.lines().filter_map(line => line.strip_prefix("sent but not counted: "))
      expect named.join("\n") == listed.join("\n")
      expect journal_entries("books") == journal_entries("plain")
      is_closed = not statement.contains("NOT CLOSED")
    }
  })
}

// Leaves out the entries' times and order, since replies that tie may be posted in either order.
fn journal_entries(books: Str) -> List<Text> {
  journal = run_command("journal 2027-01 --books {books}").stdout
  journal.split_text("\n\n")
    .filter_map(entry => entry.trim().cut('\n').1.map(lines => Text(lines)))
    .sorted()
}

type LaterRounds = List<Round> where it.size <= 4

test "what a system last sent is taken, ignored or listed, and listing it changes nothing else" (
  first: Round,
  later: LaterRounds,
) {
  opening = Round { ..first, command: :close, has_moved_gas: false }
  check_rounds(List.filled(1, opening) + later)
}
