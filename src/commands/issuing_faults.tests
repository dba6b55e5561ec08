// Issuing a month while things fail, or while other people work. No system answers.
import tasks
import server/scenarios { Peers, check_all_or_nothing, check_concurrent, power_loss, run_command }
import ../account { Money }
import ../helpers/fake_systems { Systems }
import ../helpers/issued_months { close_and_approve_later, correct_january_late, january_as_issued }
import ../helpers/office { at_the_office, close_and_approve }
import ../helpers/running { adjusted, amount_under, printed }

with scenarios
with Peers = Systems {}

const reads: List<Text> = ["statement 2027-01", "statement 2027-02", "statement 2027-03"]

table Work         | arguments: Str {
  issue            | "issue 2027-02 --by Ruth"
  issue_too        | "issue 2027-02 --by Tom"
  issue_march      | "issue 2027-03 --by Ruth"
  correct_january  | "correct 2027-01 gas=960.00 --by Tom"
  correct_february | "correct 2027-02 vans=455.00 --by Tom"
  revise_january   | "estimate 2027-01 area-pumps=2 --by Tom"
  approve_january  | "approve 2027-01 pumps=320.00 valves=640.00 --by Tom"
  approve_february | "approve 2027-02 heating=1200.00 --by Tom"
  close            | "close 2027-02"
  statement        | "statement 2027-02"
  march_statement  | "statement 2027-03"
}

// February can be issued, with three adjustments, and so can March after it.
fn ready_to_issue(scene: fn()) {
  at_the_office(() => {
    correct_january_late()
    _ = printed("approve 2027-01 pumps=310.00 valves=620.00 repairs=480.00 --by Ruth")
    for period in ["2027-02", "2027-03"] { close_and_approve_later(period) }
    scene()
  })
}

// Adds up what the office can read, with no knowledge of how it's worked out. The power is cut
// first, so that what a killed run left unsynced can't be lost between two of these readings.
fn expect_every_cent_once() {
  power_loss()
  for line in ["pumps", "valves", "repairs"] {
    var reported: Money = 0, present: Money = 0
    for period in ["2027-01", "2027-02", "2027-03", "2027-04"] {
      text = printed("close {period}")
      if not text.contains(": issued by") {
        reported += amount_under(text, adjusted, line)
        continue
      }

      heading = if text.contains("To report") { "To report" } else { "Product lines" }
      reported += amount_under(text, heading, line)
      present += amount_under(printed("statement {period} --current"), "Product lines", line)
    }

    expect reported == present
  }
}

test "an issue and another command at once act as if one ran after the other" {
  set_time_limit(120s)
  other = each(Work.all).arguments
  ready_to_issue(() => {
    if each(true, false) {
      check_concurrent(Work.issue.arguments, other, reads)
    } else {
      check_concurrent(other, Work.issue.arguments, reads)
    }
  })
}

test "of two people who each issue a different first month, only one does" {
  at_the_office(() => {
    for period in ["2027-01", "2027-02", "2027-03"] { close_and_approve(period) }
    check_concurrent("issue 2027-01 --by Ruth", "issue 2027-03 --by Tom", reads)
  })
}

test "whatever fails, an issue is saved whole or not at all" {
  ready_to_issue(() => check_all_or_nothing(Work.issue.arguments, reads: reads))
}

test "whatever fails while several people work, every cent is reported once" (work: [Work; 3]) {
  ready_to_issue(() => {
    commands = [Work.issue, work[0], work[1], work[2]]
    outcomes = simulate(() => tasks.map(commands, command => run_command(command.arguments)))
    expect_every_cent_once()
    expect printed("statement 2027-01") == january_as_issued
    if outcomes[0].exit_code == 0 {
      expect printed("statement 2027-02").starts_with("Cost statement for 2027-02: issued by Ruth")
    }
  })
}

fn issue_february_and_march() {
  for work in [Work.issue, Work.issue_march] { _ = run_command(work.arguments) }
}

test "whatever fails, a month's issue doesn't outlast that of the month before" {
  ready_to_issue(() => {
    simulate(() => issue_february_and_march())
    expect_every_cent_once()
  })
}

test "a power cut leaves no gap, though the issue before was killed as it synced" {
  ready_to_issue(() => {
    simulate(replay: "crash(Disk.sync_yielding, 5)", () => issue_february_and_march())
    expect_every_cent_once()
    expect printed("statement 2027-03").starts_with("Cost statement for 2027-03: issued by Ruth")
  })
}
