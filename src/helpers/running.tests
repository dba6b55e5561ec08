// Runs the real main's commands, and reads what they print.
import io
import server/scenarios { CommandResult, read_file, run_command }
import ../account { Money }
import ../main

with scenarios

// The largest amount that a month can hold.
pub const most = "92233720368547758.07"

// Runs the scene on a simulated machine that has the real main, and this plan.
pub fn with_plan(plan: Str, scene: fn()) {
  scenarios.run(main.main, autostart: false, files: [("plan.json", plan)], scene)
}

// What a command prints, which has to succeed.
pub fn printed(command: Str) -> Text {
  outcome = run_command(command)
  expect outcome.exit_code == 0
  outcome.stdout
}

pub fn refusal(message: Str) -> CommandResult {
  CommandResult { exit_code: 2, stderr: "costclose: {message}\n" }
}

pub fn book_of(period: Str) -> Path { "books/{period}/book.json" }

// The command has to fail with this message, and leave its month's folder as it was.
pub fn expect_refused(command: Str, period: Str, arguments: Str, message: Str) {
  (book, names) = (read_file("books/{period}/book.json"), names_in_folder(period))
  expect run_command("{command} {period} {arguments}") == refusal(message)
  expect read_file("books/{period}/book.json") == book and names_in_folder(period) == names
}

fn names_in_folder(period: Str) -> List<Text>? {
  io.list_names("books/{period}") catch io.Error { reason: :missing, .. } { return none }
}

// ## Reading a statement

pub const adjusted = "Adjustments from issued months"
pub const owed = "Estimates still owed from issued months"

// The rows under a heading, with single spaces. It's empty if there's no such section.
pub fn rows(text: Str, heading: Str) -> List<Text> {
  rest = text.cut_text("\n{heading}\n").1 else return []
  rest.cut_text("\n\n").0.lines().map(row => row.words().list().join(" "))
}

// What a product line has under a heading, in all of its rows.
pub fn amount_under(text: Str, heading: Str, line: Str) -> Money {
  rows(text, heading).filter(row => row.starts_with("{line} ")).sum(row => {
    row.words().filter_map(word => Money.read(word)).first() else panic("the row has an amount")
  })
}
