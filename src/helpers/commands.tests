// Runs the command on the folder `site`, and reads what it prints.
import server/scenarios { CommandResult, run_command }
import ./sites { payments_text }

pub const settling_forms = ["--settle", "--due", "--statement Bulloo"]

// Returns the rest of each line that begins with this label, with single spaces.
pub fn printed(arguments: Str, label: Str) -> List<Text> {
  lines = run_command(arguments).stdout.lines()
  lines.filter_map(line => (try line.strip_prefix(label)).words().list().join(" "))
}

pub fn settled(label: Str) -> List<Text> { printed("site --settle", label) }

pub fn expect_due(rows: [Str]) {
  expect run_command("site --due") == CommandResult { stdout: payments_text(rows) }
}

pub fn refusal(message: Str) -> CommandResult {
  CommandResult { exit_code: 1, stderr: "pump-refunds: {message}\n" }
}

pub fn runs_over(name: Str, line: Int) -> Text {
  "{name}: a quoted cell runs past the end of its line, on line {line}"
}

pub fn expect_every_form_refused(message: Str) {
  for form in settling_forms[..] + ["1"] { expect run_command("site {form}") == refusal(message) }
}

// Pump 1 is still assessed. Its latest fault has to be the one in June, whose refund is $22.
pub fn expect_only_settling_refused(message: Str) {
  for form in settling_forms { expect run_command("site {form}") == refusal(message) }
  expect printed("site 1", "Whole overcharge") == ["22.00"]
}
