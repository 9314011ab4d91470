// Ways to run the program, and what it's expected to print, that several scenes use.
import extra/tui
import server/scenarios {
  CommandResult, HostProcess, becomes_true, read_file, run_command, write_file,
}
import ../formats
import ./samples { issued_root, round_root }

// The root in the summary that starts a session.
pub fn printed_root(run: CommandResult) -> Text {
  run.stdout.lines()[2].trim_prefix("Root:").trim()
}

// The line that `proof` prints, with its line break.
pub fn printed_proof(account: Str) -> Text {
  run_command("ledger.csv", input: "proof {account}").stdout.lines()[3] + "\n"
}

pub fn holder_of(path: Str) -> Text? { formats.read_proof(try read_file(path)).account }

pub fn run_with_root(input: Str) -> CommandResult {
  run_command("ledger.csv --root {round_root}", input: input)
}

pub fn verify_sent(contents: [u8], against: Str, input: Str = "") -> CommandResult {
  write_file("sent.json", contents)
  run_command("--verify sent.json --root '{against}'", input: input)
}

pub fn verify_batch(against: Str = round_root) -> CommandResult {
  run_command("--verify-all batch --root {against}", input: "{round_root}\n")
}

pub const no_ledger = "There's no ledger. To load one, run: sumtree LEDGER\n"

pub const other_root = "it was changed, or it was issued from another root."

pub fn rejected(reasons: [Text]) -> CommandResult {
  CommandResult { exit_code: 1, stderr: reasons.map(reason => "NOT verified: {reason}\n").join("") }
}

pub fn expect_no_proof(run: CommandResult) {
  expect run.exit_code == 1 and run.stdout.is_empty()
  expect run.stderr.starts_with("NOT verified: that isn't a proof:")
  expect run.stderr.chars.filter(char => char.is_unsafe_to_print()) == ['\n']
}

pub fn expect_mistake(arguments: Str, message: Str) {
  expect run_command(arguments, input: "{issued_root}\n")
    == CommandResult { exit_code: 2, stderr: "sumtree: {message} (see --help)\n" }
}

fn screen(app: HostProcess) -> Text {
  var pane = tui.Pane.new(120, 60, 0)
  _ = pane.push(app.terminal_output().bytes)
  pane.frame(0).text()
}

// Types the keys, and waits for the screen to show the text.
pub fn press(app: HostProcess, keys: Str, expected: Str) {
  app.type_text(keys)
  expect becomes_true(1s, () => screen(app).contains(expected))
}

// Pastes the text as a terminal marks it, and then presses Enter.
pub fn paste(app: HostProcess, text: Str, expected: Str) {
  press(app, "\u{1b}[200~{text}\u{1b}[201~\r", expected)
}
