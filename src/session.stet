// The prompt, and what each command does.
import io
import unicode
import ./audit { Audit }
import ./batch
import ./commands { Command }
import ./exports
import ./formats
import ./inclusion { Proof }
import ./messages { cents, print_failure, proofs, quoted }
import ./node { Node }
import ./occupants { Inputs }
import ./paste { Paste }
import ./questions { Questions }
import ./sent_proof { verified_proof }
import ./verdicts { Rejection, not_verified, print_verified }

// Where proofs are exported and issued. `name` is as it was given, since a path would print a/./b
// as a/b.
pub data ExportFolder { path: Path, name: Text }

// Without an audit, a session can only verify proofs, as an account holder does.
type Session { audit: Audit?, inputs: Inputs, folder: ExportFolder, questions: Questions }

// A command couldn't be done. The session goes on after it.
data Unmet { message: Text }

// Returns true if every command was done, and every proof was verified.
pub fn run(take audit: Audit?, inputs: Inputs, folder: ExportFolder) -> Bool {
  // Every proof that's shown or saved is for the tree that the session was given.
  claim before formats.write_proof(issued) {
    old audit is some(given) and issued.verify(given.root) == :verified
  }

  var session = Session { audit, inputs, folder, questions: Questions.new() }
  var is_all_done = true
  if session.audit is some(given) { print_root(given) }
  if Terminal.is_terminal(:input) { Console.print("Type help for the commands.") }

  loop {
    invariant identical(session.audit, old audit) and identical(session.inputs, inputs)

    command = match session.questions.ask("sumtree> ") {
      :line(line) => commands.parse(line)
      :interrupted => continue
      :ended => break
    }

    if command is :quit { break }
    session.perform(command) catch e {
      if command.takes_answer() { session.questions.skip_unasked_answer() }
      match e {
        Unmet(unmet) => print_failure(unmet.message)
        Rejection(rejection) => rejection.print()
        else => fail e
      }

      is_all_done = false
    }
  }

  is_all_done
}

fn Session.perform(edit self, command: Command) {
  match command {
    :nothing | :quit => {}
    :lookup(account) => look_up(loaded(@audit), account)
    :show_proof(account) => Console.print(formats.write_proof(proof_for(loaded(@audit), account)))
    :export(account) => @export(account)
    :issue => @issue()
    :verify(pasted) => @verify(pasted)
    :root => print_root(loaded(@audit))
    :help => Console.print(commands.help)
    :needs_account => fail needs_account()
  }
}

fn loaded(audit: Audit?) -> read Audit { audit else fail no_ledger() }

fn print_root(audit: Audit) {
  Console.print("Accounts: {audit.ledger.rows.size}")
  Console.print("Total:    {cents(audit.root.sum)}")
  Console.print("Root:     {formats.write_root(audit.root)}")
}

fn look_up(audit: Audit, account: Str) {
  at = audit.ledger.find(account) else fail no_such_account(account)
  row = audit.ledger.rows[at]
  Console.print("\"{account}\" has {cents(row.cents)}, in row {row.number}.")
}

fn proof_for(audit: Audit, account: Str) -> Proof {
  audit.proof_for(account) else fail no_such_account(account)
}

fn Session.export(edit self, account: Str) {
  if account.is_empty() { fail needs_account() }
  audit = loaded(@audit)
  issued = proof_for(audit, account)
  saved = exports.save_proof(edit @questions, @folder.path, issued, audit, @inputs) catch e {
    match e {
      exports.Taken(taken) => fail export_failed("{explain(taken)}. Use --out for another folder.")
      io.Error(reason) => fail export_failed("{reason}")
      else => fail e
    }
  }

  Console.print(if saved is some(path) { "Saved {path}." } else { "Nothing was saved." })
}

fn Session.issue(edit self) {
  audit = loaded(@audit)
  is_saved = batch.issue(edit @questions, @folder.path, audit) catch e {
    match e {
      batch.NotEmpty(_) =>
        fail issue_failed("{@folder.name} isn't empty. Use --out for another folder.")
      io.Error(reason) => fail issue_failed("{reason}")
      else => fail e
    }
  }

  count = proofs(audit.ledger.rows.size)
  Console.print(if is_saved { "Issued {count} in {@folder.name}." } else { "Nothing was saved." })
}

// Both questions are asked before either answer is judged, so that a script's later lines are never
// taken for something else.
fn Session.verify(edit self, pasted: [u8]) {
  claim succeeds == print_verified called
  claim before print_verified(_, root) {
    last Session.ask_for_root returned asked and asked == root
  }

  sent = @ask_for_proof(pasted)
  root = @ask_for_root()
  print_verified(verified_proof(sent, root), root)
}

// `start` is what was on the command's own line.
fn Session.ask_for_proof(edit self, start: [u8]) -> List<u8> {
  var pasted = Paste.new()
  pasted.add(if start.is_empty() { @line_of_proof("Proof: ") } else { copy start })
  while pasted.is_unfinished() {
    more = @line_of_proof("  ... ")

    // Wrapping can leave a blank line among an account's spaces, but nowhere else.
    if unicode.trim(more.utf8_lossy()).is_empty() and not pasted.ends_in_account() { break }
    pasted.add(more)
  }

  pasted.bytes
}

// A root here means that the proof was cut short, and that the next line is a command again.
fn Session.line_of_proof(edit self, label: Str) -> List<u8> {
  line = @answer_to(label)
  if formats.read_root(unicode.trim(line.utf8_lossy())) is not none {
    fail not_verified("that isn't a whole proof.")
  }

  line
}

fn Session.ask_for_root(edit self) -> Node {
  hint = if @audit is none { "" } else { " (Enter for this ledger's)" }
  line = @answer_to("Published root{hint}: ").utf8_lossy()
  answer = unicode.trim(line)
  if answer.is_empty() and @audit is some(audit) { return audit.root }
  formats.read_root(answer)
    else fail not_verified("a root is 64 hex digits, a colon and the total in cents.")
}

fn Session.answer_to(edit self, label: Str) -> List<u8> {
  :line(answer) = @questions.ask(label) else fail not_verified("a proof and a root are needed.")
  answer
}

fn explain(taken: exports.Taken) -> Text {
  match taken.occupant {
    :secret => "{taken.path} is this session's secret"
    :ledger => "{taken.path} is this session's ledger"
    :proof_for(account) => "{taken.path} holds the proof for {quoted(account)}"
  }
}

fn export_failed(reason: Str) -> Unmet { Unmet { message: "The export failed: {reason}" } }

fn issue_failed(reason: Str) -> Unmet { Unmet { message: "The batch wasn't issued: {reason}" } }

fn no_ledger() -> Unmet {
  Unmet { message: "There's no ledger. To load one, run: sumtree LEDGER" }
}

fn needs_account() -> Unmet { Unmet { message: "That command needs an account after it." } }

fn no_such_account(account: Str) -> Unmet {
  Unmet { message: "There's no account \"{account}\". Type help for the commands." }
}
