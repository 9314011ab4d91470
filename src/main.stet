// sumtree [LEDGER [--root ROOT]] [--secret FILE] [--out FOLDER]
// sumtree --verify FILE --root ROOT
// sumtree --verify-all FOLDER --root ROOT
import cli
import io
import system
import unicode
import ./audit { Audit }
import ./batch
import ./blinding { Secret }
import ./exports
import ./formats
import ./ledger_csv
import ./messages { cents }
import ./node { Node }
import ./occupants { Inputs }
import ./proof_file
import ./proof_folder
import ./secret_file
import ./session { ExportFolder }

// Each of these has its own claims on when it writes.
claim never uses files except [files.read, exports.save_proof, batch.issue, secret_file.load]

// Only `save_private` can replace a file, and it's never given the session's secret or its ledger.
claim before io.save_private(replaced, _) {
  every cli.read<Options>(_, _, _, _, _) returned options {
    io.is_same_file(replaced, options.secret_path()) returned false
      and if options.ledger is some(file) { io.is_same_file(replaced, file.path()) returned false }
  }
}

// Only a session writes proofs out, and it has a claim on which root they're for.
claim never uses formats.write_proof except [session.run]

// Builds a Merkle sum tree from a ledger, and issues and verifies inclusion proofs at a prompt.
// Without a ledger, it only verifies. To check a file that you were sent, use --verify and --root.
data Options {
  ledger: cli.File?,       // a CSV file whose rows are account,balance, with balances in cents
  secret_file: cli.File?,  // the secret that hides balances, made if it's missing (sumtree.secret)
  out: cli.File?,          // where proofs are exported or issued (exports)
  verify: cli.File?,       // check the proof in this file against --root, with no prompt
  verify_all: cli.File?,   // check that the proofs in this folder cover the whole total of --root
  root: Text?,             // the published root, as HASH:TOTAL, which a ledger has to match
}

Options is cli.Cli {
  ledger as "LEDGER",
  secret_file as "--secret FILE",
  out as "--out FOLDER",
  verify as "--verify FILE",
  verify_all as "--verify-all FOLDER",
  root as "--root ROOT"
}

fn Options.secret_path(self) -> Path {
  if @secret_file is some(file) { file.path() } else { "sumtree.secret" }
}

fn Options.inputs(self) -> Inputs { Inputs { secret: @secret_path(), ledger: @ledger?.path() } }

fn Options.export_folder(self) -> ExportFolder {
  folder = @out else return ExportFolder { path: "exports", name: "exports" }
  ExportFolder { path: folder.path(), name: folder.text() }
}

spec fn Options.is_for_files(self) -> Bool { @verify is not none or @verify_all is not none }

// The ledger and the secret give another root than the published one.
data OtherRoot { built: Node, published: Node }

data MissingSecret {}

fn run(options: Options) -> u8 {
  // The options are judged before any file is, so that a mistyped root can't look like a forgery.
  is_done = match (options.verify, options.verify_all, options.root) {
    (some(_), some(_), _) => fail bad_options("--verify can't be used with --verify-all")
    (some(_), none, none) => fail needs_root("--verify")
    (none, some(_), none) => fail needs_root("--verify-all")
    (some(file), none, some(typed)) => {
      refuse_session_options(options, "--verify")
      proof_file.verify(file.path(), published_root(typed))
    }
    (none, some(folder), some(typed)) => {
      refuse_session_options(options, "--verify-all")
      proof_folder.verify(folder.path(), published_root(typed))
    }
    (none, none, some(_)) if options.ledger is none =>
      fail bad_options("--root needs --verify FILE, --verify-all FOLDER or a ledger")
    (none, none, _) => session.run(load_audit(options), options.inputs(), options.export_folder())
  }

  if is_done { 0 } else { 1 }
}

// Returns none if no ledger was given.
fn load_audit(options: Options) -> Audit? {
  file = try options.ledger
  published = if options.root is some(typed) { some(published_root(typed)) } else { none }
  ledger = ledger_csv.read(io.read(file.path()))
  audit = Audit.of(ledger, load_secret(options))
  if published is some(root) and audit.root != root {
    fail OtherRoot { built: audit.root, published: root }
  }

  audit
}

// With --root, no secret is made, since a new one could never give a root that's already published.
fn load_secret(options: Options) -> Secret {
  if options.root is none { return secret_file.load(options.secret_path()) }
  secret_file.load_existing(options.secret_path()) catch io.Error { reason: :missing, .. } {
    fail MissingSecret {}
  }
}

fn refuse_session_options(options: Options, option: LogLine) {
  if options.ledger is not none { fail bad_options("{option} can't be used with a ledger") }
  if options.secret_file is not none { fail bad_options("{option} can't be used with --secret") }
  if options.out is not none { fail bad_options("{option} can't be used with --out") }
}

fn published_root(typed: Str) -> Node {
  formats.read_root(unicode.trim(typed))
    else fail bad_options("--root has to be 64 hex digits, a colon and the total in cents")
}

fn needs_root(option: LogLine) -> cli.Error {
  bad_options("{option} needs --root ROOT, the published root")
}

fn bad_options(message: LogLine) -> cli.Error { cli.invalid("sumtree", message) }

fn report_refusal(refused: ledger_csv.Refused) -> u8 {
  io.print_error("sumtree: the ledger is refused, and no tree was built")
  for reason in refused.reasons() { io.print_error("  {reason}") }
  1
}

fn report_other_root(other: OtherRoot) -> u8 {
  OtherRoot { built, published } = other
  reason = if built.sum == published.sum {
    "The totals agree, so the rows or the secret differ."
  } else {
    "The ledger's total is {cents(built.sum)}, but the published one is {cents(published.sum)}."
  }

  io.print_error("sumtree: this is not the published root. {reason}")
  1
}

fn main() -> u8 {
  // With --verify or --verify-all, there's no prompt, ledger or secret.
  claim before session.run(_, _, _) {
    every cli.read<Options>(_, _, _, _, _) returned options { not options.is_for_files() }
  }

  claim before load_audit(options) { not options.is_for_files() }

  // --verify judges the given file against the given root, and exits with 0 only if it passes.
  claim before proof_file.verify(path, root) {
    any cli.read<Options>(_, _, _, _, _) returned options {
      options.verify is some(file)
        and path == file.path()
        and options.root is some(typed)
        and formats.read_root(unicode.trim(typed)) == root
    }
  }

  claim every cli.read<Options>(_, _, _, _, _) returned options {
    if options.verify is not none { (result == 0) == proof_file.verify returned true }
  }

  // --verify-all does the same for the given folder.
  claim before proof_folder.verify(path, root) {
    any cli.read<Options>(_, _, _, _, _) returned options {
      options.verify_all is some(folder)
        and path == folder.path()
        and options.root is some(typed)
        and formats.read_root(unicode.trim(typed)) == root
    }
  }

  claim every cli.read<Options>(_, _, _, _, _) returned options {
    if options.verify_all is not none { (result == 0) == proof_folder.verify returned true }
  }

  // With --root, a session is only opened for a tree that has that root, and no secret is made.
  claim before session.run(audit, _, _) {
    every cli.read<Options>(_, _, _, _, _) returned options {
      if options.root is some(typed) {
        audit is some(loaded) and formats.read_root(unicode.trim(typed)) == loaded.root
      }
    }
  }

  claim before secret_file.load(_) {
    every cli.read<Options>(_, _, _, _, _) returned options { options.root is none }
  }

  system.private_file_modes()
  options = cli.read<Options>("sumtree") catch e { return cli.report(e) }
  run(options) catch e {
    match e {
      cli.Error(invalid) => cli.report(invalid)
      ledger_csv.Refused(refused) => report_refusal(refused)
      OtherRoot(other) => report_other_root(other)
      MissingSecret(_) => io.report(2, "sumtree: {options.secret_path()}: the secret is missing")
      secret_file.Damaged(_) =>
        io.report(2, "sumtree: {options.secret_path()}: a secret is 64 hex digits")
      else => io.report(2, "sumtree: {e}")
    }
  }
}
