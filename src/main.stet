// sumtree [LEDGER] [--secret FILE] [--out FOLDER]
// sumtree --verify FILE --root ROOT
import cli
import io
import system
import unicode
import ./audit { Audit }
import ./exports
import ./formats
import ./ledger_csv
import ./proof_file
import ./secret_file
import ./session

// Each of these has its own claims on when it writes.
claim never uses files except [files.read, exports.save_proof, secret_file.load]

// Builds a Merkle sum tree from a ledger, and issues and verifies inclusion proofs at a prompt.
// Without a ledger, it only verifies. To check a file that you were sent, use --verify and --root.
data Options {
  ledger: cli.File?,       // a CSV file whose rows are account,balance, with balances in cents
  secret_file: cli.File?,  // the secret that hides balances, made if it's missing (sumtree.secret)
  out: cli.File?,          // where proofs are exported (exports)
  verify: cli.File?,       // check the proof in this file against --root, with no prompt
  root: Text?,             // the published root, as HASH:TOTAL
}

Options is cli.Cli {
  ledger as "LEDGER",
  secret_file as "--secret FILE",
  out as "--out FOLDER",
  verify as "--verify FILE",
  root as "--root ROOT"
}

fn Options.secret_path(self) -> Path {
  if @secret_file is some(file) { file.path() } else { "sumtree.secret" }
}

fn Options.export_folder(self) -> Path {
  if @out is some(folder) { folder.path() } else { "exports" }
}

spec fn Options.is_for_file(self) -> Bool { @verify is not none or @root is not none }

fn load_audit(options: Options) -> Audit? {
  file = try options.ledger
  ledger = ledger_csv.read(io.read(file.path()))
  Audit.of(ledger, secret_file.load(options.secret_path()))
}

fn run(options: Options) -> u8 {
  is_done = if options.verify is none and options.root is none {
    session.run(load_audit(options), options.export_folder())
  } else {
    verify_file(options)
  }

  if is_done { 0 } else { 1 }
}

// The options are judged before the file is, so that a mistyped root can't look like a forgery.
fn verify_file(options: Options) -> Bool {
  file = options.verify else fail bad_options("--root needs --verify FILE")
  typed = options.root else fail bad_options("--verify needs --root ROOT, the published root")
  if options.ledger is not none { fail bad_options("--verify can't be used with a ledger") }
  if options.secret_file is not none { fail bad_options("--verify can't be used with --secret") }
  if options.out is not none { fail bad_options("--verify can't be used with --out") }

  root = formats.read_root(unicode.trim(typed))
    else fail bad_options("--root has to be 64 hex digits, a colon and the total in cents")
  proof_file.verify(file.path(), root)
}

fn bad_options(message: LogLine) -> cli.Error { cli.invalid("sumtree", message) }

fn report_refusal(refused: ledger_csv.Refused) -> u8 {
  io.print_error("sumtree: the ledger is refused, and no tree was built")
  for reason in refused.reasons() { io.print_error("  {reason}") }
  1
}

fn main() -> u8 {
  // With either option, there's no prompt, ledger or secret, and only a verified proof exits
  // with 0.
  claim before session.run(_, _) {
    every cli.read<Options>(_, _, _, _, _) returned options { not options.is_for_file() }
  }

  claim before load_audit(options) { not options.is_for_file() }
  claim every cli.read<Options>(_, _, _, _, _) returned options {
    if options.is_for_file() { (result == 0) == proof_file.verify returned true }
  }

  claim before proof_file.verify(path, root) {
    any cli.read<Options>(_, _, _, _, _) returned options {
      options.verify is some(file)
        and path == file.path()
        and options.root is some(typed)
        and formats.read_root(unicode.trim(typed)) == root
    }
  }

  system.private_file_modes()
  options = cli.read<Options>("sumtree") catch e { return cli.report(e) }
  run(options) catch e {
    match e {
      cli.Error(invalid) => cli.report(invalid)
      ledger_csv.Refused(refused) => report_refusal(refused)
      secret_file.Damaged(_) =>
        io.report(2, "sumtree: {options.secret_path()}: a secret is 64 hex digits")
      else => io.report(2, "sumtree: {e}")
    }
  }
}
