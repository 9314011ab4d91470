// sumtree [LEDGER] [--secret FILE] [--out FOLDER]
import cli
import io
import system
import ./audit { Audit }
import ./exports
import ./ledger_csv
import ./secret_file
import ./session

// Each of these has its own claims on when it writes.
claim never uses files except [files.read, exports.save_proof, secret_file.load]

// Builds a Merkle sum tree from a ledger, and issues and verifies inclusion proofs at a prompt.
// Without a ledger, it only verifies.
data Options {
  ledger: cli.File?,       // a CSV file whose rows are account,balance, with balances in cents
  secret_file: cli.File?,  // the secret that hides balances, made if it's missing (sumtree.secret)
  out: cli.File?,          // where proofs are exported (exports)
}

Options is cli.Cli {
  ledger as "LEDGER", secret_file as "--secret FILE", out as "--out FOLDER"
}

fn Options.secret_path(self) -> Path {
  if @secret_file is some(file) { file.path() } else { "sumtree.secret" }
}

fn Options.export_folder(self) -> Path {
  if @out is some(folder) { folder.path() } else { "exports" }
}

fn load_audit(options: Options) -> Audit? {
  file = try options.ledger
  ledger = ledger_csv.read(io.read(file.path()))
  Audit.of(ledger, secret_file.load(options.secret_path()))
}

fn run(options: Options) -> u8 {
  if session.run(load_audit(options), options.export_folder()) { 0 } else { 1 }
}

fn report_refusal(refused: ledger_csv.Refused) -> u8 {
  io.print_error("sumtree: the ledger is refused, and no tree was built")
  for reason in refused.reasons() { io.print_error("  {reason}") }
  1
}

fn main() -> u8 {
  system.private_file_modes()
  options = cli.read<Options>("sumtree") catch e { return cli.report(e) }
  run(options) catch e {
    match e {
      ledger_csv.Refused(refused) => report_refusal(refused)
      secret_file.Damaged(_) =>
        io.report(2, "sumtree: {options.secret_path()}: a secret is 64 hex digits")
      else => io.report(2, "sumtree: {e}")
    }
  }
}
