// sumtree LEDGER
import cli
import io
import ./ledger_csv

// Checks a ledger.
data Options {
  ledger: cli.File,  // a CSV file whose rows are account,balance, with balances in cents
}

Options is cli.Cli { ledger as "LEDGER" }

fn run(options: Options) -> u8 {
  ledger = ledger_csv.read(io.read(options.ledger.path())) catch ledger_csv.Refused(refused) {
    io.print_error("sumtree: the ledger is refused, and no tree was built")
    for reason in refused.reasons { io.print_error("  {reason}") }
    return 1
  }

  Console.print("Accounts: {ledger.rows.size}")
  Console.print("Total:    {ledger.total} cents")
  0
}

fn main() -> u8 {
  options = cli.read<Options>("sumtree") catch e { return cli.report(e) }
  run(options) catch e { return io.report(2, "sumtree: {e}") }
}
