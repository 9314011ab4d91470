// The prompt, and what each command does.
import io
import printf
import ./audit { Audit }
import ./commands { Command }
import ./exports
import ./formats
import ./inclusion { Proof }
import ./questions { Questions }

// A command couldn't be done. The session goes on.
data Unmet { message: Text }

// Returns true if every command was done.
pub fn run(audit: Audit, export_folder: Path) -> Bool {
  var questions = Questions.new(), is_all_done = true
  print_root(audit)
  if Terminal.is_terminal(:input) { Console.print("Type help for the commands.") }

  loop {
    command = match questions.ask("sumtree> ") {
      :line(line) => commands.parse(line)
      :interrupted => continue
      :ended => break
    }

    if command is :quit { break }
    perform(edit questions, command, audit, export_folder) catch Unmet(unmet) {
      io.print_error(printf.replace_control_chars(unmet.message))
      is_all_done = false
    }
  }

  is_all_done
}

fn perform(edit questions: Questions, command: Command, audit: Audit, export_folder: Path) {
  match command {
    :nothing | :quit => {}
    :lookup(account) => look_up(audit, account)
    :show_proof(account) => Console.print(formats.write_proof(proof_for(audit, account)))
    :export(account) => export(edit questions, export_folder, proof_for(audit, account))
    :root => print_root(audit)
    :help => Console.print(commands.help)
    :needs_account => fail Unmet { message: "That command needs an account after it." }
  }
}

fn print_root(audit: Audit) {
  Console.print("Accounts: {audit.ledger.rows.size}")
  Console.print("Total:    {cents(audit.root.sum)}")
  Console.print("Root:     {formats.write_root(audit.root)}")
}

fn look_up(audit: Audit, account: Str) {
  at = audit.ledger.find(account) else fail no_such_account(account)
  row = audit.ledger.rows[at]
  Console.print("\"{account}\" has {cents(row.cents)}, in row {row.number}.")
}

fn proof_for(audit: Audit, account: Str) -> Proof {
  audit.proof_for(account) else fail no_such_account(account)
}

fn export(edit questions: Questions, folder: Path, issued: Proof) {
  saved = exports.save_proof(edit questions, folder, issued) catch io.Error(e) {
    fail Unmet { message: "The export failed: {e}" }
  }

  Console.print(if saved is some(path) { "Saved {path}." } else { "Nothing was saved." })
}

fn no_such_account(account: Str) -> Unmet {
  Unmet { message: "There's no account \"{account}\". Type help for the commands." }
}

fn cents(amount: Int) -> Text { amount.with_noun("cent", "cents") }
