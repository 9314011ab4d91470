// These tests run the real main on a simulated machine.
import server/scenarios { CommandResult, run_command, write_file }

const sample = "account,balance\nann,1200\nbo,0\nCy & Co/EU,98765\n"

fn with_ledger(scene: fn()) {
  scenarios.run(main, autostart: false, files: [("ledger.csv", sample)], scene)
}

test "a sound ledger is summed up" with scenarios {
  with_ledger(() => {
    expect run_command("ledger.csv")
      == CommandResult { stdout: "Accounts: 3\nTotal:    99965 cents\n" }
  })
}

test "an unsound ledger is refused, with its rows named" with scenarios {
  with_ledger(() => {
    write_file("ledger.csv", sample + "di,-5\nann,1\n")
    stderr = """
      sumtree: the ledger is refused, and no tree was built
        row 5: "di" has a negative balance, -5
        row 6: "ann" is already in row 2

      """
    expect run_command("ledger.csv") == CommandResult { exit_code: 1, stderr }
  })
}

test "a missing ledger is reported" with scenarios {
  with_ledger(() => {
    expect run_command("x")
      == CommandResult { exit_code: 2, stderr: "sumtree: \"x\": no such file or folder\n" }
  })
}
