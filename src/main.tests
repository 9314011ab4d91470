// These tests run the real main on a simulated machine.
import tasks
import server/scenarios { CommandResult, read_file, run_command, write_file }

const sample = "account,balance\nann,1200\nbo,0\nCy & Co/EU,98765\n"
const sample_secret = "00112233445566778899aabbccddeeff00112233445566778899aabbccddeeff\n"

// Worked out apart from this program. If it changes, published roots can't be had again.
const root = "316c3c43189d3945138d5080a75c7f29f61537ba5bd479a32bacd699155f0e46:99965"
const summary = "Accounts: 3\nTotal:    99965 cents\nRoot:     {root}\n"

fn with_ledger(scene: fn()) {
  scenarios.run(
    main,
    autostart: false,
    files: [("ledger.csv", sample), ("sumtree.secret", sample_secret)],
    scene,
  )
}

test "a sound ledger is summed up, with its root" with scenarios {
  with_ledger(() => {
    expect run_command("ledger.csv") == CommandResult { stdout: summary }
  })
}

test "a new secret gives a new root, which later sessions get again" with scenarios {
  with_ledger(() => {
    first = run_command("ledger.csv --secret new")
    expect first.stderr.starts_with("Made a new secret in new.")
    expect first.stdout != summary
    expect run_command("ledger.csv --secret new") == CommandResult { stdout: first.stdout }
  })
}

test "a damaged secret is reported, and left alone" with scenarios {
  with_ledger(() => {
    write_file("sumtree.secret", "0123")
    expect run_command("ledger.csv") == CommandResult {
      exit_code: 2,
      stderr: "sumtree: sumtree.secret: a secret is 64 hex digits\n",
    }

    expect read_file("sumtree.secret") == "0123"
  })
}

test "sessions that start together agree on a new secret" with scenarios {
  with_ledger(() => {
    runs = simulate(only: [], () => tasks.map_index(3, _ => run_command("ledger.csv --secret new")))
    later = run_command("ledger.csv --secret new")
    for each in runs { expect each.exit_code == 0 and each.stdout == later.stdout }
  })
}

test "whatever fails, a root that was shown can be had again" with scenarios {
  with_ledger(() => {
    first = simulate(() => run_command("ledger.csv --secret new"))
    later = run_command("ledger.csv --secret new")
    expect later.exit_code == 0
    expect later.stdout.starts_with(first.stdout)
  })
}

test "an unsound ledger is refused, with its rows named" with scenarios {
  with_ledger(() => {
    write_file("ledger.csv", sample + "di,-5\nann,1\n")
    stderr = """
      sumtree: the ledger is refused, and no tree was built
        row 5: "di" has a negative balance, -5
        row 6: "ann" is already in row 2

      """
    expect run_command("ledger.csv --secret new") == CommandResult { exit_code: 1, stderr }
    expect read_file("new") is none
  })
}

test "a missing ledger is reported" with scenarios {
  with_ledger(() => {
    expect run_command("x")
      == CommandResult { exit_code: 2, stderr: "sumtree: \"x\": no such file or folder\n" }
  })
}
