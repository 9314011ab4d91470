// Making the secret, and keeping it.
import tasks
import server/scenarios { CommandResult, read_file, run_command, write_file }
import ../main { with_ledger }
import ./samples { sample_summary }

test "a new secret gives a new root, which later sessions get again" with scenarios {
  with_ledger(() => {
    first = run_command("ledger.csv --secret new")
    expect first.stderr.starts_with("Made a new secret in new.")
    expect first.stdout != sample_summary
    expect run_command("ledger.csv --secret new") == CommandResult { stdout: first.stdout }
  })
}

test "a damaged secret is reported, and left alone" with scenarios {
  with_ledger(() => {
    write_file("sumtree.secret", "0123")
    expect run_command("ledger.csv") == CommandResult {
      exit_code: 2,
      stderr: "sumtree: sumtree.secret: a secret is 64 hex digits\n",
    }

    expect read_file("sumtree.secret") == "0123"
  })
}

test "sessions that start together agree on a new secret" with scenarios {
  with_ledger(() => {
    runs = simulate(only: [], () => tasks.map_index(3, _ => run_command("ledger.csv --secret new")))
    later = run_command("ledger.csv --secret new")
    for each in runs { expect each.exit_code == 0 and each.stdout == later.stdout }
  })
}

test "whatever fails, a root that was shown can be had again" with scenarios {
  with_ledger(() => {
    first = simulate(() => run_command("ledger.csv --secret new"))
    later = run_command("ledger.csv --secret new")
    expect later.exit_code == 0
    expect later.stdout.starts_with(first.stdout)
  })
}
