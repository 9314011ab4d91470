// `issue`: a batch of every account's proof, and its index.
import csv
import printf
import sim
import server/scenarios {
  CommandResult, check_concurrent, main_host, read_file, remove_file, run_command, start_command,
  write_file,
}
import ../commands
import ../main { with_ledger }
import ./helpers { holder_of, no_ledger, press, printed_root, run_with_root, verify_batch }
import ./samples {
  Holders, Twins, counting_secret, quoted_row, round_accounts, round_is_verified, round_ledger,
  round_root, round_summary,
}

fn names_in(folder: Str) -> List<Text> {
  paths = main_host().edit_disk(disk => disk.files.keys())
  paths.filter_map(path => path.strip_prefix("{folder}/").map(name => "{name}")).sorted()
}

const round_index = """
  account,file
  ann,ann+49915e0d7d4b402e3017d010bc1c0e83cac6c797d6c16e66340fe3268693a6a1.json
  Ann,Ann+17239b6e250110330eda64a29c610bf146f89883371fab093feda03bec61b646.json
  "Bo, Inc.",Bo%2C%20Inc..json
  issue,issue.json
  cy,cy.json

  """
const not_empty = "The batch wasn't issued: exports isn't empty. Use --out for another folder.\n"

// Expects batch/ to hold the index and these accounts' proofs, and to pass against their root.
fn expect_whole_batch(accounts: [Text], its_root: Str) {
  rows = csv.rows(read_file("batch/index.csv") else panic("an index"), ',')
  expect rows[0] == ["account", "file"] and rows[1..].map(row => row[0]) == accounts
  names = rows[1..].map(row => row[1])
  expect names_in("batch") == (names + ["index.csv"]).sorted()
  expect Set.of(names.map(name => name.lower_ascii())).size == accounts.size
  for at, account in accounts { expect holder_of("batch/{names[at]}") == account }

  run = verify_batch(its_root)
  expect run.exit_code == 0 and run.stdout.contains(" is covered by {accounts.size} proof")
}

fn issue_batch() -> CommandResult { run_command("ledger.csv --out batch", input: "issue\ny\n") }

test "a round: the proofs are issued once, and pass together and alone" with scenarios {
  with_ledger(round_ledger, counting_secret, () => {
    answers = """
      "issue" has 0 cents, in row 5.
      Nothing was saved.
      Issued 5 proofs in exports.

      """
    expect run_with_root("lookup issue\nissue\nn\nissue\ny\n")
      == CommandResult { stdout: round_summary + answers }
    expect run_command("ledger.csv", input: "issue\nquit\nroot\n")
      == CommandResult { exit_code: 1, stdout: round_summary + round_summary, stderr: not_empty }
    expect read_file("exports/index.csv") == round_index
    expect run_command("--verify-all exports --root {round_root}")
      == CommandResult { stdout: round_is_verified }

    stdout = """
      Verified: "Bo, Inc." is counted with 3,400 cents, in a total of 9,999,905 cents.
      Root:     {round_root}

      """
    expect run_command("--verify exports/Bo%2C%20Inc..json --root {round_root}")
      == CommandResult { stdout }
  })
}

test "any ledger's batch is whole, on either kind of disk" (
  holders: Holders,
  twins: Twins,
  ignores_case: Bool,
) with scenarios {
  var accounts: List<Text> = ["index.csv"], ledger = "index.csv,0\n"
  marked = holders.map(((name, balance)) => (".{printf.replace_control_chars(name)}.", balance))
  for (account, balance) in marked + twins.map(twin => (twin.account, u32(5))) {
    if accounts.has(account) { continue }
    accounts.push(account)
    ledger.add(quoted_row(account, balance))
  }

  with_ledger(ledger, () => {
    main_host().edit_disk(disk => { disk.ignores_case = ignores_case })
    run = run_command("ledger.csv --out batch", input: "issue\ny\n")
    expect run.exit_code == 0
    expect_whole_batch(accounts, printed_root(run))
  })
}

test "a batch's file is the account's export, and its folder is shown as it was given"
    with scenarios {
  with_ledger("Cy & Co/EU,5\n", () => {
    folder = each("q1", "./q1/", "2027/./q1", "first round/q1")
    run = run_command("ledger.csv --out '{folder}'", input: "issue\nYes\n")
    expect run.stdout.ends_with("\nIssued 1 proof in {folder}.\n")

    _ = run_command("ledger.csv", input: "export Cy & Co/EU\ny\n")
    name = "Cy%20%26%20Co%2FEU.json"
    expect read_file("{folder.trim_chars("/").replace("./", "")}/{name}") is some(issued)
      and read_file("exports/{name}") == issued
  })
}

test "no batch is issued without a yes, and no folder is made" with scenarios {
  with_ledger(round_ledger, counting_secret, () => {
    expect run_with_root("issue\n{each("", "\n", "n\n", "yesterday\n")}")
      == CommandResult { stdout: round_summary + "Nothing was saved.\n" }
    expect not main_host().edit_disk(disk => disk.is_folder("exports"))
  })
}

test "a folder with anything in it is left as it was" with scenarios {
  with_ledger(round_ledger, counting_secret, () => {
    name = each("cy.json", "index.csv", ".hidden", "old/cy.json")
    write_file("exports/{name}", "old")
    expect run_with_root("issue\ny\n")
      == CommandResult { exit_code: 1, stdout: round_summary, stderr: not_empty }
    expect names_in("exports") == [name] and read_file("exports/{name}") == "old"
  })
}

test "in a pipe, the line after an issue that fails is still its answer" with scenarios {
  with_ledger(round_ledger, counting_secret, () => {
    answer = each("y", "ann", "quit")
    expect run_command("", input: "issue\n{answer}\nhelp\n")
      == CommandResult { exit_code: 1, stdout: "{commands.help}\n", stderr: no_ledger }

    write_file("exports", "a file")
    expect run_with_root("issue\n{answer}\nroot\n") == CommandResult {
      exit_code: 1,
      stdout: round_summary + round_summary,
      stderr: "The batch wasn't issued: \"exports\": it isn't a folder\n",
    }
  })
}

test "on a terminal, issue asks once, and looks at the folder again after the yes" with scenarios {
  with_ledger(round_ledger, counting_secret, () => {
    app = start_command("ledger.csv", has_terminal: true)
    press(app, "issue\r", "Save 5 proofs in exports?")
    write_file("exports/theirs", "")
    press(app, "y\r", "exports isn't empty")
    expect names_in("exports") == ["theirs"]

    remove_file("exports/theirs")
    press(app, "issue\r", "another folder.\nsumtree> issue\nSave 5 proofs in exports?")
    press(app, "\r", "Nothing was saved.")
    press(app, "issue\ry\r", "Issued 5 proofs in exports.")
  })
}

test "whichever write fails, the issue fails and leaves no index" with scenarios {
  with_ledger(round_ledger, counting_secret, () => {
    change = each(0..=40)
    main_host().edit_disk(disk => { disk.failing_changes = [change] })
    run = issue_batch()
    has_failed = main_host().edit_disk(disk => replace(edit disk.failing_changes, []).is_empty())
    if change == 40 { expect not has_failed }  // So no write was left out.

    if has_failed {
      expect run.exit_code == 1 and run.stdout == round_summary
      expect run.stderr.starts_with("The batch wasn't issued:")
      expect read_file("batch/index.csv") is none
    } else {
      expect run.exit_code == 0
      expect_whole_batch(round_accounts, round_root)
    }
  })
}

test "through a crash or a power cut, an index is only ever beside a whole batch" with scenarios {
  with_ledger(round_ledger, counting_secret, () => {
    run = simulate(() => issue_batch())
    if run.stdout.contains("Issued") or read_file("batch/index.csv") is not none {
      expect_whole_batch(round_accounts, round_root)
    }
  })
}

test "two batches that are issued at once never mix" with scenarios {
  with_ledger(round_ledger, counting_secret, () => {
    write_file("other.csv", "di,7\ned,8\n")
    check_concurrent(
      "ledger.csv",
      "other.csv",
      first_input: "issue\ny\n",
      second_input: "issue\ny\n",
    )
  })
}

test "a file that turns up during an issue is never replaced, and the issue fails" with scenarios {
  with_ledger(round_ledger, counting_secret, () => {
    path = "batch/{each("cy.json", "index.csv", "di.json")}"
    operation = each(1..=100)
    (run, was_in_time) = sim.pause_at_file_operation(
      operation,
      1m,
      () => issue_batch(),
      _ => {
        is_in_time = read_file("batch/cy.json") is none  // That's the last proof.
        if is_in_time { write_file(path, "theirs") }
        is_in_time
      },
    )

    if operation == 100 { expect was_in_time is none }  // So no operation was left out.
    if was_in_time == true {
      expect run.exit_code == 1 and read_file(path) == "theirs"
      expect path == "batch/index.csv" or read_file("batch/index.csv") is none
    } else {
      expect_whole_batch(round_accounts, round_root)
    }
  })
}

test "a batch can be issued on a disk that has no locks" with scenarios {
  with_ledger(round_ledger, counting_secret, () => {
    main_host().edit_disk(disk => { disk.has_flock = false })
    expect issue_batch().exit_code == 0
    expect_whole_batch(round_accounts, round_root)
  })
}
