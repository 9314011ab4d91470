// Looking up accounts, and the prompt's own keys.
import server/scenarios { CommandResult, run_command, start_command }
import ../main { with_ledger }
import ./helpers { no_ledger, press }
import ./samples {
  cent_bo_proof, cent_ledger, cent_root, cent_summary, counting_secret, sample_summary,
}

test "accounts are looked up by their identifiers, until quit" with scenarios {
  with_ledger(() => {
    answers = """
      "ann" has 1,200 cents, in row 2.
      "Cy & Co/EU" has 98,765 cents, in row 4.

      """
    expect run_command("ledger.csv", input: "ann\n\nlookup Cy & Co/EU\r\nroot\nquit\nbo\n")
      == CommandResult { stdout: sample_summary + answers + sample_summary }
  })
}

test "one session looks up an account, prints a proof and verifies it" with scenarios {
  with_ledger(cent_ledger, counting_secret, () => {
    answers = """
      "Di Ng" has 1 cent, in row 4.
      {cent_bo_proof}
      Verified: "bo" is counted with 3,400 cents, in a total of 123,401 cents.
      Root:     {cent_root}

      """
    input = "Di Ng\nproof bo\nverify {cent_bo_proof}\n\nquit\nann\n"
    expect run_command("ledger.csv", input: input)
      == CommandResult { stdout: cent_summary + answers }
  })
}

test "the session goes on after an unknown account, and exits with 1" with scenarios {
  with_ledger(() => {
    expect run_command("ledger.csv", input: "Ann\nbo") == CommandResult {
      exit_code: 1,
      stdout: sample_summary + "\"bo\" has 0 cents, in row 3.\n",
      stderr: "There's no account \"Ann\". Type help for the commands.\n",
    }
  })
}

test "without a ledger, there's nothing to look up or export" with scenarios {
  with_ledger(() => {
    expect run_command("", input: each("ann", "proof ann", "export ann", "root"))
      == CommandResult { exit_code: 1, stderr: no_ledger }
  })
}

test "on a terminal, Ctrl-C drops a line, Up recalls one and Ctrl-D leaves" with scenarios {
  with_ledger(() => {
    app = start_command("ledger.csv", has_terminal: true)
    press(app, "", "sumtree>")
    press(app, "bo\u{3}ann\r", "has 1,200 cents")
    press(app, "\u{1b}[A\r", "in row 2.\nsumtree> ann\n\"ann\" has")
    app.type_text("\u{4}")
    expect app.wait_for_exit(1s) == 0
  })
}
