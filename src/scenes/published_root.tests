// A session that's held to a published root by --root.
import server/scenarios {
  CommandResult, main_host, read_file, remove_file, run_command, write_file,
}
import ../main { with_ledger }
import ./helpers { expect_mistake, holder_of, run_with_root }
import ./samples { counting_secret, round_ledger, round_root, round_summary, sample_secret }

test "a ledger that has the published root gets the usual session" with scenarios {
  with_ledger(round_ledger, counting_secret, () => {
    input = "ann\nproof Ann\nexport cy\ny\n"
    held = run_with_root(input)
    expect held.exit_code == 0 and held.stdout.starts_with(round_summary)
    expect holder_of("exports/cy.json") == "cy"
    expect held == run_command("ledger.csv", input: input)
  })
}

test "with other rows or another secret, no command is run" with scenarios {
  with_ledger(round_ledger, counting_secret, () => {
    if each(true, false) {
      write_file("ledger.csv", round_ledger.replace("120000", "119000").replace("3400", "4400"))
    } else {
      write_file("sumtree.secret", sample_secret)
    }

    expect run_with_root(each("proof ann\nissue\ny\n", "export ann\ny\n")) == CommandResult {
      exit_code: 1,
      stderr: "sumtree: this is not the published root. "
        + "The totals agree, so the rows or the secret differ.\n",
    }

    expect not main_host().edit_disk(disk => disk.is_folder("exports"))
  })
}

test "a total that isn't the published one is given beside it, even if the hash is right"
    with scenarios {
  with_ledger(round_ledger, counting_secret, () => {
    expect run_command("ledger.csv --root {round_root[..64]}:1", input: "root\n") == CommandResult {
      exit_code: 1,
      stderr: "sumtree: this is not the published root. "
        + "The ledger's total is 9,999,905 cents, but the published one is 1 cent.\n",
    }
  })
}

test "with --root, a missing secret or a bad root exits with 2, and no secret is made"
    with scenarios {
  with_ledger(round_ledger, counting_secret, () => {
    remove_file("sumtree.secret")
    expect run_with_root("issue\ny\n")
      == CommandResult { exit_code: 2, stderr: "sumtree: sumtree.secret: the secret is missing\n" }
    expect_mistake(
      "ledger.csv --root '{each("", round_root[..64])}'",
      "--root has to be 64 hex digits, a colon and the total in cents",
    )

    expect read_file("sumtree.secret") is none
  })
}
