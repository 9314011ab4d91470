// Loading a ledger: its summary, its refusal and its comments.
import server/scenarios { CommandResult, read_file, run_command, write_file }
import ../main { with_ledger }
import ./helpers { run_with_root }
import ./samples {
  counting_secret, plain_root, plain_summary, round_ledger, sample_ledger, sample_summary,
}

fn refused(reasons: [Text]) -> CommandResult {
  lines = reasons.map(reason => "  {reason}\n").join("")
  CommandResult {
    exit_code: 1,
    stderr: "sumtree: the ledger is refused, and no tree was built\n{lines}",
  }
}

test "a sound ledger is summed up, with its root" with scenarios {
  with_ledger(() => {
    expect run_command("ledger.csv") == CommandResult { stdout: sample_summary }
  })
}

test "a ledger may have the largest total" with scenarios {
  with_ledger("ann,9223372036854775806\nbo,1\n", counting_secret, () => {
    stdout = """
      Accounts: 2
      Total:    9,223,372,036,854,775,807 cents
      Root:     546964bb6622cc04bdff48b1f97de0170c5d17867066a015cd4744040f5c05a1:9223372036854775807
      "ann" has 9,223,372,036,854,775,806 cents, in row 1.

      """
    expect run_command("ledger.csv", input: "ann\n") == CommandResult { stdout }
  })
}

test "a missing ledger is reported" with scenarios {
  with_ledger(() => {
    expect run_command("x")
      == CommandResult { exit_code: 2, stderr: "sumtree: \"x\": no such file or folder\n" }
  })
}

test "an unsound ledger is refused, with its rows named" with scenarios {
  with_ledger(sample_ledger + "di,-5\nann,1\n", () => {
    expect run_command("ledger.csv --secret new")
      == refused([`row 5: "di" has a negative balance, -5`, `row 6: "ann" is already in row 2`])
    expect read_file("new") is none
  })
}

test "a lookup's row counts the comments above it" with scenarios {
  ledger = """
    # Exported 2027-01-07, before opening
    #

    account,balance
    ann,120000
    # Checked against the bank statement
    bo,3400
    cy,9876500
    # End of export
    """
  with_ledger(ledger, counting_secret, () => {
    answers = "\"ann\" has 120,000 cents, in row 5.\n\"bo\" has 3,400 cents, in row 7.\n"
    expect run_command("ledger.csv", input: "ann\nbo\n")
      == CommandResult { stdout: plain_summary + answers }
  })
}

test "a spreadsheet's file may have comments, and a # inside an account" with scenarios {
  ledger = "\u{feff}# Retail, savings, and \"other\r\nunit#4,250\r\n"
    + "   # Zoë's note, \"unfinished\r\n\"Bo, Inc.\",3400\r\n"
  with_ledger(ledger, counting_secret, () => {
    stdout = """
      Accounts: 2
      Total:    3,650 cents
      Root:     cfcb5dbbc6bfc847a1e3a0ce7aac037ff02d4b8aa51c063aa113d3c391dd386c:3650
      "unit#4" has 250 cents, in row 2.
      "Bo, Inc." has 3,400 cents, in row 4.

      """
    expect run_command("ledger.csv", input: "unit#4\nBo, Inc.\n") == CommandResult { stdout }
  })
}

test "a refusal's rows count the comments above them" with scenarios {
  (rest, reason) = each(
    (
      "account,balance\nann,120000\n# Overdrawn\nbo,-3400\n",
      `row 5: "bo" has a negative balance, -3400`,
    ),
    ("\naccount,balance\n# Nothing to report\n", "it has no accounts"),
    (
      "account,balance\nann,120000 # checked\nbo,3400\n",
      `row 3: the balance of "ann" isn't a whole number of cents from 0 to 9223372036854775807`,
    ),
  )
  with_ledger("# Exported at close of day\n{rest}", () => {
    expect run_command("ledger.csv") == refused([reason])
  })
}

test "a ledger with comments issues a whole batch for the root that it had without" with scenarios {
  ledger = "account,balance\n##########\nann,120000\nbo,3400\n"
    + "# Root published, see the notice\ncy,9876500\n"
  with_ledger(ledger, counting_secret, () => {
    expect run_command("ledger.csv --root {plain_root}", input: "issue\ny\n")
      == CommandResult { stdout: plain_summary + "Issued 3 proofs in exports.\n" }
    expect read_file("exports/index.csv") == "account,file\nann,ann.json\nbo,bo.json\ncy,cy.json\n"
    expect run_command("--verify-all exports --root {plain_root}") == CommandResult {
      stdout: "Verified: the whole total of 9,999,900 cents is covered by 3 proofs.\n"
        + "Root:     {plain_root}\n",
    }
  })
}

test "no notes change the root or a proof, wherever they're added" (notes: List<(u8, Text)>)
    with scenarios {
  with_ledger(round_ledger, counting_secret, () => {
    sent = run_with_root("proof cy")
    var lines = round_ledger.lines().map(line => "{line}")
    for (pick, note) in notes {
      // The space and the period keep a note with a comma from reading as a row too.
      for part in note.split_in(ascii_set("\r\n")) {
        gap = if part.has(',') { " " } else { "" }
        lines.insert(Int(pick) % (lines.size + 1), "#{gap}{part}.")
      }
    }

    write_file("ledger.csv", lines.join("\n"))
    expect sent.exit_code == 0 and run_with_root("proof cy") == sent
  })
}

test "an account that starts with # keeps its root in quotes, and is no comment at the prompt"
    with scenarios {
  // This root is from before there were comments, when the row needed no quotes.
  old_root = "1058d38043a534df3f4b2780c70ffb6e2b6d10b24c7c9555e4873a0f524202ad:501"
  with_ledger("ann,1\n#7,500\n", counting_secret, () => {
    unquoted = run_command("ledger.csv")
    expect unquoted.exit_code == 1 and unquoted.stdout == ""
    expect unquoted.stderr.contains(`row 2: it could be a comment or the account "#7".`)

    write_file("ledger.csv", "ann,1\n\"#7\",500\n")
    run = run_command("ledger.csv --root {old_root}", input: "#7\nissue\ny\n")
    expect run.exit_code == 0 and run.stdout.lines()[3] == `"#7" has 500 cents, in row 2.`
    expect read_file("exports/index.csv") == "account,file\nann,ann.json\n#7,%237.json\n"
  })
}

test "a comment doesn't hide the rows after a lone CR" with scenarios {
  with_ledger("ann,100\n{each("# Branch 2\r", "")}bo,200\rcy,300\r", () => {
    expect run_command("ledger.csv") == refused(["row 2: a CR isn't followed by an LF"])
  })
}

test "a mistyped row doesn't vanish because its account starts with #" with scenarios {
  with_ledger("ann,100\n#1042,{each("12.50", "1,500", `"1,200"`, "", "500 # checked")}\n", () => {
    expect run_command("ledger.csv") == refused([
      "row 2: it could be a comment or a faulty row. Put an account in quotes, "
        + "or put a space after a comment's # and end it with a period",
    ])
  })
}

test "a second byte-order mark doesn't turn a comment into an account, or hide a repeat"
    with scenarios {
  marks = "\u{feff}".repeat(each(1, 2))
  (rest, reason) = each(
    ("ann,120000\nann,3400\n", `row 2: "ann" is already in row 1`),
    (
      "# Exported January 7, 2027\nann,120000\n",
      `row 1: it could be a comment or the account "# Exported January 7". `
        + "Put an account in quotes, or end a comment with a period",
    ),
  )
  with_ledger(marks + rest, () => { expect run_command("ledger.csv") == refused([reason]) })
}

test "comments and rows are told apart after two byte-order marks" with scenarios {
  ledger = "\u{feff}\u{feff}## Retail, savings\r\naccount,balance\r\n#checked\r\n\"#1042\",500\r\n"
    + "# Exported January 7, 2027.\r\n\u{feff}\u{feff}ann,100\r\n"
  with_ledger(ledger, counting_secret, () => {
    stdout = """
      Accounts: 2
      Total:    600 cents
      Root:     ef9f1d4243856c44798fbaedbc686f6b9b7004b1cb2014b1c34f7a4ff8cf46a3:600
      "#1042" has 500 cents, in row 4.
      "ann" has 100 cents, in row 6.

      """
    expect run_command("ledger.csv", input: "lookup #1042\nann\n") == CommandResult { stdout }
  })
}
