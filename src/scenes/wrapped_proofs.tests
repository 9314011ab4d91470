// A proof that was wrapped or indented on its way, however it's then verified.
import server/scenarios { CommandResult, run_command, start_command, write_file }
import ../formats
import ../inclusion { Proof }
import ../main { as_holder, with_ledger }
import ./helpers { paste, press, printed_proof, printed_root, verify_batch, verify_sent }
import ./mail { Indent, Mailing, indented, wrapped }
import ./samples {
  ann_is_verified, counting_secret, cy_is_verified, cy_proof, homemade_proof, issued_root,
  names_ledger, names_root, quoted_row, sample_root,
}

test "a proof that was wrapped on its way is verified" with scenarios {
  with_ledger(() => {
    pasted = wrapped(printed_proof("ann").trim(), 72)
    expect run_command("", input: "{pasted}\n{sample_root}\n")
      == CommandResult { stdout: ann_is_verified }
  })
}

test "a file that came by mail is verified" with scenarios {
  as_holder(() => {
    lines = wrapped(cy_proof, 15).replace("\n", "\r\n").replace("\"left\"\r\n", "\"left\"\r\n\r\n")
    write_file("mail/cy.txt", "\u{feff}{lines}\r\n\r\n")
    expect run_command("--root {issued_root} --verify mail/cy.txt")
      == CommandResult { stdout: cy_is_verified }
  })
}

test "a proof is verified after fmt, or after fold and an indent" with scenarios {
  with_ledger(names_ledger, counting_secret, () => {
    line = printed_proof("Ann Lee")
    mailed = each(line.replace(" ", "\n"), indented(wrapped(line, 72), "    "))
    stdout = """
      Verified: "Ann Lee" is counted with 120,000 cents, in a total of 9,999,900 cents.
      Root:     {names_root}

      """
    expect verify_sent(mailed, names_root) == CommandResult { stdout }
    expect run_command("", input: "{mailed}{names_root}\n") == CommandResult { stdout }
  })
}

test "a batch is verified though its files were wrapped and then indented" with scenarios {
  with_ledger(names_ledger, counting_secret, () => {
    write_file("batch/ann.json", indented(wrapped(printed_proof("Ann Lee"), 72), "    "))
    write_file("batch/bo.json", indented(wrapped(printed_proof("bo"), 60), "  "))
    write_file(
      "batch/cy.json",
      indented(printed_proof("Cy van Dam").replace("n D", "n\nD"), "    "),
    )
    expect verify_batch(names_root) == CommandResult {
      stdout: "Verified: the whole total of 9,999,900 cents is covered by 3 proofs.\n"
        + "Root:     {names_root}\n",
    }
  })
}

type Width = Int where 2 <= it <= 100

test "wherever a proof's lines are broken, it's verified as if they weren't" (
  width: Width,
  has_crlf: Bool,
  is_on_terminal: Bool,
) with scenarios {
  with_ledger(() => {
    (line, its_root) = homemade_proof("Zoë \"{"& Co\u{a0}\\ ".repeat(9)}\{EU")
    verdict = run_command("", input: "{line}\n{its_root}\n").stdout
    expect verdict.starts_with("Verified:")

    pasted = wrapped(line, width).replace("\n", if has_crlf { "\r\n" } else { "\n" })
    if is_on_terminal {
      app = start_command("", has_terminal: true)
      press(app, "", "sumtree>")
      paste(app, pasted, "Published root:")
      press(app, "{its_root}\r", "Verified:")
    } else {
      expect run_command("", input: "{pasted}\n{its_root}\n") == CommandResult { stdout: verdict }
    }
  })
}

// What an account is made of, between its first and last letters.
table Piece       | text: Str {
  letter          | "n"
  space           | " "
  spaces          | "   "
  no_break        | "\u{a0}"
  accented        | "ë"
  astral          | "𝄞"
  byte_order_mark | "\u{feff}"
  quote           | "\""
  backslash       | "\\"
  brace           | "}"
}

type Pieces = List<Piece> where it.size <= 12

fn account_of(pieces: [Piece]) -> Text { "A{pieces.map(piece => "{piece.text}").join("")}e" }

// Gives the text to --verify, to --verify-all, and to the prompt in each way that it can be piped.
fn verdicts_on(sent: [u8], its_root: Str) -> List<CommandResult> {
  write_file("batch/sent.json", sent)
  [verify_sent(sent, its_root), verify_batch(its_root)]
    + ["", "verify ", "verify\n"].map(command => {
      run_command("", input: concat([command, sent, "{its_root}\n"]))
    })
}

test "wrapping and indenting a proof makes no difference to its verdict" (
  pieces: Pieces,
  mailing: Mailing,
) with scenarios {
  as_holder(() => {
    (line, its_root) = homemade_proof(account_of(pieces))
    verdicts = verdicts_on("{line}\n", its_root)
    expect verdicts.all(run => run.exit_code == 0)
    expect verdicts_on(mailing.of(line), its_root) == verdicts
  })
}

test "a proof that was wrapped and indented is verified on a terminal" (
  pieces: Pieces,
  mailing: Mailing,
) with scenarios {
  as_holder(() => {
    (line, its_root) = homemade_proof(account_of(pieces))

    // A terminal only passes on text, so it can't have a line that ends inside a character.
    pasted = mailing.of(line).into_text() else return
    app = start_command("", has_terminal: true)
    press(app, "", "sumtree>")
    paste(app, pasted, "Published root:")
    press(app, "{its_root}\r", "Verified:")
  })
}

type Change = letter_added | letter_dropped | balance | shares | sibling_sum | sibling_hash

fn Change.made_to(self, take issued: Proof) -> Proof {
  var changed = issued
  match self {
    :letter_added => changed.account.add("e")
    :letter_dropped => _ = changed.account.pop()
    :balance => changed.balance += 1
    :shares => {
      changed.left.cents += 1
      changed.right.cents -= 1
    }
    :sibling_sum => changed.left.path[0].node.sum += 1
    :sibling_hash => changed.right.path[0].node.hash[0] ^= 1
  }

  changed
}

test "however it's wrapped and indented, a changed proof is rejected, and for the same reason" (
  pieces: Pieces,
  mailing: Mailing,
  change: Change,
) with scenarios {
  account = account_of(pieces)
  with_ledger(quoted_row(account, 1200) + "bo,0\n", () => {
    its_root = printed_root(run_command("ledger.csv"))
    forged = formats.write_proof(change.made_to(formats.read_proof(printed_proof(account))))
    verdicts = verdicts_on("{forged}\n", its_root)
    expect verdicts.all(run => run.exit_code == 1 and run.stdout.is_empty())
    expect verdicts_on(mailing.of(forged), its_root) == verdicts
  })
}

// These widths put no break in place of a space, and leave no space on a line of its own. Either
// would give the very text that the sound proof can have after it's mailed.
test "a space that's added to an account or dropped from it isn't put right" with scenarios {
  as_holder(() => {
    (account, forged) = each(("Ann Lee", "AnnLee"), ("AnnLee", "Ann Lee"), ("Ann Lee", "Ann  Lee"))
    (line, its_root) = homemade_proof(account)
    mailing = Mailing {
      wrap: :by_chars(each(2, 14, 16, 72)),
      indent: each(Indent.all),
      has_crlf: false,
    }

    verdicts = verdicts_on(mailing.of(line.replace(account, forged)), its_root)
    expect verdicts.all(run => run.exit_code == 1 and run.stdout.is_empty())
  })
}
