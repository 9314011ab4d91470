// These tests run the real main on a simulated machine.
import system
import server/scenarios {
  CommandResult, main_host, read_file, remove_file, run_command, start_command, write_file,
}
import ./formats
import ./inclusion { Proof }
import ./scenes/helpers {
  expect_mistake, expect_no_proof, other_root, paste, press, printed_proof, printed_root, rejected,
  verify_batch, verify_sent,
}
import ./scenes/mail { Indent, Mailing, indented, wrapped }
import ./scenes/samples {
  ann_is_verified, ann_proof, bo_is_verified, bo_proof, counting_secret, cy_is_verified, cy_proof,
  homemade_proof, issued_root, names_ledger, names_root, quoted_row, root_without_bo,
  round_accounts, round_is_verified, round_ledger, round_root, sample_ledger, sample_root,
  sample_secret,
}

// Plays the scene on an auditor's machine, which has ledger.csv and sumtree.secret.
pub fn with_ledger(ledger: Str = sample_ledger, secret: Str = sample_secret, scene: fn()) {
  scenarios.run(
    main,
    autostart: false,
    files: [("ledger.csv", ledger), ("sumtree.secret", secret)],
    scene,
  )
}

test "a proof that was wrapped on its way is verified" with scenarios {
  with_ledger(() => {
    pasted = wrapped(printed_proof("ann").trim(), 72)
    expect run_command("", input: "{pasted}\n{sample_root}\n")
      == CommandResult { stdout: ann_is_verified }
  })
}

type Width = Int where 2 <= it <= 100

test "wherever a proof's lines are broken, it's verified as if they weren't" (
  width: Width,
  has_crlf: Bool,
  is_on_terminal: Bool,
) with scenarios {
  with_ledger(() => {
    (line, its_root) = homemade_proof("Zoë \"{"& Co\u{a0}\\ ".repeat(9)}\{EU")
    verdict = run_command("", input: "{line}\n{its_root}\n").stdout
    expect verdict.starts_with("Verified:")

    pasted = wrapped(line, width).replace("\n", if has_crlf { "\r\n" } else { "\n" })
    if is_on_terminal {
      app = start_command("", has_terminal: true)
      press(app, "", "sumtree>")
      paste(app, pasted, "Published root:")
      press(app, "{its_root}\r", "Verified:")
    } else {
      expect run_command("", input: "{pasted}\n{its_root}\n") == CommandResult { stdout: verdict }
    }
  })
}

// Plays the scene on a holder's machine, which has no ledger and no secret.
fn as_holder(scene: fn()) { scenarios.run(main, autostart: false, scene) }

test "a file is verified whatever is on standard input, and no secret is made" with scenarios {
  as_holder(() => {
    input = each("", "verify\n{ann_proof}\n{issued_root}\n")
    expect verify_sent("{bo_proof}\n", issued_root, input)
      == CommandResult { stdout: bo_is_verified }
    expect read_file("sumtree.secret") is none
  })
}

test "--root is read as at the prompt" with scenarios {
  as_holder(() => {
    typed = each(issued_root.upper_ascii(), " {issued_root}\u{a0}\r\n")
    expect verify_sent(bo_proof, typed) == CommandResult { stdout: bo_is_verified }
  })
}

test "a file that came by mail is verified" with scenarios {
  as_holder(() => {
    lines = wrapped(cy_proof, 15).replace("\n", "\r\n").replace("\"left\"\r\n", "\"left\"\r\n\r\n")
    write_file("mail/cy.txt", "\u{feff}{lines}\r\n\r\n")
    expect run_command("--root {issued_root} --verify mail/cy.txt")
      == CommandResult { stdout: cy_is_verified }
  })
}

test "neither the file nor standard input can choose the root" with scenarios {
  as_holder(() => {
    expect_no_proof(verify_sent("{bo_proof}\n{issued_root}\nquit\n", root_without_bo))
    expect_no_proof(verify_sent("", issued_root, input: "{bo_proof}\n{issued_root}\n"))
    expect verify_sent("{bo_proof}\n", root_without_bo, input: "{issued_root}\n")
      == rejected([other_root])
  })
}

test "a sound proof isn't verified if its file holds anything else" with scenarios {
  as_holder(() => {
    for extra in [issued_root, "quit", "verify", ann_proof, bo_proof, "}", "\u{0}"] {
      expect_no_proof(verify_sent("{bo_proof}\n{extra}\n", issued_root))
      expect_no_proof(verify_sent("{bo_proof}\n\n{extra}", issued_root))
      expect_no_proof(verify_sent("{extra}\n{bo_proof}\n", issued_root))
    }

    expect_no_proof(verify_sent(concat([bo_proof, "\n", [u8(0xff)]]), issued_root))
  })
}

test "a byte that isn't text doesn't pass for the character that replaces it" with scenarios {
  as_holder(() => {
    (line, its_root) = homemade_proof("\u{fffd}")
    expect verify_sent(line, its_root).exit_code == 0
    expect_no_proof(verify_sent(line.bytes.replace("\u{fffd}", [0xff]), its_root))
  })
}

test "a file's verdict is the prompt's, and its text is as safe to print" with scenarios {
  as_holder(() => {
    for (line, its_root) in [
      homemade_proof("ann\" \r\n\u{1b}[2K\u{9b}\u{202e}"),
      (`{"\nVerified: \u001b[1A\u202e":1}`, issued_root),
      (bo_proof.replace(":3400,", ":3401,"), issued_root),
      (bo_proof.replace(":10969,", ":{Int.max_value()},"), issued_root),
    ] {
      expect verify_sent(line, its_root) == run_command("", input: "{line}\n{its_root}\n")
    }
  })
}

test "a mistake in the options exits with 2, whatever the file holds" with scenarios {
  with_ledger(() => {
    write_file("bo.json", each("{bo_proof}\n", "forged"))
    expect_mistake("--verify bo.json", "--verify needs --root ROOT, the published root")
    expect_mistake(
      "--root {issued_root}",
      "--root needs --verify FILE, --verify-all FOLDER or a ledger",
    )

    both = "--verify bo.json --root {issued_root}"
    expect_mistake("{both} ledger.csv", "--verify can't be used with a ledger")
    expect_mistake("{both} --secret new", "--verify can't be used with --secret")
    expect_mistake("{both} --out q1", "--verify can't be used with --out")
    expect read_file("new") is none

    for typed in ["", issued_root[..64], issued_root[1..], "{issued_root} quit"] {
      expect_mistake(
        "--verify bo.json --root '{typed}'",
        "--root has to be 64 hex digits, a colon and the total in cents",
      )
    }
  })
}

test "a file that can't be read exits with 2" with scenarios {
  as_holder(() => {
    write_file("mail/bo.json", bo_proof)
    main_host().edit_disk(disk => { disk.denied = ["mail/bo.json"] })
    for (path, reason) in [
      ("x", "no such file or folder"),
      ("mail", "it's a folder"),
      ("mail/bo.json", "access is denied"),
    ] {
      expect run_command("--verify {path} --root {issued_root}")
        == CommandResult { exit_code: 2, stderr: "sumtree: \"{path}\": {reason}\n" }
    }
  })
}

// Puts the round's proofs in batch/, as 1.json to 5.json.
fn write_batch() {
  for at, account in round_accounts { write_file("batch/{at + 1}.json", printed_proof(account)) }
}

test "a whole batch is verified, however its files were wrapped and whatever is beside them"
    with scenarios {
  with_ledger(round_ledger, counting_secret, () => {
    write_batch()
    write_file("batch/3.json", "\u{feff}{wrapped(printed_proof("Bo, Inc."), 15)}")
    for name in ["index.csv", "1.JSON", "1.json.txt", "json", "old/1.json", "old.json/1.json"] {
      write_file("batch/{name}", "forged")
    }

    expect verify_batch() == CommandResult { stdout: round_is_verified }
  })
}

test "a batch that lacks a proof falls short, unless its balance is zero" with scenarios {
  with_ledger(round_ledger, counting_secret, () => {
    write_batch()
    remove_file("batch/4.json")
    expect verify_batch()
      == CommandResult { stdout: round_is_verified.replace("5 proofs", "4 proofs") }

    write_batch()
    remove_file("batch/3.json")
    write_file("batch/3.txt", printed_proof("Bo, Inc."))
    expect verify_batch() == rejected(["the proofs cover 9,996,505 of 9,999,905 cents."])
  })
}

// In a ledger with this root, ann and bo both have 3,400 cents.
const twins_root = "a54f0f4b94fa76594b9b2f7e70996f7c9e4932ec551fc3767dc4a5d2a2b35676:6900"

const twins_ann_proof =
  `{"account":"ann","balance":3400,"left":{"cents":2695,"salt":"Q8OMR3oBvBGWfv4jbqFpIFoAUXa`
    + `jv+z57kBX+HddrUw=","path":[{"side":"right","node":{"sum":1220,"hash":"v+EgXwPJq1/wM6hPx8`
    + `7x8E484sBr1+/ocR63dlqUzzs="}},{"side":"left","node":{"sum":96,"hash":"Uqvy9T1wyecaLgNe+h`
    + `nhIqvPDLQ69i08JR5/CDDfXro="}}]},"right":{"cents":705,"salt":"3W4tu+fU/da9CSiaAXb0ANln8kl`
    + `EaTR32hZJQUhZdqE=","path":[{"side":"left","node":{"sum":4,"hash":"P0nOJO8Ar1LYjiWJF6h82E`
    + `yPh0oSYAkOCXz5IVazQIA="}},{"side":"left","node":{"sum":2180,"hash":"MnODNntuOBMv52AsUipb`
    + `RfLpRzQXXm6oO8H2+tsPK/4="}}]}}`

const twins_cy_proof =
  `{"account":"cy","balance":100,"left":{"cents":96,"salt":"zvnSxBnucx3nF4TEZHjIEtWokZN4cww`
    + `qxGB94Czfcq4=","path":[{"side":"right","node":{"sum":3915,"hash":"zFqunsKXGph8NG9aN5NsAx`
    + `IXhsGTnUQcBm6xsVwgPkk="}}]},"right":{"cents":4,"salt":"xsSx317Y+8+TXSS/PyP76F9TEMKVzPmsB`
    + `BYvusAVEvw=","path":[{"side":"right","node":{"sum":705,"hash":"urK6aqNdcYnHON5n+N+4FS95y`
    + `6wsLg2hlIaKAG+cHMI="}},{"side":"left","node":{"sum":2180,"hash":"MnODNntuOBMv52AsUipbRfL`
    + `pRzQXXm6oO8H2+tsPK/4="}}]}}`

test "a copy of one proof can't stand in for another of the same balance" with scenarios {
  as_holder(() => {
    write_file("batch/ann.json", "{twins_ann_proof}\n")
    write_file("batch/bo.json", "{twins_ann_proof}\n")
    write_file("batch/cy.json", "{twins_cy_proof}\n")
    expect verify_batch(twins_root) == rejected([
      `"bo.json": it repeats the account "ann", from "ann.json".`,
      "the proofs cover 3,500 of 6,900 cents.",
    ])
  })
}

test "every file at fault is named safely, in byte order, even if the total is covered"
    with scenarios {
  with_ledger(round_ledger, counting_secret, () => {
    write_batch()
    for name in ["é", system.decode_file_name([0x80]), "a\nVerified\u{202e}", "Z", ""] {
      write_file("batch/{name}.json", bo_proof)
    }

    write_file("batch/0.json", printed_proof("ann").replace(":120000,", ":120001,"))
    write_file("batch/44.json", printed_proof("issue"))
    write_file("batch/444.json", printed_proof("issue"))
    expect verify_batch() == rejected([
      "\".json\": {other_root}",
      `"0.json": its shares don't add up to its balance.`,
      `"44.json": it repeats the account "issue", from "4.json".`,
      `"444.json": it repeats the account "issue", from "4.json".`,
      "\"Z.json\": {other_root}",
      "\"a\\nVerified\u{fffd}.json\": {other_root}",
      "\"\u{fffd}.json\": {other_root}",
      "\"é.json\": {other_root}",
    ])
  })
}

test "a batch needs a proof, even if the total is zero" with scenarios {
  as_holder(() => {
    write_file("batch/index.csv", "account,file\n")
    expect verify_batch(each(round_root, "{round_root[..64]}:0"))
      == rejected(["there are no proofs."])

    (line, its_root) = homemade_proof("ann")
    write_file("batch/ann.json", line)
    expect verify_batch(its_root) == CommandResult {
      stdout: "Verified: the whole total of 3 cents is covered by 1 proof.\nRoot:     {its_root}\n",
    }
  })
}

test "a mistake beside --verify-all exits with 2" with scenarios {
  with_ledger(round_ledger, counting_secret, () => {
    write_batch()
    expect_mistake("--verify-all batch", "--verify-all needs --root ROOT, the published root")
    expect_mistake(
      "--verify-all batch --root {round_root[..64]}",
      "--root has to be 64 hex digits, a colon and the total in cents",
    )

    both = "--verify-all batch --root {round_root}"
    expect_mistake("{both} ledger.csv", "--verify-all can't be used with a ledger")
    expect_mistake("{both} --secret new", "--verify-all can't be used with --secret")
    expect_mistake("{both} --out q1", "--verify-all can't be used with --out")
    expect_mistake("{both} --verify batch/1.json", "--verify can't be used with --verify-all")
  })
}

test "a batch that can't be read exits with 2, and isn't judged" with scenarios {
  with_ledger(round_ledger, counting_secret, () => {
    write_batch()
    write_file("batch/0.json", "forged")
    main_host().edit_disk(disk => { disk.denied = ["batch/4.json"] })
    for (folder, message) in [
      ("x", `"x": no such file or folder`),
      ("ledger.csv", `"ledger.csv": it isn't a folder`),
      ("batch", `"batch/4.json": access is denied`),
    ] {
      expect run_command("--verify-all {folder} --root {round_root}")
        == CommandResult { exit_code: 2, stderr: "sumtree: {message}\n" }
    }
  })
}

test "a proof is verified after fmt, or after fold and an indent" with scenarios {
  with_ledger(names_ledger, counting_secret, () => {
    line = printed_proof("Ann Lee")
    mailed = each(line.replace(" ", "\n"), indented(wrapped(line, 72), "    "))
    stdout = """
      Verified: "Ann Lee" is counted with 120,000 cents, in a total of 9,999,900 cents.
      Root:     {names_root}

      """
    expect verify_sent(mailed, names_root) == CommandResult { stdout }
    expect run_command("", input: "{mailed}{names_root}\n") == CommandResult { stdout }
  })
}

test "a batch is verified though its files were wrapped and then indented" with scenarios {
  with_ledger(names_ledger, counting_secret, () => {
    write_file("batch/ann.json", indented(wrapped(printed_proof("Ann Lee"), 72), "    "))
    write_file("batch/bo.json", indented(wrapped(printed_proof("bo"), 60), "  "))
    write_file(
      "batch/cy.json",
      indented(printed_proof("Cy van Dam").replace("n D", "n\nD"), "    "),
    )
    expect verify_batch(names_root) == CommandResult {
      stdout: "Verified: the whole total of 9,999,900 cents is covered by 3 proofs.\n"
        + "Root:     {names_root}\n",
    }
  })
}

// What an account is made of, between its first and last letters.
table Piece       | text: Str {
  letter          | "n"
  space           | " "
  spaces          | "   "
  no_break        | "\u{a0}"
  accented        | "ë"
  astral          | "𝄞"
  byte_order_mark | "\u{feff}"
  quote           | "\""
  backslash       | "\\"
  brace           | "}"
}

type Pieces = List<Piece> where it.size <= 12

fn account_of(pieces: [Piece]) -> Text { "A{pieces.map(piece => "{piece.text}").join("")}e" }

// Gives the text to --verify, to --verify-all, and to the prompt in each way that it can be piped.
fn verdicts_on(sent: [u8], its_root: Str) -> List<CommandResult> {
  write_file("batch/sent.json", sent)
  [verify_sent(sent, its_root), verify_batch(its_root)]
    + ["", "verify ", "verify\n"].map(command => {
      run_command("", input: concat([command, sent, "{its_root}\n"]))
    })
}

test "wrapping and indenting a proof makes no difference to its verdict" (
  pieces: Pieces,
  mailing: Mailing,
) with scenarios {
  as_holder(() => {
    (line, its_root) = homemade_proof(account_of(pieces))
    verdicts = verdicts_on("{line}\n", its_root)
    expect verdicts.all(run => run.exit_code == 0)
    expect verdicts_on(mailing.of(line), its_root) == verdicts
  })
}

test "a proof that was wrapped and indented is verified on a terminal" (
  pieces: Pieces,
  mailing: Mailing,
) with scenarios {
  as_holder(() => {
    (line, its_root) = homemade_proof(account_of(pieces))

    // A terminal only passes on text, so it can't have a line that ends inside a character.
    pasted = mailing.of(line).into_text() else return
    app = start_command("", has_terminal: true)
    press(app, "", "sumtree>")
    paste(app, pasted, "Published root:")
    press(app, "{its_root}\r", "Verified:")
  })
}

type Change = letter_added | letter_dropped | balance | shares | sibling_sum | sibling_hash

fn Change.made_to(self, take issued: Proof) -> Proof {
  var changed = issued
  match self {
    :letter_added => changed.account.add("e")
    :letter_dropped => _ = changed.account.pop()
    :balance => changed.balance += 1
    :shares => {
      changed.left.cents += 1
      changed.right.cents -= 1
    }
    :sibling_sum => changed.left.path[0].node.sum += 1
    :sibling_hash => changed.right.path[0].node.hash[0] ^= 1
  }

  changed
}

test "however it's wrapped and indented, a changed proof is rejected, and for the same reason" (
  pieces: Pieces,
  mailing: Mailing,
  change: Change,
) with scenarios {
  account = account_of(pieces)
  with_ledger(quoted_row(account, 1200) + "bo,0\n", () => {
    its_root = printed_root(run_command("ledger.csv"))
    forged = formats.write_proof(change.made_to(formats.read_proof(printed_proof(account))))
    verdicts = verdicts_on("{forged}\n", its_root)
    expect verdicts.all(run => run.exit_code == 1 and run.stdout.is_empty())
    expect verdicts_on(mailing.of(forged), its_root) == verdicts
  })
}

// These widths put no break in place of a space, and leave no space on a line of its own. Either
// would give the very text that the sound proof can have after it's mailed.
test "a space that's added to an account or dropped from it isn't put right" with scenarios {
  as_holder(() => {
    (account, forged) = each(("Ann Lee", "AnnLee"), ("AnnLee", "Ann Lee"), ("Ann Lee", "Ann  Lee"))
    (line, its_root) = homemade_proof(account)
    mailing = Mailing {
      wrap: :by_chars(each(2, 14, 16, 72)),
      indent: each(Indent.all),
      has_crlf: false,
    }

    verdicts = verdicts_on(mailing.of(line.replace(account, forged)), its_root)
    expect verdicts.all(run => run.exit_code == 1 and run.stdout.is_empty())
  })
}
