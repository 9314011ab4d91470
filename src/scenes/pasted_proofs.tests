// `verify`: a proof that's pasted or piped in at the prompt.
import json
import server/scenarios { CommandResult, run_command, start_command }
import ../formats
import ../main { with_ledger }
import ./helpers { expect_no_proof, other_root, paste, press, printed_proof, rejected }
import ./samples {
  ann_is_verified, cent_bo_proof, cent_ledger, cent_root, counting_secret, homemade_proof,
  sample_root, sample_summary,
}

test "a holder verifies a proof without the ledger, however it's pasted" with scenarios {
  with_ledger(() => {
    line = printed_proof("ann")
    for pasted in ["verify\n{line}", "verify {line}", line, "{json.pretty(line.trim())}\n"] {
      expect run_command("", input: "{pasted}{sample_root}\n")
        == CommandResult { stdout: ann_is_verified }
    }
  })
}

test "a proof is pasted on a terminal" with scenarios {
  with_ledger(() => {
    app = start_command("", has_terminal: true)
    press(app, "verify\r", "Proof:")
    paste(app, printed_proof("ann"), "Published root:")
    press(app, "{sample_root}\r", ann_is_verified)
  })
}

test "the root that's typed counts, and Enter stands for the ledger's own" with scenarios {
  with_ledger(() => {
    line = printed_proof("ann")
    expect run_command("ledger.csv", input: "{line}\n")
      == CommandResult { stdout: sample_summary + ann_is_verified }
    expect run_command("ledger.csv", input: "{line}{sample_root}0\n").exit_code == 1
  })
}

test "a proof that isn't verified says why, and exits with 1" with scenarios {
  with_ledger(() => {
    line = printed_proof("ann")
    var huge = formats.read_proof(line)
    huge.right.path[0].node.sum = Int.max_value()
    for (input, reason) in [
      (line.replace(`"ann"`, `"bo"`) + sample_root, other_root),
      (line + sample_root.replace(":99965", ":99964"), other_root),
      (line.replace(":1200,", ":1201,") + sample_root, "its shares don't add up to its balance."),
      (
        line.replace(":1200,", ":-1200,") + sample_root,
        `that isn't a proof: "balance": must be 0 to 9223372036854775807`,
      ),
      ("{formats.write_proof(huge)}\n{sample_root}", "its sums are too large."),
      ("{line}\n", "a root is 64 hex digits, a colon and the total in cents."),
      (line, "a proof and a root are needed."),
    ] {
      expect run_command("", input: input) == rejected([reason])
    }
  })
}

test "a blank line ends an unfinished proof, and the session goes on" with scenarios {
  with_ledger(() => {
    line = printed_proof("ann")
    pasted = json.pretty(line.trim()).lines()
    start = pasted[..each(1, 3, pasted.size - 1)].join("\n")
    run = run_command("", input: "{start}\n{each("", " \t")}\n{sample_root}\n{line}{sample_root}\n")
    expect run.exit_code == 1 and run.stdout == ann_is_verified
    expect run.stderr.starts_with("NOT verified: that isn't a proof:")
    expect run.stderr.lines().size == 1
  })
}

test "a proof that's cut short doesn't swallow its root, or the proof after it" with scenarios {
  with_ledger(() => {
    cut = printed_proof("bo").first_bytes(each(0, 100))
    input = "verify {cut}\n{sample_root}\nverify {printed_proof("ann")}{sample_root}\n"
    expect run_command("", input: input) == CommandResult {
      exit_code: 1,
      stdout: ann_is_verified,
      stderr: "NOT verified: that isn't a whole proof.\n",
    }
  })
}

test "an indented proof is verified after one that was cut short in its salt" with scenarios {
  with_ledger(cent_ledger, counting_secret, () => {
    (cut, pasted) = (cent_bo_proof.first_bytes(100), json.pretty(printed_proof("Di Ng").trim()))
    stdout = """
      Verified: "Di Ng" is counted with 1 cent, in a total of 123,401 cents.
      Root:     {cent_root}

      """
    expect run_command("", input: "verify {cut}\n{cent_root}\nverify\n{pasted}\n{cent_root}\n")
      == CommandResult { ..rejected(["that isn't a whole proof."]), stdout }
  })
}

test "a mistake in the middle of a proof is blamed on it, and the rest isn't run" with scenarios {
  with_ledger(() => {
    pasted = json.pretty(printed_proof("ann").trim()).replace(" 1200,", " 1,200,")
    expect_no_proof(run_command("", input: "{pasted}\n{sample_root}\n"))
  })
}

table Stray | text: Str {
  quote     | "\""
  open      | "\{"
  close     | "}"
  comma     | ","
}

type Damage = cut | drop | insert(Stray)

// The damage is done at a character other than a space, so that it always counts.
fn damaged(text: Str, damage: Damage, pick: u16) -> Text {
  places = List.filled_by(text.size, at => at).filter(at => not text[at].is_space())
  at = places[Int(pick) % places.size]
  match damage {
    :cut => text[..at]
    :drop => text[..at] + text[at + 1..]
    :insert(stray) => text[..at] + stray.text + text[at..]
  }
}

test "however a proof is damaged, it fails, and the one after its root is verified" (
  damage: Damage,
  pick: u16,
  is_pretty: Bool,
) with scenarios {
  with_ledger(() => {
    line = printed_proof("bo")
    first = damaged(if is_pretty { json.pretty(line.trim()) } else { line.trim() }, damage, pick)
    run = run_command(
      "",
      input: "verify {first}\n{sample_root}\nverify {printed_proof("ann")}{sample_root}\n",
    )
    expect run.exit_code == 1 and run.stdout == ann_is_verified
    expect run.stderr.starts_with("NOT verified:")
  })
}

test "a sender's account can't pass for the rest of the line, or steer the terminal"
    with scenarios {
  with_ledger(() => {
    for (account, shown) in [
      (`ann" is counted with 900 cents. "`, `"ann\" is counted with 900 cents. \""`),
      (`ann\`, `"ann\\"`),
      ("ann\r\n\u{1b}[2K", `"ann\r\n\u001b[2K"`),
      ("a\u{7f}\u{9b}\u{202e}\u{2028}z", "\"a\u{fffd}\u{fffd}\u{fffd}\u{fffd}z\""),
    ] {
      (line, its_root) = homemade_proof(account)
      stdout = """
        Verified: {shown} is counted with 3 cents, in a total of 3 cents.
        Root:     {its_root}

        """
      expect run_command("", input: "{line}\n{its_root}\n") == CommandResult { stdout }
    }
  })
}

test "a rejection can't be made to print a line of the sender's" with scenarios {
  with_ledger(() => {
    expect_no_proof(
      run_command("", input: `{"\nVerified: \u001b[1A\u202e":1}` + "\n{sample_root}\n")
    )
  })
}
