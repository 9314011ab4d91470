// `export`: what it saves, when it asks, and what it never replaces.
import json
import printf
import server/scenarios {
  CommandResult, main_host, read_file, read_file_bytes, run_command, start_command, write_file,
}
import ../commands
import ../main { with_ledger }
import ./helpers { holder_of, no_ledger, press, printed_proof, rejected, verify_sent }
import ./mail { Mailing, wrapped }
import ./samples {
  Holders, Twin, Twins, cent_bo_proof, cent_ledger, cent_root, cent_summary, counting_secret,
  plain_ledger, plain_root, plain_summary, quoted_row, sample_ledger, sample_root, sample_summary,
}

fn failed_export(reason: Str) -> Text {
  "The export failed: {reason}. Use --out for another folder.\n"
}

test "an export holds the account's proof" with scenarios {
  with_ledger(() => {
    expect printed_proof("ann").starts_with(`{"account":"ann","balance":1200,`)
    expect run_command("ledger.csv", input: "export ann\nYes\n")
      == CommandResult { stdout: sample_summary + "Saved exports/ann.json.\n" }
    expect read_file("exports/ann.json") == printed_proof("ann")

    _ = run_command("ledger.csv --out q1", input: "export Cy & Co/EU\ny\n")
    expect read_file("q1/Cy%20%26%20Co%2FEU.json") == printed_proof("Cy & Co/EU")
  })
}

test "every export verifies against its own root, and no other ledger's" (holders: Holders)
    with scenarios {
  // The marks keep the accounts apart, and keep any spaces at their ends from being dropped.
  var accounts = List<Text>(), ledger = "{sample_ledger}"
  for at, (name, balance) in holders {
    accounts.push("{at}<{printf.replace_control_chars(name)}>")
    ledger.add(quoted_row(accounts[at], balance))
  }

  with_ledger(ledger + "di,1\n", () => {
    for account in accounts + ["bo"] {
      [_, _, root_line, saved] = run_command("ledger.csv", input: "export {account}\ny\n").stdout
          .lines()
        else panic("a summary and an export")
      path = saved.trim_prefix("Saved ").trim_suffix(".")
      run = run_command("--verify {path} --root {root_line.trim_prefix("Root:")}")
      expect run.exit_code == 0 and run.stdout.ends_with("\n{root_line}\n")
      expect run.stdout.starts_with("Verified: {json.quote(account)} is counted")
      expect run_command("--verify {path} --root {sample_root}").exit_code == 1
    }
  })
}

test "an export may follow a batch, and its path is shown without a needless dot" with scenarios {
  with_ledger(cent_ledger, counting_secret, () => {
    answers = "Issued 3 proofs in 2027/./q1.\nSaved 2027/q1/bo.json.\n"
    expect run_command(
      "ledger.csv --root {cent_root} --out 2027/./q1",
      input: "issue\ny\nexport bo\ny\n",
    ) == CommandResult { stdout: cent_summary + answers }
  })
}

test "whatever fails, an export is the old file or the whole proof" with scenarios {
  with_ledger(() => {
    write_file("exports/ann.json", "old")
    run = simulate(() => run_command("ledger.csv", input: "export ann\ny\n"))
    is_saved = read_file("exports/ann.json") == printed_proof("ann")
    expect is_saved or (read_file("exports/ann.json") == "old" and not run.stdout.contains("Saved"))
  })
}

test "a failed export is reported, and the session goes on" with scenarios {
  with_ledger(() => {
    write_file("exports", "a file")
    run = run_command("ledger.csv", input: "export ann\ny\nroot\n")
    expect run.exit_code == 1 and run.stdout == sample_summary + sample_summary
    expect run.stderr.starts_with("The export failed:")
  })
}

test "nothing is saved or replaced without a yes" with scenarios {
  with_ledger(() => {
    answer = each("", "\n", "n\n", "yesterday\n")
    write_file("exports/bo.json", "old")
    for account in ["ann", "bo"] {
      expect run_command("ledger.csv", input: "export {account}\n{answer}")
        == CommandResult { stdout: sample_summary + "Nothing was saved.\n" }
    }

    expect read_file("exports/ann.json") is none
    expect read_file("exports/bo.json") == "old"
  })
}

test "in a pipe, the line after an export that can't be made is still its answer" with scenarios {
  with_ledger(() => {
    // If the answer were run as a command, it would print a balance, end the session or fail.
    answer = each("y", "ann", "quit")
    expect run_command("ledger.csv", input: "export nobody\n{answer}\nroot\n") == CommandResult {
      exit_code: 1,
      stdout: sample_summary + sample_summary,
      stderr: "There's no account \"nobody\". Type help for the commands.\n",
    }

    expect run_command("ledger.csv", input: "export\n{answer}\nroot\n") == CommandResult {
      exit_code: 1,
      stdout: sample_summary + sample_summary,
      stderr: "That command needs an account after it.\n",
    }

    expect run_command("", input: "export ann\n{answer}\nhelp\n")
      == CommandResult { exit_code: 1, stdout: "{commands.help}\n", stderr: no_ledger }

    write_file("exports/bo.json", "old")
    main_host().edit_disk(disk => { disk.denied = ["exports/ann.json"] })
    expect run_command("ledger.csv", input: "export ann\n{answer}\nroot\n") == CommandResult {
      exit_code: 1,
      stdout: sample_summary + sample_summary,
      stderr: "The export failed: \"exports/ann.json\": access is denied\n",
    }
  })
}

test "in a pipe, each export takes one answer, whether it fails, is declined or is saved"
    with scenarios {
  with_ledger(cent_ledger, counting_secret, () => {
    write_file("q1/bo.json", cent_bo_proof.replace(",", ",\n"))
    input = "export nobody\nquit\nexport ann\nn\nexport bo\nYes\n"
    expect run_command("ledger.csv --out q1", input: input) == CommandResult {
      exit_code: 1,
      stdout: cent_summary + "Nothing was saved.\nSaved q1/bo.json.\n",
      stderr: "There's no account \"nobody\". Type help for the commands.\n",
    }

    expect read_file("q1/bo.json") == "{cent_bo_proof}\n"
  })
}

test "on a terminal, nothing is saved or replaced without a yes" with scenarios {
  with_ledger(() => {
    keys = each("\r", "n\r", "\u{3}", "\u{4}")
    write_file("exports/bo.json", "old")
    app = start_command("ledger.csv", has_terminal: true)
    press(app, "export {each("ann", "bo")}\r", "[y/N]")
    press(app, keys, "Nothing was saved.")
    app.type_text("quit\r")
    expect app.wait_for_exit(1s) == 0
    expect read_file("exports/ann.json") is none
    expect read_file("exports/bo.json") == "old"
  })
}

test "on a terminal, an export that can't be made waits for no answer" with scenarios {
  with_ledger(() => {
    app = start_command("ledger.csv", has_terminal: true)
    press(app, "export nobody\r", `There's no account "nobody".`)
    press(app, "ann\r", "has 1,200 cents")
  })
}

test "a file that appears while the question is open is only replaced after another"
    with scenarios {
  with_ledger(() => {
    app = start_command("ledger.csv", has_terminal: true)
    press(app, "export ann\r", `Save the proof for "ann" as exports/ann.json?`)
    write_file("exports/ann.json", "theirs")
    press(app, "y\r", "The export failed")
    press(app, "export ann\r", "exports/ann.json exists. Replace it")
    press(app, "\u{3}", "Nothing was saved.")
    expect read_file("exports/ann.json") == "theirs"

    press(app, "export ann\ry\r", "Saved exports/ann.json.")
    expect read_file("exports/ann.json") == printed_proof("ann")
  })
}

test "an export doesn't replace the secret, even after a yes" with scenarios {
  with_ledger(plain_ledger, counting_secret, () => {
    write_file("bo.json", counting_secret)
    run = run_command("ledger.csv --secret bo.json --out .", input: "export bo\ny\n")
    expect read_file("bo.json") == counting_secret
    expect run == CommandResult {
      exit_code: 1,
      stdout: plain_summary,
      stderr: failed_export("./bo.json is this session's secret"),
    }
  })
}

type Input = secret | ledger

// Ways in which an option can name exports/bo.json. test/export_links.sh tries links.
table Alias  | path: Str {
  plain      | "exports/bo.json"
  roundabout | "./exports/../exports/bo.json"
  other_case | "exports/BO.JSON"
}

test "by whatever name it was given, an export never replaces what the session was loaded from"
    with scenarios {
  with_ledger(plain_ledger, counting_secret, () => {
    (input, alias) = (each(Input.all), each(Alias.all))
    main_host().edit_disk(disk => { disk.ignores_case = alias == :other_case })
    (contents, arguments) = match input {
      :secret => (counting_secret, "ledger.csv --secret {alias.path}")
      :ledger => (plain_ledger, "{alias.path}")
    }

    write_file("exports/bo.json", contents)
    held = each("", "--root {plain_root}")
    run = run_command("{arguments} {held}", input: "export bo\ny\nexport ann\ny\n")
    expect read_file("exports/bo.json") == contents
    expect run == CommandResult {
      exit_code: 1,
      stdout: plain_summary + "Saved exports/ann.json.\n",
      stderr: failed_export("exports/bo.json is this session's {input.name}"),
    }
  })
}

test "an export doesn't replace the ledger, and the line after its yes is a command again"
    with scenarios {
  with_ledger(cent_ledger, counting_secret, () => {
    write_file("bo.json", cent_ledger)
    expect run_command("bo.json --out .", input: "export bo\ny\nbo\n") == CommandResult {
      exit_code: 1,
      stdout: cent_summary + "\"bo\" has 3,400 cents, in row 3.\n",
      stderr: failed_export("./bo.json is this session's ledger"),
    }

    expect read_file("bo.json") == cent_ledger
  })
}

test "on a disk that ignores case, one holder's export doesn't replace another's" with scenarios {
  with_ledger("Ann,5\nann,1200\n", () => {
    main_host().edit_disk(disk => { disk.ignores_case = true })
    run = run_command("ledger.csv", input: "export Ann\ny\nexport ann\ny\n")
    expect holder_of("exports/Ann.json") == "Ann"
    expect run.exit_code == 1
    expect run.stderr == failed_export(`exports/ann.json holds the proof for "Ann"`)
  })
}

test "whatever is exported after it, a saved file stays its own holder's" (
  order: Twins,
  ignores_case: Bool,
) with scenarios {
  with_ledger(Twin.all.map(twin => "{twin.account},5").join("\n"), () => {
    main_host().edit_disk(disk => { disk.ignores_case = ignores_case })
    var saved = List<(Text, Twin)>()
    for twin in order {
      run = run_command("ledger.csv", input: "export {twin.account}\ny\n")
      if run.stdout.cut_text("Saved ").1 is some(path) {
        saved.push((path.trim_suffix(".\n"), twin))
      } else {
        // It may only be refused to spare a file that another holder has.
        expect run.exit_code == 1 and ignores_case
        expect saved.any(
          ((_, other)) => other != twin and other.account.equals_no_case_ascii(twin.account)
        )
      }

      for (path, holder) in saved { expect holder_of(path) == holder.account }
    }
  })
}

test "an export spares a proof that --verify refuses for a stray byte-order mark" with scenarios {
  with_ledger(cent_ledger, counting_secret, () => {
    marked = "\u{feff}\u{feff}{printed_proof("ann")}"
    write_file("exports/bo.json", marked)
    expect run_command("ledger.csv", input: "export bo\ny\n") == CommandResult {
      exit_code: 1,
      stdout: cent_summary,
      stderr: failed_export(`exports/bo.json holds the proof for "ann"`),
    }

    expect read_file("exports/bo.json") == marked
    expect verify_sent(marked, cent_root)
      == rejected(["that isn't a proof: it has a stray byte-order mark"])
  })
}

test "an export doesn't replace another account's proof that was wrapped" with scenarios {
  with_ledger(plain_ledger, counting_secret, () => {
    folded = wrapped(printed_proof("ann"), 80)
    write_file("exports/bo.json", folded)
    run = run_command("ledger.csv", input: "export bo\ny\n")
    expect read_file("exports/bo.json") == folded
    expect run == CommandResult {
      exit_code: 1,
      stdout: plain_summary,
      stderr: failed_export(`exports/bo.json holds the proof for "ann"`),
    }
  })
}

// Accounts that wrapping could make alike.
table Namesake | account: Str | file: Str {
  spaced       | "Ann Lee"    | "exports/Ann%20Lee.json"
  unspaced     | "AnnLee"     | "exports/AnnLee.json"
  wide         | "Ann  Lee"   | "exports/Ann%20%20Lee.json"
  accented     | "Zoë"        | "exports/Zo%C3%AB.json"
}

fn ledger_of(holders: [Namesake], cents: Int) -> Text {
  holders.map(holder => "{holder.account},{cents}\n").join("")
}

test "however a proof was mailed, its own account's export replaces it, and no other's does" (
  holder: Namesake,
  exported: Namesake,
  mailing: Mailing,
  is_of_earlier_root: Bool,
) with scenarios {
  with_ledger(ledger_of(Namesake.all, 5), () => {
    mailed = concat([each("", "\u{feff}"), mailing.of(printed_proof(holder.account))])
    write_file(exported.file, mailed)
    if is_of_earlier_root { write_file("ledger.csv", ledger_of([exported], 6)) }

    run = run_command("ledger.csv", input: "export {exported.account}\ny\n")
    if holder == exported {
      expect run.exit_code == 0 and read_file(exported.file) == printed_proof(exported.account)
    } else {
      expect run.exit_code == 1 and read_file_bytes(exported.file) == mailed
      expect run.stderr == failed_export("{exported.file} holds the proof for \"{holder.account}\"")
    }
  })
}

test "a file that could be either of two holders' proofs is only replaced if the root says whose"
    with scenarios {
  with_ledger(ledger_of(Namesake.all, 5), () => {
    (holder, exported) = (each(Namesake.spaced, :unspaced), each(Namesake.spaced, :unspaced))
    broken = printed_proof(holder.account).replace(holder.account, "Ann\nLee")
    write_file(exported.file, broken)
    is_of_earlier_root = each(false, true)
    if is_of_earlier_root { write_file("ledger.csv", ledger_of(Namesake.all, 6)) }

    run = run_command("ledger.csv", input: "export {exported.account}\ny\n")
    is_kept = holder != exported or is_of_earlier_root
    expect run.exit_code == u8(is_kept) and (read_file(exported.file) == broken) == is_kept
  })
}
