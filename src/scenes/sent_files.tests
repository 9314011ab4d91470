// --verify: a proof that was sent as a file.
import server/scenarios { CommandResult, main_host, read_file, run_command, write_file }
import ../main { as_holder }
import ./helpers { expect_no_proof, other_root, rejected, verify_sent }
import ./samples {
  ann_proof, bo_is_verified, bo_proof, homemade_proof, issued_root, root_without_bo,
}

test "a file is verified whatever is on standard input, and no secret is made" with scenarios {
  as_holder(() => {
    input = each("", "verify\n{ann_proof}\n{issued_root}\n")
    expect verify_sent("{bo_proof}\n", issued_root, input)
      == CommandResult { stdout: bo_is_verified }
    expect read_file("sumtree.secret") is none
  })
}

test "--root is read as at the prompt" with scenarios {
  as_holder(() => {
    typed = each(issued_root.upper_ascii(), " {issued_root}\u{a0}\r\n")
    expect verify_sent(bo_proof, typed) == CommandResult { stdout: bo_is_verified }
  })
}

test "neither the file nor standard input can choose the root" with scenarios {
  as_holder(() => {
    expect_no_proof(verify_sent("{bo_proof}\n{issued_root}\nquit\n", root_without_bo))
    expect_no_proof(verify_sent("", issued_root, input: "{bo_proof}\n{issued_root}\n"))
    expect verify_sent("{bo_proof}\n", root_without_bo, input: "{issued_root}\n")
      == rejected([other_root])
  })
}

test "a sound proof isn't verified if its file holds anything else" with scenarios {
  as_holder(() => {
    for extra in [issued_root, "quit", "verify", ann_proof, bo_proof, "}", "\u{0}"] {
      expect_no_proof(verify_sent("{bo_proof}\n{extra}\n", issued_root))
      expect_no_proof(verify_sent("{bo_proof}\n\n{extra}", issued_root))
      expect_no_proof(verify_sent("{extra}\n{bo_proof}\n", issued_root))
    }

    expect_no_proof(verify_sent(concat([bo_proof, "\n", [u8(0xff)]]), issued_root))
  })
}

test "a byte that isn't text doesn't pass for the character that replaces it" with scenarios {
  as_holder(() => {
    (line, its_root) = homemade_proof("\u{fffd}")
    expect verify_sent(line, its_root).exit_code == 0
    expect_no_proof(verify_sent(line.bytes.replace("\u{fffd}", [0xff]), its_root))
  })
}

test "a file's verdict is the prompt's, and its text is as safe to print" with scenarios {
  as_holder(() => {
    for (line, its_root) in [
      homemade_proof("ann\" \r\n\u{1b}[2K\u{9b}\u{202e}"),
      (`{"\nVerified: \u001b[1A\u202e":1}`, issued_root),
      (bo_proof.replace(":3400,", ":3401,"), issued_root),
      (bo_proof.replace(":10969,", ":{Int.max_value()},"), issued_root),
    ] {
      expect verify_sent(line, its_root) == run_command("", input: "{line}\n{its_root}\n")
    }
  })
}

test "a file that can't be read exits with 2" with scenarios {
  as_holder(() => {
    write_file("mail/bo.json", bo_proof)
    main_host().edit_disk(disk => { disk.denied = ["mail/bo.json"] })
    for (path, reason) in [
      ("x", "no such file or folder"),
      ("mail", "it's a folder"),
      ("mail/bo.json", "access is denied"),
    ] {
      expect run_command("--verify {path} --root {issued_root}")
        == CommandResult { exit_code: 2, stderr: "sumtree: \"{path}\": {reason}\n" }
    }
  })
}
