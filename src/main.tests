// Runs the real main on a simulated machine, and tests its options. The tests of all that it then
// does are in scenes/, with a file for each subject.
import server/scenarios { read_file, write_file }
import ./scenes/helpers { expect_mistake }
import ./scenes/samples {
  bo_proof, counting_secret, issued_root, round_ledger, round_root, sample_ledger, sample_secret,
}
import ./scenes/sent_batches { write_batch }

// Plays the scene on an auditor's machine, which has ledger.csv and sumtree.secret.
pub fn with_ledger(ledger: Str = sample_ledger, secret: Str = sample_secret, scene: fn()) {
  scenarios.run(
    main,
    autostart: false,
    files: [("ledger.csv", ledger), ("sumtree.secret", secret)],
    scene,
  )
}

// Plays the scene on a holder's machine, which has no ledger and no secret.
pub fn as_holder(scene: fn()) { scenarios.run(main, autostart: false, scene) }

test "a mistake in the options exits with 2, whatever the file holds" with scenarios {
  with_ledger(() => {
    write_file("bo.json", each("{bo_proof}\n", "forged"))
    expect_mistake("--verify bo.json", "--verify needs --root ROOT, the published root")
    expect_mistake(
      "--root {issued_root}",
      "--root needs --verify FILE, --verify-all FOLDER or a ledger",
    )

    both = "--verify bo.json --root {issued_root}"
    expect_mistake("{both} ledger.csv", "--verify can't be used with a ledger")
    expect_mistake("{both} --secret new", "--verify can't be used with --secret")
    expect_mistake("{both} --out q1", "--verify can't be used with --out")
    expect read_file("new") is none

    for typed in ["", issued_root[..64], issued_root[1..], "{issued_root} quit"] {
      expect_mistake(
        "--verify bo.json --root '{typed}'",
        "--root has to be 64 hex digits, a colon and the total in cents",
      )
    }
  })
}

test "a mistake beside --verify-all exits with 2" with scenarios {
  with_ledger(round_ledger, counting_secret, () => {
    write_batch()
    expect_mistake("--verify-all batch", "--verify-all needs --root ROOT, the published root")
    expect_mistake(
      "--verify-all batch --root {round_root[..64]}",
      "--root has to be 64 hex digits, a colon and the total in cents",
    )

    both = "--verify-all batch --root {round_root}"
    expect_mistake("{both} ledger.csv", "--verify-all can't be used with a ledger")
    expect_mistake("{both} --secret new", "--verify-all can't be used with --secret")
    expect_mistake("{both} --out q1", "--verify-all can't be used with --out")
    expect_mistake("{both} --verify batch/1.json", "--verify can't be used with --verify-all")
  })
}

test "of several mistakes, a missing root comes first, and then an option that clashes"
    with scenarios {
  with_ledger(() => {
    option = each("--verify", "--verify-all")
    expect_mistake("{option} x ledger.csv", "{option} needs --root ROOT, the published root")
    expect_mistake("{option} x --out q1 --root 1", "{option} can't be used with --out")
    expect_mistake("--root 1", "--root needs --verify FILE, --verify-all FOLDER or a ledger")
  })
}
