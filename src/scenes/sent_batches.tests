// --verify-all: a folder of proofs, which have to cover the whole total.
import system
import server/scenarios { CommandResult, main_host, remove_file, run_command, write_file }
import ../main { as_holder, with_ledger }
import ./helpers { other_root, printed_proof, rejected, verify_batch }
import ./mail { wrapped }
import ./samples {
  bo_proof, counting_secret, homemade_proof, round_accounts, round_is_verified, round_ledger,
  round_root,
}

// Puts the round's proofs in batch/, as 1.json to 5.json.
pub fn write_batch() {
  for at, account in round_accounts { write_file("batch/{at + 1}.json", printed_proof(account)) }
}

test "a whole batch is verified, however its files were wrapped and whatever is beside them"
    with scenarios {
  with_ledger(round_ledger, counting_secret, () => {
    write_batch()
    write_file("batch/3.json", "\u{feff}{wrapped(printed_proof("Bo, Inc."), 15)}")
    for name in ["index.csv", "1.JSON", "1.json.txt", "json", "old/1.json", "old.json/1.json"] {
      write_file("batch/{name}", "forged")
    }

    expect verify_batch() == CommandResult { stdout: round_is_verified }
  })
}

test "a batch that lacks a proof falls short, unless its balance is zero" with scenarios {
  with_ledger(round_ledger, counting_secret, () => {
    write_batch()
    remove_file("batch/4.json")
    expect verify_batch()
      == CommandResult { stdout: round_is_verified.replace("5 proofs", "4 proofs") }

    write_batch()
    remove_file("batch/3.json")
    write_file("batch/3.txt", printed_proof("Bo, Inc."))
    expect verify_batch() == rejected(["the proofs cover 9,996,505 of 9,999,905 cents."])
  })
}

// In a ledger with this root, ann and bo both have 3,400 cents.
const twins_root = "a54f0f4b94fa76594b9b2f7e70996f7c9e4932ec551fc3767dc4a5d2a2b35676:6900"

const twins_ann_proof =
  `{"account":"ann","balance":3400,"left":{"cents":2695,"salt":"Q8OMR3oBvBGWfv4jbqFpIFoAUXa`
    + `jv+z57kBX+HddrUw=","path":[{"side":"right","node":{"sum":1220,"hash":"v+EgXwPJq1/wM6hPx8`
    + `7x8E484sBr1+/ocR63dlqUzzs="}},{"side":"left","node":{"sum":96,"hash":"Uqvy9T1wyecaLgNe+h`
    + `nhIqvPDLQ69i08JR5/CDDfXro="}}]},"right":{"cents":705,"salt":"3W4tu+fU/da9CSiaAXb0ANln8kl`
    + `EaTR32hZJQUhZdqE=","path":[{"side":"left","node":{"sum":4,"hash":"P0nOJO8Ar1LYjiWJF6h82E`
    + `yPh0oSYAkOCXz5IVazQIA="}},{"side":"left","node":{"sum":2180,"hash":"MnODNntuOBMv52AsUipb`
    + `RfLpRzQXXm6oO8H2+tsPK/4="}}]}}`

const twins_cy_proof =
  `{"account":"cy","balance":100,"left":{"cents":96,"salt":"zvnSxBnucx3nF4TEZHjIEtWokZN4cww`
    + `qxGB94Czfcq4=","path":[{"side":"right","node":{"sum":3915,"hash":"zFqunsKXGph8NG9aN5NsAx`
    + `IXhsGTnUQcBm6xsVwgPkk="}}]},"right":{"cents":4,"salt":"xsSx317Y+8+TXSS/PyP76F9TEMKVzPmsB`
    + `BYvusAVEvw=","path":[{"side":"right","node":{"sum":705,"hash":"urK6aqNdcYnHON5n+N+4FS95y`
    + `6wsLg2hlIaKAG+cHMI="}},{"side":"left","node":{"sum":2180,"hash":"MnODNntuOBMv52AsUipbRfL`
    + `pRzQXXm6oO8H2+tsPK/4="}}]}}`

test "a copy of one proof can't stand in for another of the same balance" with scenarios {
  as_holder(() => {
    write_file("batch/ann.json", "{twins_ann_proof}\n")
    write_file("batch/bo.json", "{twins_ann_proof}\n")
    write_file("batch/cy.json", "{twins_cy_proof}\n")
    expect verify_batch(twins_root) == rejected([
      `"bo.json": it repeats the account "ann", from "ann.json".`,
      "the proofs cover 3,500 of 6,900 cents.",
    ])
  })
}

test "every file at fault is named safely, in byte order, even if the total is covered"
    with scenarios {
  with_ledger(round_ledger, counting_secret, () => {
    write_batch()
    for name in ["é", system.decode_file_name([0x80]), "a\nVerified\u{202e}", "Z", ""] {
      write_file("batch/{name}.json", bo_proof)
    }

    write_file("batch/0.json", printed_proof("ann").replace(":120000,", ":120001,"))
    write_file("batch/44.json", printed_proof("issue"))
    write_file("batch/444.json", printed_proof("issue"))
    expect verify_batch() == rejected([
      "\".json\": {other_root}",
      `"0.json": its shares don't add up to its balance.`,
      `"44.json": it repeats the account "issue", from "4.json".`,
      `"444.json": it repeats the account "issue", from "4.json".`,
      "\"Z.json\": {other_root}",
      "\"a\\nVerified\u{fffd}.json\": {other_root}",
      "\"\u{fffd}.json\": {other_root}",
      "\"é.json\": {other_root}",
    ])
  })
}

test "a batch needs a proof, even if the total is zero" with scenarios {
  as_holder(() => {
    write_file("batch/index.csv", "account,file\n")
    expect verify_batch(each(round_root, "{round_root[..64]}:0"))
      == rejected(["there are no proofs."])

    (line, its_root) = homemade_proof("ann")
    write_file("batch/ann.json", line)
    expect verify_batch(its_root) == CommandResult {
      stdout: "Verified: the whole total of 3 cents is covered by 1 proof.\nRoot:     {its_root}\n",
    }
  })
}

test "a batch that can't be read exits with 2, and isn't judged" with scenarios {
  with_ledger(round_ledger, counting_secret, () => {
    write_batch()
    write_file("batch/0.json", "forged")
    main_host().edit_disk(disk => { disk.denied = ["batch/4.json"] })
    for (folder, message) in [
      ("x", `"x": no such file or folder`),
      ("ledger.csv", `"ledger.csv": it isn't a folder`),
      ("batch", `"batch/4.json": access is denied`),
    ] {
      expect run_command("--verify-all {folder} --root {round_root}")
        == CommandResult { exit_code: 2, stderr: "sumtree: {message}\n" }
    }
  })
}
