import ./audit { Audit }
import ./ledger_csv

fn sample() -> (Text, Node) {
  audit = Audit.of(ledger_csv.read("ann,1200\nbo,34\ncy,98765"), [1; 32])
  (write_proof(audit.proof_for("bo") else panic("bo has a row")), audit.root)
}

test "a root reads back" (root: Node) { expect read_root(write_root(root)) == root }

test "a root needs its whole hash and a total that's in range" {
  hash = "ab".repeat(32)
  expect read_root("{hash.upper_ascii()}:5") == Node { hash: [0xab; 32], sum: 5 }
  for text in [
    "",
    hash,
    "{hash}:",
    "{hash}:-5",
    "{hash}:9223372036854775808",
    "ab:5",
    "{hash}ab:5",
  ] {
    expect read_root(text) is none
  }
}

test "a proof with a negative amount can't be read" {
  (text, _) = sample()
  field = each("balance", "cents", "sum")
  expect read_proof(text.replace("\"{field}\":", "\"{field}\":-")) fails json.Error {
    cause: :invalid,
    ..,
  }
}

test "a proof can't carry a second balance to mislead its reader" {
  (text, _) = sample()
  extra = each("balance", "Balance")
  expect read_proof("\{\"{extra}\":99,{text[1..]}") fails json.Error { .. }
}

test "changing any one character of a proof makes it fail" {
  (text, root) = sample()
  expect read_proof(text).verify(root) == :verified
  for at, byte in text.bytes {
    for flip in [u8(1), 2, 32] {
      changed = read_proof("{text[..at]}{Char(byte ^ flip)}{text[at + 1..]}") catch _ { continue }
      expect changed.verify(root) != :verified
    }
  }
}

test "a proof names nobody else" {
  audit = Audit.of(ledger_csv.read("account-ann,1200\naccount-bo,34\naccount-cy,5"), [1; 32])
  text = write_proof(audit.proof_for("account-bo") else panic("bo has a row"))
  expect text.count("account-") == 1
}
