// Judges the text of a proof against a root, and words the verdict.
import json
import ./formats
import ./inclusion { Proof }
import ./messages { Unmet, cents, quoted }
import ./node { Node }
import ./wrapping

// Why something isn't verified.
pub data Rejection { reason: Text }

pub fn Rejection.print(self) { Unmet { message: "NOT verified: {@reason}" }.print() }

// Returns each proof that this can be read as, the likeliest first. Fails if there's none.
pub fn possible_proofs(sent: [u8]) -> List<Proof> {
  claim if succeeds {
    result.size > 0 and every shown in result { is_read_from(wrapping.readings(sent), shown) }
  }

  var found = List<Proof>(), problem = "it isn't UTF-8 text"
  for text in wrapping.readings(sent) {
    _ = found.push_unique(formats.read_proof(text)) catch json.Error(e) { problem = "{e}" }
  }

  if found.is_empty() { fail not_verified("that isn't a proof: {problem}") }
  found
}

spec fn is_read_from(texts: [Text], shown: Proof) -> Bool {
  any text in texts {
    (some(formats.read_proof(text)) catch _ { none }) == shown
  }
}

// Fails with the reason, unless this can be read as a proof that verifies.
pub fn verified_proof(sent: [u8], root: Node) -> Proof {
  claim if succeeds {
    possible_proofs(sent).has(result) and result.verify(root) == :verified
  }

  found = possible_proofs(sent)
  shown = found[1..].first_where(other => other.verify(root) == :verified) else found[0]
  match shown.verify(root) {
    :verified => shown
    :shares_differ_from_balance => fail not_verified("its shares don't add up to its balance.")
    :sum_too_large => fail not_verified("its sums are too large.")
    :other_root => fail not_verified("it was changed, or it was issued from another root.")
  }
}

pub fn print_verified(shown: Proof, root: Node) {
  proved require shown.verify(root) == :verified

  account = quoted(shown.account)
  Console.print(
    "Verified: {account} is counted with {cents(shown.balance)}, in a total of {cents(root.sum)}."
  )
  Console.print("Root:     {formats.write_root(root)}")
}

pub fn not_verified(reason: Str) -> Rejection { Rejection { reason } }
