// Judges the text of a proof against a root, and words the verdict.
import json
import ./formats
import ./inclusion { Proof }
import ./messages { Unmet, cents, quoted }
import ./node { Node }

// Why something isn't verified.
pub data Rejection { reason: Text }

pub fn Rejection.print(self) { Unmet { message: "NOT verified: {@reason}" }.print() }

// Fails with the reason, unless the text is a proof that verifies.
pub fn verified_proof(text: Str, root: Node) -> Proof {
  claim if succeeds {
    result == formats.read_proof(text) and result.verify(root) == :verified
  }

  shown = formats.read_proof(text) catch json.Error(e) {
    fail not_verified("that isn't a proof: {e}")
  }

  match shown.verify(root) {
    :verified => shown
    :shares_differ_from_balance => fail not_verified("its shares don't add up to its balance.")
    :sum_too_large => fail not_verified("its sums are too large.")
    :other_root => fail not_verified("it was changed, or it was issued from another root.")
  }
}

pub fn print_verified(shown: Proof, root: Node) {
  proved require shown.verify(root) == :verified

  account = quoted(shown.account)
  Console.print(
    "Verified: {account} is counted with {cents(shown.balance)}, in a total of {cents(root.sum)}."
  )
  Console.print("Root:     {formats.write_root(root)}")
}

pub fn not_verified(reason: Str) -> Rejection { Rejection { reason } }
