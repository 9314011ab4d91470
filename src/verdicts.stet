// Words the verdict on a proof.
import ./formats
import ./inclusion { Proof }
import ./messages { cents, print_failure, quoted }
import ./node { Node }

// Why something isn't verified.
pub data Rejection { reason: Text }

pub fn Rejection.print(self) { print_failure("NOT verified: {@reason}") }

pub fn print_verified(shown: Proof, root: Node) {
  proved require shown.verify(root) == :verified

  account = quoted(shown.account)
  Console.print(
    "Verified: {account} is counted with {cents(shown.balance)}, in a total of {cents(root.sum)}."
  )
  Console.print("Root:     {formats.write_root(root)}")
}

pub fn not_verified(reason: Str) -> Rejection { Rejection { reason } }
