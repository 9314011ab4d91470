// Verifies a proof that was sent as a file. All of the file is the sender's, so none of it is ever
// taken for a root or a command.
import io
import ./inclusion { Proof }
import ./node { Node }
import ./verdicts { Rejection, not_verified, print_verified, verified_proof }
import ./wrapping { byte_order_mark }

// Prints the verdict, and returns true if the proof is verified.
pub fn verify(path: Path, root: Node) -> Bool uses files.read, Console, Stderr {
  claim (succeeds and result) == print_verified called
  claim if not (succeeds and result) { io.printed() == [] }
  claim before io.read(from, _) { from == path }
  claim before print_verified(shown, against) {
    against == root and any io.read(_, _) returned contents { shown == proof_in(contents, root) }
  }

  shown = proof_in(io.read(path), root) catch Rejection(rejection) {
    rejection.print()
    return false
  }

  print_verified(shown, root)
  true
}

// Fails unless the file holds a proof that verifies, and nothing else.
pub fn proof_in(contents: [u8], root: Node) -> Proof {
  claim if succeeds { result.verify(root) == :verified }

  // The JSON reader would skip it, though it wasn't at the file's start.
  before = contents.cut('{').0
  if (before.strip_prefix(byte_order_mark) else before).contains(byte_order_mark) {
    fail not_verified("that isn't a proof: it has a stray byte-order mark")
  }

  verified_proof(contents, root)
}
