// Verifies a proof that was sent as a file. All of the file is the sender's, so none of it is ever
// taken for a root or a command.
import io
import ./node { Node }
import ./sent_proof { proof_in_file }
import ./verdicts { Rejection, print_verified }

// Prints the verdict, and returns true if the proof is verified.
pub fn verify(path: Path, root: Node) -> Bool uses files.read, Console, Stderr {
  claim (succeeds and result) == print_verified called
  claim if not (succeeds and result) { io.printed() == [] }
  claim before io.read(from, _) { from == path }
  claim before print_verified(shown, against) {
    against == root
      and any io.read(_, _) returned contents { shown == proof_in_file(contents, root) }
  }

  shown = proof_in_file(io.read(path), root) catch Rejection(rejection) {
    rejection.print()
    return false
  }

  print_verified(shown, root)
  true
}
