// Verifies a proof that was sent as a file. All of the file is the sender's, so none of it is ever
// taken for a root or a command.
import io
import ./inclusion { Proof }
import ./messages { Unmet }
import ./node { Node }
import ./paste { Paste }
import ./verdicts { not_verified, print_verified, verified_proof }

const byte_order_mark = "\u{feff}"

// Prints the verdict, and returns true if the proof is verified.
pub fn verify(path: Path, root: Node) -> Bool {
  shown = proof_in(io.read(path), root) catch Unmet(unmet) {
    unmet.print()
    return false
  }

  print_verified(shown, root)
  true
}

// Fails unless the file holds a proof that verifies, and nothing else.
fn proof_in(contents: [u8], root: Node) -> Proof {
  text = contents.utf8() else fail not_verified("that isn't a proof: it isn't UTF-8 text")
  verified_proof(joined(text.trim_prefix(byte_order_mark)), root)
}

fn joined(lines: Str) -> Text {
  var pasted = Paste.new()
  pasted.add(lines)
  pasted.text
}
