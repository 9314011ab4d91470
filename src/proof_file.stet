// Verifies a proof that was sent as a file. All of the file is the sender's, so none of it is ever
// taken for a root or a command.
import io
import unicode
import ./inclusion { Proof }
import ./node { Node }
import ./paste { Paste, line_breaks }
import ./verdicts { Rejection, not_verified, print_verified, verified_proof }

const byte_order_mark = "\u{feff}"

// Prints the verdict, and returns true if the proof is verified.
pub fn verify(path: Path, root: Node) -> Bool uses files.read, Console, Stderr {
  claim (succeeds and result) == print_verified called
  claim if not (succeeds and result) { io.printed() == [] }
  claim before io.read(from, _) { from == path }
  claim before print_verified(shown, against) {
    against == root and any io.read(_, _) returned contents { shown == proof_in(contents, root) }
  }

  shown = proof_in(io.read(path), root) catch Rejection(rejection) {
    rejection.print()
    return false
  }

  print_verified(shown, root)
  true
}

// Fails unless the file holds a proof that verifies, and nothing else.
pub fn proof_in(contents: [u8], root: Node) -> Proof {
  claim if succeeds { result.verify(root) == :verified }

  text = with_whole_chars(contents).into_text()
    else fail not_verified("that isn't a proof: it isn't UTF-8 text")

  // A line of spaces is blank, unless it was cut from a wrapped account. Only the root can tell.
  verified_proof(joined(text, keeps_blank_lines: false), root) catch rejection {
    verified_proof(joined(text, keeps_blank_lines: true), root) catch _ { fail rejection }
  }
}

// A program that wraps by bytes, as `fold` does, may break a line in the middle of a character.
fn with_whole_chars(contents: [u8]) -> List<u8> {
  var mended = List<u8>()
  for byte in contents {
    continues_char = byte is 0x80..=0xbf
    while continues_char and mended.last() is some(last) and line_breaks.has(last) {
      _ = mended.pop()
    }

    mended.push(byte)
  }

  mended
}

fn joined(text: Str, keeps_blank_lines: Bool) -> Text {
  var pasted = Paste.new()
  for line in text.trim_prefix(byte_order_mark).replace("\r", "\n").split('\n') {
    if keeps_blank_lines or not unicode.trim(line).is_empty() { pasted.add(line) }
  }

  // The JSON reader would skip it, though it wasn't at the file's start.
  if pasted.text.starts_with(byte_order_mark) {
    fail not_verified("that isn't a proof: it has a stray byte-order mark")
  }

  pasted.text
}
