// Reads the bytes that someone sent as a proof: at the prompt, in a file that's to be verified, or
// in a file that an export would replace.
//
// They may have been wrapped on their way, so they can have several readings (wrapping.stet). A
// root decides among those.
import json
import ./formats
import ./inclusion { Proof }
import ./node { Node }
import ./verdicts { Rejection, not_verified }
import ./wrapping

const byte_order_mark = "\u{feff}"

// Fails with the reason, unless this can be read as a proof that verifies.
pub fn verified_proof(sent: [u8], root: Node) -> Proof {
  claim if succeeds {
    possible_proofs(sent).has(result) and result.verify(root) == :verified
  }

  // Any reading may be the one that was issued. If none verifies, the likeliest gives the reason,
  // so judging that one last means that none is hashed twice.
  found = possible_proofs(sent)
  (likeliest, others) = (found[0], found[1..])
  if others.first_where(other => other.verify(root) == :verified) is some(sure) { return sure }
  match likeliest.verify(root) {
    :verified => likeliest
    :shares_differ_from_balance => fail not_verified("its shares don't add up to its balance.")
    :sum_too_large => fail not_verified("its sums are too large.")
    :other_root => fail not_verified("it was changed, or it was issued from another root.")
  }
}

// The same for a file, which has to hold the proof and nothing else.
pub fn proof_in_file(contents: [u8], root: Node) -> Proof {
  claim if succeeds { result.verify(root) == :verified }

  if has_stray_byte_order_mark(contents) {
    fail not_verified("that isn't a proof: it has a stray byte-order mark")
  }

  verified_proof(contents, root)
}

// Returns the accounts whose proof this may be, the likeliest first. With a break in its account, a
// proof for another root may be Ann Lee's or AnnLee's.
//
// This is more lenient than `proof_in_file`, since a proof is worth keeping even if its file has a
// stray byte-order mark.
pub fn possible_holders(sent: [u8], root: Node) -> List<Text> {
  found = possible_proofs(sent) catch Rejection(_) { return [] }
  if found.first_where(held => held.verify(root) == :verified) is some(sure) {
    return [sure.account]
  }

  found.map(held => held.account)
}

// Returns each proof that this can be read as, the likeliest first. Fails if there's none.
fn possible_proofs(sent: [u8]) -> List<Proof> {
  claim if succeeds {
    result.size > 0 and every shown in result { is_read_from(readings(sent), shown) }
  }

  // The last reading's error is the one to report. An earlier one may only be about a space that
  // was put in place of a break.
  var found = List<Proof>(), problem = "it isn't UTF-8 text"
  for text in readings(sent) {
    _ = found.push_unique(formats.read_proof(text)) catch json.Error(e) { problem = "{e}" }
  }

  if found.is_empty() { fail not_verified("that isn't a proof: {problem}") }
  found
}

spec fn is_read_from(texts: [Text], shown: Proof) -> Bool {
  any text in texts {
    (some(formats.read_proof(text)) catch _ { none }) == shown
  }
}

// An editor may have put a byte-order mark at the start. It's dropped once the characters are
// whole, since wrapping may have broken it too.
fn readings(sent: [u8]) -> List<Text> {
  wrapping.unindented(sent)
    .flat_map(lines => wrapping.unwrapped(lines.trim_prefix(byte_order_mark)))
}

// The JSON reader skips a mark of its own accord, so it would let one pass that isn't at the start.
fn has_stray_byte_order_mark(sent: [u8]) -> Bool {
  before = sent.cut('{').0
  (before.strip_prefix(byte_order_mark) else before).contains(byte_order_mark)
}
