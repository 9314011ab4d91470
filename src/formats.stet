// How a root and a proof are written for others, and read back.
import codec
import json
import ./inclusion { Proof }
import ./ledger { Cents }
import ./node { Hash, Node }

// A root is published as HASH:TOTAL, with the hash in hex and the total in cents.
pub fn write_root(root: Node) -> Text { "{codec.hex(root.hash)}:{root.sum}" }

pub fn read_root(text: Str) -> Node? {
  (hash, total) = text.cut(':')
  Node { hash: try read_hash(hash), sum: try Cents.of(try (try total).parse_digits(10)) }
}

// Reads 64 hex digits.
pub fn read_hash(text: [u8]) -> Hash? {
  bytes = try codec.from_hex(text)
  if bytes.size != 32 { return none }
  var hash: Hash = [0; 32]
  for at, byte in bytes { hash[at] = byte }
  hash
}

// A proof is one line of JSON. It leaves out the root, which a holder should get from where it's
// published, and not from whoever sent the proof.
pub fn write_proof(issued: Proof) -> Text {
  claim read_proof(result) == issued

  json.encode(issued)
}

// Fails on a negative amount, which is outside `Cents`.
pub fn read_proof(text: Str) -> Proof { json.decode_strict<Proof>(text) }
