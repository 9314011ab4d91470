// How much of a root's total is covered by the proofs of a batch.
import ./inclusion { Proof }
import ./messages { quoted }
import ./node { Node }
import ./verdicts { not_verified }

// `files` has the file that each account was counted from.
pub type Coverage { pub readonly root: Node, pub readonly cents: Int, files: Map<Text, Text> }

pub fn Coverage.new(root: Node) -> Coverage { Coverage { root, cents: 0, files: Map() } }

// Fails if the account has already been counted.
pub fn Coverage.add(edit self, file: Str, shown: Proof) {
  if @files.get(shown.account) is some(earlier) {
    fail not_verified("it repeats the account {quoted(shown.account)}, from {quoted(earlier)}.")
  }

  @files[shown.account] = file

  // It would take a SHA-256 collision for this to pass the root's total, let alone overflow.
  @cents += shown.balance
}
