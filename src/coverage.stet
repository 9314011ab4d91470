// How much of a root's total is covered by the proofs of a batch.
import ./inclusion { Proof }
import ./messages { quoted }
import ./node { Node }
import ./verdicts { not_verified }

// `files` has the file that each account was counted from.
pub type Coverage {
  pub readonly root: Node,
  pub readonly cents: Int,
  pub readonly counted: ProofOnly<List<Proof>>,
  files: Map<Text, Text>,
}
  claim @cents == @counted.sum(shown => shown.balance)
  claim every shown in @counted {
    shown.verify(@root) == :verified and @files.has(shown.account)
  }
  claim are_of_different_accounts(@counted)

pub spec fn are_of_different_accounts(proofs: [Proof]) -> Bool {
  every later in 0..proofs.size {
    every earlier in 0..later { proofs[earlier].account != proofs[later].account }
  }
}

pub fn Coverage.new(root: Node) -> Coverage {
  Coverage { root, cents: 0, counted: proof_only([]), files: Map() }
}

// Fails if the account has already been counted.
pub fn Coverage.add(edit self, file: Str, shown: Proof) {
  proved require shown.verify(@root) == :verified
  claim @counted == if succeeds { old @counted + [shown] } else { old @counted }

  if @files.get(shown.account) is some(earlier) {
    fail not_verified("it repeats the account {quoted(shown.account)}, from {quoted(earlier)}.")
  }

  @files[shown.account] = file
  @counted = proof_only(@counted + [shown])

  // It would take a SHA-256 collision for this to pass the root's total, let alone overflow.
  @cents += shown.balance
}
