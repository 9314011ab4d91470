// An inclusion proof, and how it's verified.
//
// An account has two leaves, one in each half of the tree, and each holds a share of its balance.
// So the leaf beside an account's is never a whole balance. The root is the parent of the halves,
// which keeps one leaf from being passed off as both shares.
import json { Json }
import ./ledger { Cents }
import ./node { Hash, Node, leaf, parent }
import ./tree { Sibling, climb }

// `path` leads from the share's leaf to the top of its half.
pub data Share { cents: Cents, salt: Hash, path: List<Sibling> }

pub data Proof { account: Text, balance: Cents, left: Share, right: Share }

// Holders keep their proofs, so later versions have to read them.
pub Proof is Json { is_saved = true }

pub type Verdict = verified | shares_differ_from_balance | sum_too_large | other_root

pub fn Proof.verify(self, root: Node) -> Verdict {
  claim (result == :verified) == @leads_to(root)

  if @balance - @left.cents != @right.cents { return :shares_differ_from_balance }
  reached = @root() else return :sum_too_large
  if reached == root { :verified } else { :other_root }
}

pub spec fn Proof.leads_to(self, root: Node) -> Bool {
  @balance == @left.cents + @right.cents
    and tree.end_of(leaf(@account, @left.cents, @left.salt), @left.path) is some(left_top)
    and tree.end_of(leaf(@account, @right.cents, @right.salt), @right.path) is some(right_top)
    and parent(left_top, right_top) == root
}

fn Proof.root(self) -> Node? { parent(try @left.top(@account), try @right.top(@account)) }

fn Share.top(self, account: Str) -> Node? { climb(leaf(account, @cents, @salt), @path) }

// The total that a holder is shown covers their balance and everything that's beside it, so no
// sibling can cancel any of it.
pub proof fn root_covers_balance(shown: Proof, root: Node) {
  require shown.verify(root) == :verified
  claim root.sum
    == shown.balance + (shown.left.path + shown.right.path).sum(sibling => sibling.node.sum)
  claim root.sum >= shown.balance
}
