// Why a proof can't be changed. Nothing here runs.
//
// No hash can rule out collisions, so the theorem says where one would be: a changed proof that
// still verified would hash different bytes from the original, at the same step, to the same
// digest.
import sha256 { sha256_of }
import ./inclusion { Proof, Share }
import ./node { Node, leaf, leaf_input, parent, parent_input }
import ./tree { Sibling, end_of, join }

// Of two proofs whose siblings are on the same sides, only one verifies against a root. So the
// account, the balance, the shares, the salts and each sibling's sum and hash are all fixed.
pub proof fn a_changed_proof_fails(issued: Proof, changed: Proof, root: Node) {
  require issued.verify(root) == :verified
  require changed != issued
  require have_same_sides(issued.left.path, changed.left.path)
  require have_same_sides(issued.right.path, changed.right.path)
  claim changed.verify(root) != :verified or proofs_collide(issued, changed)

  if changed.leads_to(root)
      and top_of(issued.account, issued.left) is some(issued_left)
      and top_of(issued.account, issued.right) is some(issued_right)
      and top_of(changed.account, changed.left) is some(changed_left)
      and top_of(changed.account, changed.right) is some(changed_right) {
    parent_fixes_children(issued_left, issued_right, changed_left, changed_right)
    top_fixes_share(issued.account, issued.left, changed.account, changed.left)
    top_fixes_share(issued.account, issued.right, changed.account, changed.right)
  }
}

spec fn have_same_sides(a: [Sibling], b: [Sibling]) -> Bool {
  a.size == b.size and every at in 0..a.size { a[at].side == b[at].side }
}

spec fn collide(a: [u8], b: [u8]) -> Bool { a != b and sha256_of(a) == sha256_of(b) }

spec fn proofs_collide(a: Proof, b: Proof) -> Bool {
  shares_collide(a.account, a.left, b.account, b.left)
    or shares_collide(a.account, a.right, b.account, b.right)
    or (top_of(a.account, a.left) is some(a_left)
      and top_of(a.account, a.right) is some(a_right)
      and top_of(b.account, b.left) is some(b_left)
      and top_of(b.account, b.right) is some(b_right)
      and collide(parent_input(a_left, a_right), parent_input(b_left, b_right)))
}

spec fn top_of(account: Str, share: Share) -> Node? {
  end_of(leaf(account, share.cents, share.salt), share.path)
}

spec fn shares_collide(a_account: Str, a: Share, b_account: Str, b: Share) -> Bool {
  collide(leaf_input(a_account, a.cents, a.salt), leaf_input(b_account, b.cents, b.salt))
    or paths_collide(
      leaf(a_account, a.cents, a.salt),
      a.path,
      leaf(b_account, b.cents, b.salt),
      b.path,
    )
}

spec fn paths_collide(a_start: Node, a: [Sibling], b_start: Node, b: [Sibling]) -> Bool {
  a_last = a.last() else return false
  b_last = b.last() else return false
  a_below = end_of(a_start, a[..a.size - 1]) else return false
  b_below = end_of(b_start, b[..b.size - 1]) else return false
  collide(join_input(a_below, a_last), join_input(b_below, b_last))
    or paths_collide(a_start, a[..a.size - 1], b_start, b[..b.size - 1])
}

spec fn join_input(below: Node, sibling: Sibling) -> [u8] {
  match sibling.side {
    :left => parent_input(sibling.node, below)
    :right => parent_input(below, sibling.node)
  }
}

proof fn parent_fixes_children(a_left: Node, a_right: Node, b_left: Node, b_right: Node) {
  claim if parent(a_left, a_right) is some(top) and parent(b_left, b_right) == top {
    (a_left == b_left and a_right == b_right)
      or collide(parent_input(a_left, a_right), parent_input(b_left, b_right))
  }
}

proof fn end_fixes_path(a_start: Node, a: [Sibling], b_start: Node, b: [Sibling]) {
  require have_same_sides(a, b)
  claim if end_of(a_start, a) is some(end) and end_of(b_start, b) == end {
    (a_start == b_start and a == b) or paths_collide(a_start, a, b_start, b)
  }

  if a.last() is some(a_last)
      and b.last() is some(b_last)
      and end_of(a_start, a[..a.size - 1]) is some(a_below)
      and end_of(b_start, b[..b.size - 1]) is some(b_below) {
    end_fixes_path(a_start, a[..a.size - 1], b_start, b[..b.size - 1])
    parent_fixes_children(a_below, a_last.node, b_below, b_last.node)
    parent_fixes_children(a_last.node, a_below, b_last.node, b_below)
  }
}

proof fn top_fixes_share(a_account: Str, a: Share, b_account: Str, b: Share) {
  require have_same_sides(a.path, b.path)
  claim if top_of(a_account, a) is some(top) and top_of(b_account, b) == top {
    (a_account == b_account and a == b) or shares_collide(a_account, a, b_account, b)
  }

  end_fixes_path(leaf(a_account, a.cents, a.salt), a.path, leaf(b_account, b.cents, b.salt), b.path)
}
