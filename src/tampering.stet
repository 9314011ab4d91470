// Why a proof can't be changed. Nothing here runs.
//
// No hash can rule out collisions, so each theorem says where one would be: a changed proof that
// still verified would hash different bytes from the original, at the same step, to the same
// digest.
import sha256 { sha256_of }
import ./audit { Audit }
import ./inclusion { Proof, Share }
import ./node { Node, leaf, leaf_input, parent, parent_input }
import ./tree { Sibling, end_of, fork, join }

// Against an audit's root, only the proofs that it issues verify. That rules out every change,
// including a sibling that's added, dropped or moved to the other side.
pub proof fn only_issued_proofs_verify(audit: Audit, shown: Proof) {
  require shown.verify(audit.root) == :verified
  claim audit.proof_for(audit.left_owner(shown)) is some(left)
    and audit.proof_for(audit.right_owner(shown)) is some(right)
    and left.verify(audit.root) == :verified
    and right.verify(audit.root) == :verified
    and (audit.proof_for(shown.account) == shown
      or proofs_collide(left, shown)
      or proofs_collide(right, shown))

  if audit.proof_for(audit.left_owner(shown)) is some(left)
      and audit.proof_for(audit.right_owner(shown)) is some(right)
      and left.verify(audit.root) == :verified
      and right.verify(audit.root) == :verified
      and not proofs_collide(left, shown)
      and not proofs_collide(right, shown) {
    root_fixes_shares(left, shown, audit.root)
    root_fixes_shares(right, shown, audit.root)

    // Both leaves name the shown account, and it has only one row.
    prove left == right
  }
}

// Of two proofs whose siblings are on the same sides, only one verifies against a root. So the
// account, the balance, the shares, the salts and each sibling's sum and hash are all fixed.
pub proof fn a_changed_proof_fails(issued: Proof, changed: Proof, root: Node) {
  require issued.verify(root) == :verified
  require changed != issued
  require have_same_sides(issued.left.path, changed.left.path)
  require have_same_sides(issued.right.path, changed.right.path)
  claim changed.verify(root) != :verified or proofs_collide(issued, changed)

  same_sides_never_fork(issued.left.path, changed.left.path)
  same_sides_never_fork(issued.right.path, changed.right.path)
  if changed.verify(root) == :verified and not proofs_collide(issued, changed) {
    root_fixes_shares(issued, changed, root)
  }
}

// However a custodian made its root, it can't show two holders the same money.
pub proof fn two_holders_are_both_counted(a: Proof, b: Proof, root: Node) {
  require a.verify(root) == :verified and b.verify(root) == :verified
  require a.account != b.account
  claim root.sum >= a.balance + b.balance or proofs_collide(a, b)

  if not proofs_collide(a, b) { root_fixes_shares(a, b, root) }
}

spec fn have_same_sides(a: [Sibling], b: [Sibling]) -> Bool {
  a.size == b.size and every at in 0..a.size { a[at].side == b[at].side }
}

spec fn collide(a: [u8], b: [u8]) -> Bool { a != b and sha256_of(a) == sha256_of(b) }

spec fn proofs_collide(a: Proof, b: Proof) -> Bool {
  shares_collide(a.account, a.left, b.account, b.left)
    or shares_collide(a.account, a.right, b.account, b.right)
    or (top_of(a.account, a.left) is some(a_left)
      and top_of(a.account, a.right) is some(a_right)
      and top_of(b.account, b.left) is some(b_left)
      and top_of(b.account, b.right) is some(b_right)
      and collide(parent_input(a_left, a_right), parent_input(b_left, b_right)))
}

spec fn top_of(account: Str, share: Share) -> Node? {
  end_of(leaf(account, share.cents, share.salt), share.path)
}

spec fn shares_collide(a_account: Str, a: Share, b_account: Str, b: Share) -> Bool {
  walks_collide(walk_of(a_account, a), walk_of(b_account, b))
}

// A way up from a leaf, whose hash was made from the bytes in `input`.
spec data Walk { input: List<u8>, start: Node, path: List<Sibling> }

spec fn walk_of(account: Str, share: Share) -> Walk {
  Walk {
    input: leaf_input(account, share.cents, share.salt),
    start: leaf(account, share.cents, share.salt),
    path: share.path,
  }
}

spec fn Walk.end(self) -> Node? { end_of(@start, @path) }

spec fn Walk.shorter(self) -> Walk { Walk { ..self, path: @path[..max(@path.size - 1, 0)] } }

// The bytes that are hashed to make the node where it ends.
spec fn Walk.last_input(self) -> [u8] {
  if @path.last() is some(last) and @shorter().end() is some(below) {
    join_input(below, last)
  } else {
    @input
  }
}

// Steps down both from their ends, and compares what each hashes.
spec fn walks_collide(a: Walk, b: Walk) -> Bool {
  decreases a.path.size

  collide(a.last_input(), b.last_input())
    or (a.path.size > 0 and b.path.size > 0 and walks_collide(a.shorter(), b.shorter()))
}

spec fn join_input(below: Node, sibling: Sibling) -> [u8] {
  match sibling.side {
    :left => parent_input(sibling.node, below)
    :right => parent_input(below, sibling.node)
  }
}

proof fn parent_fixes_children(a_left: Node, a_right: Node, b_left: Node, b_right: Node) {
  claim if parent(a_left, a_right) is some(top) and parent(b_left, b_right) == top {
    (a_left == b_left and a_right == b_right)
      or collide(parent_input(a_left, a_right), parent_input(b_left, b_right))
  }
}

spec fn Walk.starts_at_leaf(self) -> Bool {
  @start.hash[..] == sha256_of(@input) and @input.first() == 0
}

proof fn end_is_hashed(walk: Walk) {
  require walk.starts_at_leaf()
  claim if walk.end() is some(end) {
    end.hash[..] == sha256_of(walk.last_input())
      and (walk.last_input().first() == 0) == (walk.path.size == 0)
  }
}

proof fn end_fixes_walk(a: Walk, b: Walk) {
  require a.starts_at_leaf() and b.starts_at_leaf()
  require a.end() is some(reached) and b.end() == reached
  require not walks_collide(a, b)
  claim if fork(a.path, b.path) {
    a.end() is some(end) and end.sum >= a.start.sum + b.start.sum
  } else {
    a.input == b.input and a.path == b.path
  }

  decreases a.path.size

  end_is_hashed(a)
  end_is_hashed(b)
  prove a.last_input() == b.last_input()
  if a.path.last() is some(a_last)
      and b.path.last() is some(b_last)
      and a.shorter().end() is some(a_below)
      and b.shorter().end() is some(b_below) {
    if a_last.side == b_last.side {
      parent_fixes_children(a_below, a_last.node, b_below, b_last.node)
      prove a_below == b_below and a_last == b_last
      end_fixes_walk(a.shorter(), b.shorter())
    } else {
      parent_fixes_children(a_below, a_last.node, b_last.node, b_below)
      parent_fixes_children(a_last.node, a_below, b_below, b_last.node)
      prove a_last.node == b_below
      prove a_below.sum >= a.start.sum and b_below.sum >= b.start.sum
    }
  }
}

// Two shares that lead to one node are the same leaf, or else that node's sum covers them both.
proof fn top_fixes_share(a_account: Str, a: Share, b_account: Str, b: Share) {
  require leaf(a_account, a.cents, a.salt) returns _ and leaf(b_account, b.cents, b.salt) returns _
  require top_of(a_account, a) is some(reached) and top_of(b_account, b) == reached
  require not shares_collide(a_account, a, b_account, b)
  claim if fork(a.path, b.path) {
    top_of(a_account, a) is some(top) and top.sum >= a.cents + b.cents
  } else {
    a_account == b_account and a == b
  }

  end_fixes_walk(walk_of(a_account, a), walk_of(b_account, b))
}

// Says, of two proofs that verify against one root, what `top_fixes_share` does of each half.
proof fn root_fixes_shares(a: Proof, b: Proof, root: Node) {
  require a.verify(root) returns _ and b.verify(root) returns _
  require a.leads_to(root) and b.leads_to(root)
  require not proofs_collide(a, b)
  claim fork(a.left.path, b.left.path) or (a.account == b.account and a.left == b.left)
  claim fork(a.right.path, b.right.path) or (a.account == b.account and a.right == b.right)
  claim a.account == b.account or root.sum >= a.balance + b.balance

  if top_of(a.account, a.left) is some(a_left)
      and top_of(a.account, a.right) is some(a_right)
      and top_of(b.account, b.left) is some(b_left)
      and top_of(b.account, b.right) is some(b_right) {
    parent_fixes_children(a_left, a_right, b_left, b_right)
    top_fixes_share(a.account, a.left, b.account, b.left)
    top_fixes_share(a.account, a.right, b.account, b.right)
  }
}

proof fn same_sides_never_fork(a: [Sibling], b: [Sibling]) {
  require have_same_sides(a, b)
  claim not fork(a, b)

  if a.size > 0 { same_sides_never_fork(a[..a.size - 1], b[..b.size - 1]) }
}
