// A balanced sum tree, and the paths that lead from its leaves to its top.
import ./ledger { max_cents }
import ./node { Node, parent }

pub type Side = left | right

pub data Sibling { side: Side, node: Node }

type Below = nothing | children(Tree, Tree)

// Every subtree is a Tree too, so this claim holds at every node.
pub type Tree { pub readonly top: Node, pub readonly leaf_count: Size, below: Below }
  claim @leaf_count > 0
  claim match @below {
    :nothing => @leaf_count == 1
    :children(left, right) => @top.sum == left.top.sum + right.top.sum
      and parent(left.top, right.top) == @top
      and @leaf_count == left.leaf_count + right.leaf_count
  }

pub spec fn Tree.leaves(self) -> [Node] {
  claim result.size == @leaf_count

  match @below {
    :nothing => [@top]
    :children(left, right) => left.leaves() + right.leaves()
  }
}

// The node that a path leads to, or none if a sum on the way is too large.
pub spec fn end_of(start: Node, path: [Sibling]) -> Node? {
  claim if result is some(end) { end.sum == start.sum + path.sum(sibling => sibling.node.sum) }

  last = path.last() else return start
  join(try end_of(start, path[..path.size - 1]), last)
}

// Whether two paths, followed down from the top, come to a node where they go different ways.
pub spec fn fork(a: [Sibling], b: [Sibling]) -> Bool {
  a_last = a.last() else return false
  b_last = b.last() else return false
  a_last.side != b_last.side or fork(a[..a.size - 1], b[..b.size - 1])
}

// The position of the leaf that any path comes to, followed down from the top. If it ends above the
// leaves, that's the first leaf below its end.
pub spec fn Tree.position_along(self, path: [Sibling]) -> Int {
  claim 0 <= result < @leaf_count

  :children(left, right) = @below else return 0
  last = path.last() else return 0
  match last.side {
    :right => left.position_along(path[..path.size - 1])
    :left => left.leaf_count + right.position_along(path[..path.size - 1])
  }
}

pub fn Tree.of(leaves: [Node]) -> Tree {
  proved require leaves.size > 0 and leaves.sum(leaf => leaf.sum) <= max_cents
  claim result.leaves() == leaves
  claim result.top.sum == leaves.sum(leaf => leaf.sum)

  if leaves.size == 1 {
    return Tree { top: leaves[0], leaf_count: 1, below: :nothing }
  }

  middle = leaves.size / 2
  left = Tree.of(leaves[..middle])
  right = Tree.of(leaves[middle..])
  prove left.top.sum + right.top.sum <= max_cents  // So the panic can't happen.
  top = parent(left.top, right.top) else panic("the total of the leaves fits")
  Tree { top, leaf_count: leaves.size, below: :children(left, right) }
}

// Returns the siblings on the way up from the leaf at this position, lowest first.
pub fn Tree.path_from(self, position: Size) -> List<Sibling> {
  require position < @leaf_count
  claim end_of(@leaves()[position], result) == @top
  claim every other: List<Sibling> {
    if @position_along(other) == position { not fork(result, other) }
  }

  :children(left, right) = @below else return []
  if position < left.leaf_count {
    left.path_from(position) + [Sibling { side: :right, node: right.top }]
  } else {
    right.path_from(position - left.leaf_count) + [Sibling { side: :left, node: left.top }]
  }
}

pub fn climb(start: Node, path: [Sibling]) -> Node? {
  claim result == end_of(start, path)

  var reached: Node? = start
  for at, sibling in path {
    invariant reached == end_of(start, path[..at])

    if reached is some(below) { reached = join(below, sibling) }
  }

  reached
}

pub fn join(below: Node, sibling: Sibling) -> Node? {
  match sibling.side {
    :left => parent(sibling.node, below)
    :right => parent(below, sibling.node)
  }
}
