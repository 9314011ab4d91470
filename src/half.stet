// One half of the sum tree, which has a leaf for each row of the ledger.
import ./ledger { max_cents }
import ./node { Node }
import ./tree { Sibling, Tree, end_of, fork }

// `positions` says where each row's leaf is in the tree.
pub type Half { pub readonly tree: Tree, positions: List<Size> }
  claim @positions.size == @tree.leaf_count
  claim every position in @positions { position < @tree.leaf_count }
  claim every position in 0..@tree.leaf_count { @positions.has(position) }

pub spec fn Half.has_leaf(self, row: Int, leaf: Node) -> Bool {
  0 <= row < @positions.size and @tree.leaves()[@positions[row]] == leaf
}

// The row whose leaf a path comes to. Every leaf is some row's.
pub spec fn Half.row_along(self, path: [Sibling]) -> Int {
  claim 0 <= result < @tree.leaf_count

  @positions.find_where(position => position == @tree.position_along(path)) else 0
}

// The leaves are put in the order of their salted hashes, which is a shuffle. So a leaf's neighbor
// has nothing to do with the ledger's order, or with its neighbor in the other half.
pub fn Half.of(leaves: [Node]) -> Half {
  proved require leaves.size > 0 and leaves.sum(leaf => leaf.sum) <= max_cents
  claim result.tree.top.sum == leaves.sum(leaf => leaf.sum)
  claim result.tree.leaf_count == leaves.size
  claim every row, leaf in leaves { result.has_leaf(row, leaf) }

  var order = List.filled_by(leaves.size, row => row)
  order.sort_by(row => leaves[row].hash)

  var positions: List<Size> = List.filled(leaves.size, 0)
  for position, row in order {
    invariant positions.size == leaves.size and every each in positions { each < leaves.size }
    invariant every done in 0..position { order[positions[order[done]]] == order[done] }

    invariant every done in 0..position { positions[order[done]] == done }

    positions[row] = position
  }

  prove every position in 0..leaves.size { positions[order[position]] == position }
  Half { tree: Tree.of(order.map(row => leaves[row])), positions }
}

pub fn Half.path_from(self, row: Size) -> List<Sibling> {
  require row < @tree.leaf_count
  claim every leaf: Node {
    if @has_leaf(row, leaf) { end_of(leaf, result) == @tree.top }
  }

  claim every other: List<Sibling> {
    if @row_along(other) == row { not fork(result, other) }
  }

  @tree.path_from(@positions[row])
}
