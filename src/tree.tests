test "every leaf has a short path to the top, in a tree of any shape" {
  count = each(1..=17)
  leaves = List.filled_by(count, at => node.leaf("account {at}", at * at, [0; 32]))
  tree = Tree.of(leaves)
  expect tree.top.sum == (count - 1) * count * (2 * count - 1) / 6
  for position, leaf in leaves {
    path = tree.path_from(position)
    expect climb(leaf, path) == tree.top
    expect (1 << path.size) < 2 * count
  }
}

test "a path whose sums overflow leads nowhere" {
  huge = Sibling { side: :left, node: node.leaf("bo", max_cents, [0; 32]) }
  expect climb(node.leaf("ann", 1, [0; 32]), [huge, huge]) is none
}
