import ./ledger { max_cents }

// A tree of four leaves, put together by hand: ann's shares are 700 and 500, and bo's 30 and 4.
fn sample() -> (Proof, Node) {
  bo_left = leaf("bo", 30, [3; 32])
  bo_right = leaf("bo", 4, [4; 32])
  left_top = parent(leaf("ann", 700, [1; 32]), bo_left) else panic("the sum fits")
  right_top = parent(bo_right, leaf("ann", 500, [2; 32])) else panic("the sum fits")
  issued = Proof {
    account: "ann",
    balance: 1200,
    left: Share { cents: 700, salt: [1; 32], path: [Sibling { side: :right, node: bo_left }] },
    right: Share { cents: 500, salt: [2; 32], path: [Sibling { side: :left, node: bo_right }] },
  }

  (issued, parent(left_top, right_top) else panic("the sum fits"))
}

test "a proof verifies against its root, and needs both its hash and its total" {
  (issued, root) = sample()
  expect issued.verify(root) == :verified
  expect issued.verify(Node { ..root, sum: 1233 }) == :other_root
  expect issued.verify(Node { ..root, hash: [0; 32] }) == :other_root
}

test "the balance has to be the sum of the shares" {
  (issued, root) = sample()
  expect Proof { ..issued, balance: 1201 }.verify(root) == :shares_differ_from_balance
}

test "one share can't be counted twice" {
  (issued, root) = sample()
  expect Proof { ..issued, balance: 1400, right: issued.left }.verify(root) == :other_root
}

test "a cent can't be moved to a sibling, though the total stays the same" {
  (issued, root) = sample()
  var changed = Proof { ..issued, balance: 1199 }
  changed.left.cents -= 1
  changed.left.path[0].node.sum += 1
  expect changed.verify(root) == :other_root
}

test "a sibling can't wrap the sum around" {
  (issued, root) = sample()
  var changed = copy issued
  changed.left.path[0].node.sum = max_cents
  expect changed.verify(root) == :sum_too_large
}
