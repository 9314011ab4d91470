import random
import ./ledger { max_cents }
import ./tree

fn audit_of(balances: [Int], key: Secret = [1; 32]) -> Audit {
  rows = List.filled_by(balances.size, at => Row {
    number: at + 1,
    account: "a{at}",
    cents: balances[at],
  })

  Audit.of(Ledger.of(rows), key)
}

fn Audit.proof_at(self, at: Int) -> Proof { @proof_for("a{at}") else panic("there's such a row") }

// Large and far apart, so that a sum of random shares won't equal one by chance.
fn distinct_balances(count: Size) -> List<Int> {
  List.filled_by(count, at => (at + 1) * 1_000_000_000_007)
}

test "each account's proof shows its balance, and verifies against that root alone" (
  first: u32,
  rest: List<u32>,
) {
  balances = [Int(first)] + rest.map(cents => Int(cents))
  audit = audit_of(balances)
  other_root = audit_of(balances, [2; 32]).root
  expect audit.root.sum == balances.sum()
  expect audit.proof_for("nobody") is none
  for at, cents in balances {
    issued = audit.proof_at(at)
    expect issued.balance == cents
    expect issued.verify(audit.root) == :verified
    expect issued.verify(other_root) == :other_root
  }
}

test "the largest total and the smallest balances are counted" {
  audit = audit_of([0, 1, 2, max_cents - 3])
  expect audit.root.sum == max_cents
  expect audit.proof_at(each(0..4)).verify(audit.root) == :verified
}

test "the order of the rows changes neither the root nor any proof" (
  first: u8,
  rest: List<u8>,
  seed: u64,
) {
  audit = audit_of([Int(first)] + rest.map(cents => Int(cents)))
  var rows = copy audit.ledger.rows, rng = random.new(seed)
  rng.shuffle(edit rows)
  for at, edit row in rows { row.number = at + 1 }
  shuffled = Audit.of(Ledger.of(rows), [1; 32])
  expect shuffled.root == audit.root
  for row in audit.ledger.rows {
    expect shuffled.proof_for(row.account) == audit.proof_for(row.account)
  }
}

// Each path that differs from this one by a sibling that's flipped, dropped or added.
fn reshaped(path: [tree.Sibling]) -> List<List<tree.Sibling>> {
  var paths = List<List<tree.Sibling>>()
  for at, sibling in path {
    var flipped = copy path, dropped = copy path, added = copy path
    flipped[at].side = if sibling.side == :left { :right } else { :left }
    _ = dropped.remove(at)
    added.insert(at, tree.Sibling { ..sibling, node: Node { ..sibling.node, sum: 0 } })
    paths.append([flipped, dropped, added])
  }

  for side in tree.Side.all {
    for at in 0..=path.size {
      var padded = copy path
      padded.insert(at, tree.Sibling { side, node: Node { sum: 0, hash: [0; 32] } })
      paths.push(padded)
    }
  }

  paths
}

test "a sibling can't be flipped, dropped or added, on either path" {
  count = each(1, 2, 7)
  audit = audit_of(distinct_balances(count))
  issued = audit.proof_at(each(0..count))
  for path in reshaped(issued.left.path) {
    expect Proof { ..issued, left: Share { ..issued.left, path } }.verify(audit.root) == :other_root
  }

  for path in reshaped(issued.right.path) {
    expect Proof { ..issued, right: Share { ..issued.right, path } }.verify(audit.root)
      == :other_root
  }
}

test "no sibling's sum is anybody's balance" {
  balances = distinct_balances(each(2, 3, 4, 9, 40))
  audit = audit_of(balances)
  for at in 0..balances.size {
    issued = audit.proof_at(at)
    for sibling in issued.left.path + issued.right.path {
      expect not balances.has(sibling.node.sum)
    }
  }
}

test "a holder's two neighbors are seldom the shares of one account" {
  balances = distinct_balances(128)
  audit = audit_of(balances)
  proofs = List.filled_by(128, at => audit.proof_at(at))
  neighbors = proofs.map(issued => issued.left.path[0].node.sum + issued.right.path[0].node.sum)
  expect neighbors.count(sum => balances.has(sum)) <= 6
}
