// A ledger's sum tree, which issues a proof for each account.
import ./blinding { Portion, Secret, Split }
import ./half { Half }
import ./inclusion { Proof, Share }
import ./ledger { Ledger, Row }
import ./node { Node, leaf, parent }
import ./tree { fork }

pub type Audit {
  pub readonly ledger: Ledger,
  pub readonly root: Node,
  splits: List<Split>,
  left: Half,
  right: Half,
}
  claim @root.sum == @ledger.rows.sum(row => row.cents)
  claim parent(@left.tree.top, @right.tree.top) == @root
  claim @splits.size == @ledger.rows.size
    and @left.tree.leaf_count == @splits.size
    and @right.tree.leaf_count == @splits.size
  claim every at, row in @ledger.rows {
    @splits[at].left.cents + @splits[at].right.cents == row.cents
      and @left.has_leaf(at, leaf_for(row.account, @splits[at].left))
      and @right.has_leaf(at, leaf_for(row.account, @splits[at].right))
  }
  claim every at, row in @ledger.rows {
    if row.cents >= 2 {
      @splits[at].left.cents < row.cents and @splits[at].right.cents < row.cents
    }
  }

pub fn Audit.of(take ledger: Ledger, key: Secret) -> Audit {
  claim result.ledger.rows == old ledger.rows

  splits = blinding.split_balances(ledger, key)
  left_leaves =
    List.filled_by(splits.size, at => leaf_for(ledger.rows[at].account, splits[at].left))
  right_leaves =
    List.filled_by(splits.size, at => leaf_for(ledger.rows[at].account, splits[at].right))
  proof halves_add_up(left_leaves, right_leaves, ledger.rows)
  left = Half.of(left_leaves)
  right = Half.of(right_leaves)
  prove left.tree.top.sum + right.tree.top.sum == ledger.total  // So the panic can't happen.
  root = parent(left.tree.top, right.tree.top) else panic("a ledger's total fits")
  Audit { ledger, root, splits, left, right }
}

// The accounts whose leaves a proof's paths come to, whatever account it names.
pub spec fn Audit.left_owner(self, shown: Proof) -> Text {
  claim any row in @ledger.rows { row.account == result }

  @ledger.rows[@left.row_along(shown.left.path)].account
}

pub spec fn Audit.right_owner(self, shown: Proof) -> Text {
  claim any row in @ledger.rows { row.account == result }

  @ledger.rows[@right.row_along(shown.right.path)].account
}

pub fn Audit.proof_for(self, account: Str) -> Proof? {
  claim (result is not none) == any row in @ledger.rows { row.account == account }
  claim if result is some(issued) {
    issued.verify(@root) == :verified and issued.account == account and every row in @ledger.rows {
      if row.account == account { issued.balance == row.cents }
    }
  }

  claim every shown: Proof {
    if result is some(issued) {
      (account != @left_owner(shown) or not fork(issued.left.path, shown.left.path))
        and (account != @right_owner(shown) or not fork(issued.right.path, shown.right.path))
    }
  }

  at = try @ledger.find(account)
  Proof {
    account,
    balance: @ledger.rows[at].cents,
    left: share_in(@left, at, @splits[at].left),
    right: share_in(@right, at, @splits[at].right),
  }
}

fn leaf_for(account: Str, portion: Portion) -> Node { leaf(account, portion.cents, portion.salt) }

fn share_in(half: Half, row: Size, portion: Portion) -> Share {
  Share { cents: portion.cents, salt: portion.salt, path: half.path_from(row) }
}

proof fn halves_add_up(left: [Node], right: [Node], rows: [Row]) {
  require left.size == rows.size and right.size == rows.size
  require every at, row in rows { left[at].sum + right[at].sum == row.cents }
  claim left.sum(each => each.sum) + right.sum(each => each.sum) == rows.sum(row => row.cents)

  if rows.size > 0 {
    last = rows.size - 1
    halves_add_up(left[..last], right[..last], rows[..last])
  }
}
