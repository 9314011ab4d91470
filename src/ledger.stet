// What makes a ledger sound. A tree is only built from a `Ledger`, and only `Ledger.of` makes one.

pub const max_cents = 9_223_372_036_854_775_807

pub type Cents = Int where 0 <= it <= max_cents

// A row as it was written, which may be unsound. `number` is where the auditor will find it.
pub data Row { number: Int, account: Text, cents: Int }

pub type Fault = negative | repeat(first_row: Int) | total_too_large

pub data Problem { row: Row, fault: Fault }

pub type Refusal = empty | unsound(List<Problem>)

pub type Ledger {
  pub readonly rows: List<Row>,
  pub readonly total: Cents,
  indexes: Map<Text, Size>,
}
  claim @rows.size > 0 and every row in @rows { row.cents >= 0 }
  claim @total == @rows.sum(row => row.cents)
  claim every at, row in @rows { @indexes.get(row.account) == at }
  claim every account, at in @indexes { at < @rows.size and @rows[at].account == account }

// Whether the row at this index is negative, or has the account of an earlier one.
pub spec fn offends(rows: [Row], at: Int) -> Bool {
  0 <= at < rows.size
    and (rows[at].cents < 0 or any earlier in 0..at { rows[earlier].account == rows[at].account })
}

pub spec fn names(problems: [Problem], row: Row) -> Bool {
  any problem in problems { problem.row == row }
}

// Whether it's fair to blame the row at this index for this fault.
pub spec fn has_fault(rows: [Row], at: Int, fault: Fault) -> Bool {
  0 <= at < rows.size and match fault {
    :negative => rows[at].cents < 0
    :repeat(first_row) => any earlier in 0..at {
      rows[earlier].account == rows[at].account and rows[earlier].number == first_row
    }
    :total_too_large => rows[at].cents > 0 and owed_by(rows[..at + 1]) > max_cents
  }
}

pub spec fn owed_by(rows: [Row]) -> Int { rows.sum(row => max(row.cents, 0)) }

pub fn Ledger.of(take rows: List<Row>) -> Ledger {
  spec given = old rows
  claim succeeds
    == (given.size > 0
      and given.sum(row => row.cents) <= max_cents
      and every at in 0..given.size { not offends(given, at) })
  claim if succeeds { result.rows == given }
  claim if fails Refusal.empty { given.size == 0 }
  claim if fails Refusal.unsound(problems) {
    every at in 0..given.size {
      if offends(given, at) { names(problems, given[at]) }
    }
  }

  claim if fails Refusal.unsound(problems) {
    problems.size > 0 and every problem in problems {
      any at in 0..given.size {
        given[at] == problem.row and has_fault(given, at, problem.fault)
      }
    }
  }

  if rows.is_empty() { fail Refusal.empty }

  var indexes = Map<Text, Size>(), problems = List<Problem>(), total: Cents = 0
  for at, row in rows {
    invariant every account, first in indexes { first < at and rows[first].account == account }
    invariant every done in 0..at { indexes.has(rows[done].account) }
    invariant total <= owed_by(rows[..at])

    invariant every problem in problems {
      any done in 0..at {
        rows[done] == problem.row and has_fault(rows, done, problem.fault)
      }
    }

    invariant if problems.is_empty() {
      total == rows[..at].sum(each => each.cents)
        and every done in 0..at { indexes.get(rows[done].account) == done }
    }

    if indexes.get(row.account) is some(first) {
      problems.push(Problem { row, fault: :repeat(rows[first].number) })
    } else {
      indexes[row.account] = at
    }

    if row.cents < 0 {
      problems.push(Problem { row, fault: :negative })
    } else if row.cents > max_cents - total {
      problems.push(Problem { row, fault: :total_too_large })
    } else {
      total += row.cents
    }
  }

  if not problems.is_empty() { fail Refusal.unsound(problems) }

  Ledger { rows, total, indexes }
}

// Returns the index of the account's row.
pub fn Ledger.find(self, account: Str) -> Size? {
  claim (result is not none) == any row in @rows { row.account == account }
  claim if result is some(at) { at < @rows.size and @rows[at].account == account }

  @indexes.get(account)
}
