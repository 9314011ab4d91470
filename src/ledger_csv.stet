// Reads a ledger from CSV, and words a refusal for the auditor.
import ./ledger { Ledger, Problem, Row, max_cents, offends, owed_by }
import ./ledger_lines {
  are_rows_of, balance_in, comment_is_no_entry, csv_entry_in, entry_in, has_cells,
  header_is_no_entry, is_skipped, is_unreadable, is_unsound, owed_in, passes_limit, says,
  starts_like_comment,
}
import ./line_reader { cells_of, read_entry }

pub data BadRow { number: Int, reason: Text }

pub type Refused = no_accounts | bad_rows(List<BadRow>)

const header: List<Text> = ["account", "balance"]

// Reports every offending row at once, so that the auditor needn't mend them one run at a time.
pub fn read(contents: [u8]) -> Ledger {
  spec lines = contents.parts('\n')
  claim succeeds
    == ((any at in 0..lines.size { not is_skipped(lines, at) })
      and lines.sum(line => balance_in(line)) <= max_cents
      and every at in 0..lines.size { not is_unsound(lines, at) })
  claim if succeeds {
    are_rows_of(lines, result.rows) and result.total == lines.sum(line => balance_in(line))
  }

  // No debt is lost by being taken for a comment, and no comment is counted as a debt.
  claim if succeeds {
    every at in 0..lines.size {
      if csv_entry_in(lines[at]) is some((account, cents)) {
        any row in result.rows { row == Row { number: at + 1, account, cents } }
      }
    }
  }

  claim if succeeds {
    every row in result.rows { not starts_like_comment(lines[row.number - 1]) }
  }

  claim if fails Refused.no_accounts {
    every at in 0..lines.size { is_skipped(lines, at) }
  }

  claim if fails Refused.bad_rows(named) {
    every at in 0..lines.size {
      if is_unsound(lines, at) {
        any bad in named { bad.number == at + 1 }
      }
    }
  }

  claim if fails Refused.bad_rows(named) {
    named.size > 0 and every bad in named {
      is_unsound(lines, bad.number - 1) or passes_limit(lines, bad.number - 1)
    }
  }

  (rows, unreadable) = read_rows(contents)
  proof rows_offend_as_lines_do(lines, rows)
  prove if not unreadable.is_empty() { is_unsound(lines, unreadable[0].number - 1) }
  prove if not rows.is_empty() { not is_skipped(lines, rows[0].number - 1) } by {
    header_is_no_entry(lines[rows[0].number - 1])
  }

  ledger = Ledger.of(rows) catch refusal {
    match refusal {
      :empty if unreadable.is_empty() => fail Refused.no_accounts
      :empty => fail Refused.bad_rows(unreadable)
      :unsound(problems) => fail Refused.bad_rows(unreadable + problems.map(explain))
    }
  }

  if not unreadable.is_empty() { fail Refused.bad_rows(unreadable) }
  prove every row in ledger.rows { not starts_like_comment(lines[row.number - 1]) } by {
    comment_is_no_entry(lines[row.number - 1])
  }

  ledger
}

// Each line is parsed by itself, so that a stray quote can't swallow the rows after it.
fn read_rows(contents: [u8]) -> (List<Row>, List<BadRow>) {
  spec lines = contents.parts('\n')
  claim are_rows_of(lines, result.0)
  claim every at, row in result.0 { owed_by(result.0[..at + 1]) == owed_in(lines[..row.number]) }
  claim result.0.sum(row => row.cents) == lines.sum(line => balance_in(line))
  claim every bad in result.1 { is_unreadable(lines, bad.number - 1) }
  claim every at in 0..lines.size {
    if is_unreadable(lines, at) {
      any bad in result.1 { bad.number == at + 1 }
    }
  }

  var rows = List<Row>(), unreadable = List<BadRow>(), number = 0, has_started = false
  for line in contents.split('\n') {
    invariant 0 <= number <= lines.size and _rest.remaining() == lines[number..]
    invariant has_started == any at in 0..number { has_cells(lines[at]) }
    invariant every row in rows { says(lines, row) and row.number <= number }
    invariant every at in 0..number {
      if entry_in(lines[at]) is not none {
        any row in rows { row.number == at + 1 }
      }
    }

    invariant every later in 0..rows.size {
      every earlier in 0..later { rows[earlier].number < rows[later].number }
    }

    invariant rows.sum(row => row.cents) == lines[..number].sum(each => balance_in(each))
    invariant every bad in unreadable { is_unreadable(lines, bad.number - 1) }
    invariant every at in 0..number {
      if is_unreadable(lines, at) {
        any bad in unreadable { bad.number == at + 1 }
      }
    }

    invariant owed_by(rows) == owed_in(lines[..number])
    invariant every at, row in rows { owed_by(rows[..at + 1]) == owed_in(lines[..row.number]) }

    prove line == lines[number]
    proof header_is_no_entry(line)
    number += 1
    cells = cells_of(line) catch flaw {
      unreadable.push(BadRow { number, reason: flaw.reason })
      continue
    }

    if cells.is_empty() { continue }
    is_header = not has_started and cells.map(cell => cell.lower_ascii()) == header
    has_started = true
    if is_header { continue }
    (account, cents) = read_entry(cells) catch flaw {
      unreadable.push(BadRow { number, reason: flaw.reason })
      continue
    }

    rows.push(Row { number, account, cents })
  }

  prove number == lines.size
  prove every at in 0..lines.size {
    if entry_in(lines[at]) is not none {
      any row in rows { row.number == at + 1 }
    }
  }

  (rows, unreadable)
}

fn explain(problem: Problem) -> BadRow {
  Row { number, account, cents } = problem.row
  reason = match problem.fault {
    :negative => "\"{account}\" has a negative balance, {cents}"
    :repeat(first_row) => "\"{account}\" is already in row {first_row}"
    :total_too_large => "\"{account}\" takes the total past {max_cents} cents"
  }

  BadRow { number, reason }
}

// The reasons are in the order of the rows that they name.
pub fn Refused.reasons(self) -> List<Text> {
  :bad_rows(named) = self else return ["it has no accounts"]
  named.sorted_by(bad => bad.number).map(bad => "row {bad.number}: {bad.reason}")
}

proof fn rows_offend_as_lines_do(lines: [List<u8>], rows: [Row]) {
  require are_rows_of(lines, rows)
  claim every at, row in rows { offends(rows, at) == is_unsound(lines, row.number - 1) }
}
