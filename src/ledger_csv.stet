// Reads a ledger from CSV, and words a refusal for the auditor.
import csv
import unicode
import ./ledger { Ledger, Problem, Row, max_cents }

// The reasons are in the order of the rows that they name.
pub data Refused { reasons: List<Text> }

data BadRow { number: Int, reason: Text }

const header: List<Text> = ["account", "balance"]

// Reports every offending row at once, so that the auditor needn't mend them one run at a time.
pub fn read(contents: [u8]) -> Ledger {
  (rows, unreadable) = read_rows(contents)
  ledger = Ledger.of(rows) catch refusal {
    match refusal {
      :empty if unreadable.is_empty() => fail Refused { reasons: ["it has no accounts"] }
      :empty => fail refused_for(unreadable)
      :unsound(problems) => fail refused_for(unreadable + problems.map(explain))
    }
  }

  if not unreadable.is_empty() { fail refused_for(unreadable) }

  ledger
}

// Each line is parsed by itself, so that a stray quote can't swallow the rows after it.
fn read_rows(contents: [u8]) -> (List<Row>, List<BadRow>) {
  var rows = List<Row>(), unreadable = List<BadRow>(), number = 0, has_started = false
  for line in contents.split('\n') {
    number += 1
    cells = cells_of(number, line.trim()) catch bad {
      unreadable.push(bad)
      continue
    }

    if cells.is_empty() { continue }
    is_header = not has_started and cells.map(cell => cell.lower_ascii()) == header
    has_started = true
    if not is_header {
      rows.push(row_of(number, cells)) catch bad { unreadable.push(bad) }
    }
  }

  (rows, unreadable)
}

// A blank line has no cells.
fn cells_of(number: Int, line: [u8]) -> List<Text> {
  text = line.utf8() else fail BadRow { number, reason: "it isn't UTF-8" }
  records = csv.rows(text, ',') catch e { fail BadRow { number, reason: "{e.kind.message()}" } }
  cells = records.first() else return []
  cells.map(cell => "{unicode.trim(cell)}")
}

fn row_of(number: Int, cells: [Text]) -> Row {
  [account, balance] = cells else fail BadRow {
    number,
    reason: "expected 2 cells, account and balance, but found {cells.size}",
  }

  if account.is_empty() { fail BadRow { number, reason: "the account is blank" } }
  if account.chars.any(char => char.is_unsafe_to_print()) {
    fail BadRow { number, reason: "the account has a control character" }
  }

  cents = balance.to_int() else fail BadRow {
    number,
    reason: "the balance of \"{account}\" isn't a whole number of cents from 0 to {max_cents}",
  }

  Row { number, account, cents }
}

fn explain(problem: Problem) -> BadRow {
  Row { number, account, cents } = problem.row
  reason = match problem.fault {
    :negative => "\"{account}\" has a negative balance, {cents}"
    :repeat(first_row) => "\"{account}\" is already in row {first_row}"
    :total_too_large => "\"{account}\" takes the total past {max_cents} cents"
  }

  BadRow { number, reason }
}

fn refused_for(bad_rows: [BadRow]) -> Refused {
  in_order = bad_rows.sorted_by(bad => bad.number)
  Refused { reasons: in_order.map(bad => "row {bad.number}: {bad.reason}") }
}
