fn numbered(balances: [(Str, Int)]) -> List<Row> {
  var rows = List<Row>()
  for at, (account, cents) in balances { rows.push(Row { number: at + 1, account, cents }) }
  rows
}

fn faults_in(balances: [(Str, Int)]) -> List<(Int, Fault)> {
  _ = Ledger.of(numbered(balances)) catch :unsound(problems) {
    return problems.map(problem => (problem.row.number, problem.fault))
  }

  []
}

test "a sound ledger has its total, and finds its accounts" {
  ledger = Ledger.of(numbered([("ann", 1200), ("Ann", 0), ("bo", 34)]))
  expect ledger.total == 1234
  expect ledger.find("bo") == 2
  expect ledger.find("b") is none
}

test "an empty ledger is refused" { expect Ledger.of([]) fails :empty }

test "every offending row is named, and no other" {
  expect faults_in([("ann", 5), ("bo", -1), ("ann", 5), ("cy", 0), ("ann", -7)])
    == [(2, :negative), (3, :repeat(1)), (5, :repeat(1)), (5, :negative)]
}

test "the total may reach the largest amount, but not pass it" {
  expect faults_in([("ann", max_cents - 1), ("bo", 1)]).is_empty()
  expect faults_in([("ann", max_cents), ("bo", 1), ("cy", 0)]) == [(2, :total_too_large)]
}
