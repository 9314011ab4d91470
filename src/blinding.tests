import ./ledger_csv

fn splits_of(rows: Str, key: Secret = [1; 32]) -> List<Split> {
  split_balances(ledger_csv.read(rows), key)
}

test "an account's split doesn't depend on the order of the rows" {
  expect splits_of("ann,1200\nbo,34") == splits_of("bo,34\nann,1200").reversed()
}

test "no salt is used twice, with another secret or another ledger" {
  splits = splits_of("ann,1200\nbo,34")
    + splits_of("ann,1200\nbo,34", [2; 32])
    + splits_of("ann,1200\nbo,35")
    + splits_of("ann,1200\ncy,34")
  expect Set.of(splits.map(each => each.left.salt) + splits.map(each => each.right.salt)).size == 16
}

test "equal balances are split in every way, about evenly" {
  splits = splits_of(List.filled_by(400, at => "account {at},5").join("\n"))
  for cents in 1..=4 {
    expect 70 <= splits.count(each => each.left.cents == cents) <= 130
  }
}
