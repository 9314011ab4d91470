fn reasons_for(contents: [u8]) -> List<Text> {
  _ = read(contents) catch refused { return refused.reasons }
  []
}

test "a spreadsheet's file is read, and its rows keep their numbers" {
  ledger = read("\u{feff}Account,Balance\r\n ann , 1200\r\n\r\n\"Bo, Inc.\",0\r\nzoë,34")
  expect ledger.rows == [
    Row { number: 2, account: "ann", cents: 1200 },
    Row { number: 4, account: "Bo, Inc.", cents: 0 },
    Row { number: 5, account: "zoë", cents: 34 },
  ]
}

test "the header is optional, and only the first row can be one" {
  expect read("ann,5\n").total == 5
  expect reasons_for("ann,5\naccount,balance\n").size == 1
  expect reasons_for("account,balance\naccount,balance\nann,5\n").size == 1
}

test "a ledger needs an account" {
  expect reasons_for(each("", "\n \n", "account,balance\n")) == ["it has no accounts"]
}

test "a balance is a whole number of cents" {
  balance = each("", "12.50", "1e3", "$5", "\"1,000\"", "1_000", "9223372036854775808")
  expect reasons_for("ann,{balance}")
    == [`row 1: the balance of "ann" isn't a whole number of cents from 0 to 9223372036854775807`]
}

test "one unreadable row refuses a ledger that's otherwise sound" {
  expect reasons_for("ann,5\n,6\n") == ["row 2: the account is blank"]
}

test "every kind of offending row is named at once, in order" {
  lines = "ann,5\nbo,-1\n\"cy,2\n\"ann \",3\ndi\ned,1,000\nf\u{1b}y,4\ngus,{max_cents}\n"
  expect reasons_for(concat([lines, [0xff], ",1"])) == [
    `row 2: "bo" has a negative balance, -1`,
    "row 3: a quote isn't closed",
    `row 4: "ann" is already in row 1`,
    "row 5: expected 2 cells, account and balance, but found 1",
    "row 6: expected 2 cells, account and balance, but found 3",
    "row 7: the account has a control character",
    `row 8: "gus" takes the total past 9223372036854775807 cents`,
    "row 9: it isn't UTF-8",
  ]
}
