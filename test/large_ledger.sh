#!/bin/sh
# A million accounts are audited, with and without comments, and as many repeats are named.
. "$(dirname "$0")/helpers.sh"

print_million_rows > ledger.csv
export_proof ledger.csv account-765432
expect_text out 'Total:    500,000,500,000 cents'
root=$(printed_root)

{ cat exports/account-765432.json; echo "$root"; } | expect_exit 0 "$PROGRAM"
expect_text out 'Verified: "account-765432" is counted with 765,432 cents'
mv out verdict
expect_exit 0 "$PROGRAM" --verify exports/account-765432.json --root "$root"
expect_same_files out verdict

# A comment above every row moves the rows down, and leaves the root as it was.
awk '{ print "# Checked, see page " NR; print }' ledger.csv > noted.csv
echo account-765432 | expect_exit 0 "$PROGRAM" noted.csv --root "$root"
expect_text out '"account-765432" has 765,432 cents, in row 1530864.'

cat ledger.csv ledger.csv > twice.csv
expect_exit 1 "$PROGRAM" twice.csv < /dev/null
expect_equal 'the count of repeats named' "$(grep -c 'is already in row' err)" 1000000
