#!/bin/sh
# A proof's file or paste may be of any length, and is read in time that's in proportion to it.
. "$(dirname "$0")/helpers.sh"

# The largest ledger has the longest proofs.
print_million_rows > ledger.csv
export_proof ledger.csv account-765432
root=$(printed_root)
expect_exit 0 "$PROGRAM" --verify exports/account-765432.json --root "$root"
expect_text out 'Verified: "account-765432" is counted with 765,432 cents'
mv out verdict

# This file has a line for each byte, and then millions of blank ones.
{ fold -b -w 1 exports/account-765432.json; yes ' ' | head -n 3000000; } > long.json
expect_exit 0 timeout 20 "$PROGRAM" --verify long.json --root "$root"
expect_same_files out verdict

# This one has as many more inside its account, and all of it was indented.
{ head -n 15 long.json; yes ' ' | head -n 3000000; tail -n +16 long.json; } | sed 's/^/  /' > longer.json
expect_exit 0 timeout 20 "$PROGRAM" --verify longer.json --root "$root"
expect_same_files out verdict

# It makes no difference what the lines look like: numbers, strings, or objects that could be the
# end. Each of these takes well under a second.
for line in ',1234567' ',"}"' ',{"sum": 1}'; do
  echo "lines of $line"
  { echo '{"path": [0'; yes "$line" | head -n 300000; echo ']}'; echo "$root"; } > paste
  expect_exit 1 timeout 20 "$PROGRAM" < paste
  expect_text err "that isn't a proof"

  expect_exit 1 timeout 20 "$PROGRAM" --verify paste --root "$root"
  expect_text err "that isn't a proof"
done
