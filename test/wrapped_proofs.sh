#!/bin/sh
# A proof verifies after the real tools have wrapped it, even inside a character, and indented it.
. "$(dirname "$0")/helpers.sh"

echo 'Zoë van Dam,34' > ledger.csv
root=$(root_of ledger.csv)
echo 'proof Zoë van Dam' | expect_exit 0 "$PROGRAM" ledger.csv
tail -n 1 out > sent.json

for wrap in fmt 'fmt -w 1' 'fold -w 72' 'fold -b -w 15' 'fold -s -w 20'; do
  echo "after $wrap"
  $wrap sent.json | sed 's/^/    /' > mailed.json
  expect_exit 0 "$PROGRAM" --verify mailed.json --root "$root"
  expect_text out 'Verified: "Zoë van Dam" is counted with 34 cents'
  mv out verdict

  { cat mailed.json; echo "$root"; } | expect_exit 0 "$PROGRAM"
  expect_same_files out verdict
done
