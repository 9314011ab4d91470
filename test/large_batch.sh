#!/bin/sh
# A batch of 20,000 proofs is issued and checked.
. "$(dirname "$0")/helpers.sh"

# Half of the accounts differ from the others only in case.
awk 'BEGIN { for (i = 1; i <= 10000; i++) print "holder-" i "," i "\nHolder-" i ",0" }' > ledger.csv
root=$(root_of ledger.csv)
printf 'issue\ny\n' | expect_exit 0 "$PROGRAM" ledger.csv --root "$root"
expect_line out 'Issued 20,000 proofs in exports.'
expect_equal 'the count of names, ignoring case' "$(ls -A exports | tr A-Z a-z | sort -u | grep -c '')" 20001

expect_exit 0 "$PROGRAM" --verify-all exports --root "$root"
expect_line out 'Verified: the whole total of 50,005,000 cents is covered by 20,000 proofs.'

# Against another root, every file is named.
expect_exit 1 "$PROGRAM" --verify-all exports --root "${root}0"
expect_same_files out /dev/null
expect_equal 'the count of files named' "$(grep -c '^NOT verified: "' err)" 20000
expect_equal 'the last line' "$(tail -n 1 err)" 'NOT verified: the proofs cover 0 of 500,050,000 cents.'
