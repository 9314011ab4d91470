#!/bin/sh
# Issues and checks a batch of 20,000 proofs with the built program, $PROGRAM.
set -eu

# Half of the accounts differ from the others only in case.
awk 'BEGIN { for (i = 1; i <= 10000; i++) print "holder-" i "," i "\nHolder-" i ",0" }' > ledger.csv
root=$("$PROGRAM" ledger.csv < /dev/null | sed -n 's/^Root: *//p')
printf 'issue\ny\n' | "$PROGRAM" ledger.csv --root "$root" > out
grep -qxF 'Issued 20,000 proofs in exports.' out
[ "$(ls -A exports | tr A-Z a-z | sort -u | wc -l)" -eq 20001 ]

"$PROGRAM" --verify-all exports --root "$root" > out
grep -qxF 'Verified: the whole total of 50,005,000 cents is covered by 20,000 proofs.' out

# Against another root, every file is named.
code=0
"$PROGRAM" --verify-all exports --root "${root}0" > out 2> err || code=$?
[ "$code" = 1 ]
[ ! -s out ]
[ "$(grep -c '^NOT verified: "' err)" = 20000 ]
[ "$(tail -n 1 err)" = 'NOT verified: the proofs cover 0 of 500,050,000 cents.' ]
