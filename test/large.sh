#!/bin/sh
# Audits a million accounts with the built program, $PROGRAM, and then refuses as many bad rows.
set -eu

awk 'BEGIN { for (i = 1; i <= 1000000; i++) print "account-" i "," i }' > ledger.csv
printf 'export account-765432\ny\n' | "$PROGRAM" ledger.csv > out
grep -qF 'Total:    500,000,500,000 cents' out
root=$(sed -n 's/^Root: *//p' out)

{ cat exports/account-765432.json; echo "$root"; } | "$PROGRAM" > out
grep -qF 'Verified: "account-765432" is counted with 765,432 cents' out
"$PROGRAM" --verify exports/account-765432.json --root "$root" | cmp - out

# A file may be of any length. This one has a line for each byte, and then millions of blank ones.
{ fold -b -w 1 exports/account-765432.json; yes ' ' | head -n 3000000; } > long.json
timeout 20 "$PROGRAM" --verify long.json --root "$root" | cmp - out

# The same goes if the blank lines are inside its account, and all of it was indented.
{ head -n 15 long.json; yes ' ' | head -n 3000000; tail -n +16 long.json; } | sed 's/^/  /' > longer.json
timeout 20 "$PROGRAM" --verify longer.json --root "$root" | cmp - out

# A comment above every row moves the rows down, and leaves the root as it was.
awk '{ print "# Checked, see page " NR; print }' ledger.csv > noted.csv
echo account-765432 | "$PROGRAM" noted.csv --root "$root" > out
grep -qF '"account-765432" has 765,432 cents, in row 1530864.' out

cat ledger.csv ledger.csv > twice.csv
code=0
"$PROGRAM" twice.csv < /dev/null 2> err || code=$?
[ "$code" = 1 ]
[ "$(grep -c 'is already in row' err)" = 1000000 ]

# A long paste is read in time that's in proportion to it, whatever its lines look like: numbers,
# strings, or objects that could be its end. Each of these takes well under a second.
for line in ',1234567' ',"}"' ',{"sum": 1}'; do
  { echo '{"path": [0'; yes "$line" | head -n 300000; echo ']}'; echo "$root"; } > paste
  code=0
  timeout 20 "$PROGRAM" < paste 2> err || code=$?
  [ "$code" = 1 ] || { echo "a paste of $line: expected exit code 1, but got $code"; exit 1; }
  grep -qF "that isn't a proof" err

  code=0
  timeout 20 "$PROGRAM" --verify paste --root "$root" 2> err || code=$?
  [ "$code" = 1 ] || { echo "a file of $line: expected exit code 1, but got $code"; exit 1; }
  grep -qF "that isn't a proof" err
done
