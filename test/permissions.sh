#!/bin/sh
# The secret, the exports and a batch are private to their user, whatever the umask.
. "$(dirname "$0")/helpers.sh"

expect_mode() {
  expect_equal "the mode of $1" "$(ls -ld "$1" | cut -c 1-10)" "$2"
}

umask 000
printf 'account,balance\nann,1200\nbo,34\n' > ledger.csv

export_proof ledger.csv ann
expect_mode sumtree.secret -rw-------
expect_mode exports drwx------
expect_mode exports/ann.json -rw-------

# An export is private even in place of a file that wasn't.
echo old > exports/bo.json
export_proof ledger.csv bo
expect_mode exports/bo.json -rw-------

# A batch's files are private even in a folder that isn't.
root=$(root_of ledger.csv)
mkdir empty
ln -s empty linked
for folder in batch linked; do
  printf 'issue\ny\n' | expect_exit 0 "$PROGRAM" ledger.csv --root "$root" --out "$folder"
  for file in ann.json bo.json index.csv; do expect_mode "$folder/$file" -rw-------; done
done
expect_mode batch drwx------
