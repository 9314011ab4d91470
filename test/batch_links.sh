#!/bin/sh
# A batch is issued and checked among real links and pipes.
. "$(dirname "$0")/helpers.sh"

printf 'account,balance\nann,1200\nbo,34\n' > ledger.csv
root=$(root_of ledger.csv)
export_proof ledger.csv bo

# Its folder may be new, or be a link to an empty one. The check leaves standard input unread.
verify_and_read_on() { "$PROGRAM" --verify-all "$1" --root "$root" && cat; }
mkdir empty
ln -s empty linked
for folder in batch linked; do
  printf 'issue\ny\n' | expect_exit 0 "$PROGRAM" ledger.csv --root "$root" --out "$folder"
  expect_text out "Issued 2 proofs in $folder."
  expect_same_files "$folder/bo.json" exports/bo.json
  echo unread | expect_exit 0 verify_and_read_on "$folder"
  expect_text out 'Verified: the whole total of 1,234 cents is covered by 2 proofs.'
  expect_text out unread
done

# A pipe isn't waited for.
mkfifo batch/pipe.json
expect_exit 0 timeout 20 "$PROGRAM" --verify-all batch --root "$root"

# A link counts as the file that it leads to, if that's in the folder.
ln -s bo.json batch/link.json
expect_exit 1 "$PROGRAM" --verify-all batch --root "$root"
expect_text err '"link.json": it repeats the account "bo", from "bo.json".'

cp exports/bo.json sent.json
for target in missing ../sent.json /dev/stdin; do
  ln -sf "$target" batch/link.json
  expect_exit 2 "$PROGRAM" --verify-all batch --root "$root" < sent.json
  expect_text err batch/link.json
done
