#!/bin/sh
# A file that was sent is verified against the holder's own root, and can't choose another.
. "$(dirname "$0")/helpers.sh"

# This is how README.md says to verify a file.
verify_file() {
  "$PROGRAM" --verify "$1" --root "$2"
}

# Scripts from before there were options do it this way.
verify_by_pipe() {
  printf 'verify %s\n%s\n' "$(tr -d '\r\n' < "$1")" "$2" | "$PROGRAM"
}

printf 'account,balance\nann,1200\nbo,34\n' > ledger.csv
root=$(root_of ledger.csv)
export_proof ledger.csv bo

for verify in verify_file verify_by_pipe; do
  expect_exit 0 "$verify" exports/bo.json "$root"
  expect_text out 'Verified: "bo" is counted with 34 cents'
done

# The file may be anywhere. Standard input is left unread, and nothing is made in the folder.
verify_from_other_folder() (cd holder && verify_file ../sent.json "$root" && cat)
mkdir holder
cp exports/bo.json sent.json
echo unread | expect_exit 0 verify_from_other_folder
expect_text out unread
expect_equal "what's in the holder's folder" "$(ls -A holder)" ''

# A file can't answer the question about the root itself, or skip the check.
echo 'bo,34' > forged.csv
echo 'proof bo' | expect_exit 0 "$PROGRAM" forged.csv
tail -n 1 out > forged.json
{ root_of forged.csv; echo quit; } >> forged.json
echo quit > quit.json
: > empty.json
for file in forged.json quit.json empty.json; do
  for verify in verify_file verify_by_pipe; do
    expect_exit 1 "$verify" "$file" "$root"
    expect_text err 'NOT verified'
  done
done

# Nor can a name or a root that looks like an option get exit code 0 out of it.
expect_exit 2 verify_file --help "$root"
expect_exit 2 verify_file exports/bo.json --help
expect_exit 2 verify_file - "$root" < exports/bo.json
