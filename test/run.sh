#!/bin/sh
# Tests the output and exit codes of the built program, $PROGRAM. It runs in an empty folder.
set -eu

# Runs a command, saves what it prints in the files out and err, and checks its exit code.
expect_exit() {
  expected_code=$1
  shift
  code=0
  "$@" > out 2> err || code=$?
  if [ "$code" != "$expected_code" ]; then
    echo "$*: expected exit code $expected_code, but got $code: $(cat err)"
    exit 1
  fi
}

expect_text() {
  grep -qF -- "$2" "$1" || { echo "expected '$2' in $1, but got: $(cat "$1")"; exit 1; }
}

expect_mode() {
  mode=$(ls -ld "$1" | cut -c 1-10)
  [ "$mode" = "$2" ] || { echo "expected $1 to be $2, but it's $mode"; exit 1; }
}

printf 'account,balance\nann,1200\nbo,34\n' > ledger.csv
expect_exit 0 "$PROGRAM" ledger.csv
expect_text out '1,234 cents'

# The secret and the exports are private whatever the umask, even in place of a file that wasn't.
umask 000
rm sumtree.secret
printf 'export ann\ny\n' | expect_exit 0 "$PROGRAM" ledger.csv
echo old > exports/bo.json
printf 'export bo\ny\n' | expect_exit 0 "$PROGRAM" ledger.csv
expect_mode sumtree.secret -rw-------
expect_mode exports drwx------
expect_mode exports/ann.json -rw-------
expect_mode exports/bo.json -rw-------

# This is how README.md says to verify a file.
verify_file() {
  "$PROGRAM" --verify "$1" --root "$2"
}

# Scripts from before there were options do it this way.
verify_by_pipe() {
  printf 'verify %s\n%s\n' "$(tr -d '\r\n' < "$1")" "$2" | "$PROGRAM"
}

root=$(sed -n 's/^Root: *//p' out)
for verify in verify_file verify_by_pipe; do
  expect_exit 0 "$verify" exports/bo.json "$root"
  expect_text out 'Verified: "bo" is counted with 34 cents'
done

# The file may be anywhere. Standard input is left unread, and nothing is made in the folder.
mkdir holder
cp exports/bo.json sent.json
echo unread | (cd holder && verify_file ../sent.json "$root" && cat) > out
expect_text out unread
rmdir holder

# A file can't answer the question about the root itself, or skip the check.
echo 'bo,34' > forged.csv
echo 'proof bo' | expect_exit 0 "$PROGRAM" forged.csv
{ tail -n 1 out; sed -n 's/^Root: *//p' out; echo quit; } > forged.json
echo quit > quit.json
: > empty.json
for file in forged.json quit.json empty.json; do
  for verify in verify_file verify_by_pipe; do
    expect_exit 1 "$verify" "$file" "$root"
    expect_text err 'NOT verified'
  done
done

# Nor can a name or a root that looks like an option get exit code 0 out of it.
expect_exit 2 verify_file --help "$root"
expect_exit 2 verify_file exports/bo.json --help
expect_exit 2 verify_file - "$root" < exports/bo.json

# A whole round. The batch is as private as an export, and its folder may be a link, or be empty.
mkdir empty
ln -s empty linked
for folder in batch linked; do
  printf 'issue\ny\n' | expect_exit 0 "$PROGRAM" ledger.csv --root "$root" --out "$folder"
  expect_text out "Issued 2 proofs in $folder."
  for file in ann.json bo.json index.csv; do expect_mode "$folder/$file" -rw-------; done
  cmp "$folder/bo.json" exports/bo.json
  echo unread | { "$PROGRAM" --verify-all "$folder" --root "$root" && cat; } > out
  expect_text out 'Verified: the whole total of 1,234 cents is covered by 2 proofs.'
  expect_text out unread
done
expect_mode batch drwx------

# A pipe isn't waited for. A link counts as the file that it leads to, if that's in the folder.
mkfifo batch/pipe.json
expect_exit 0 timeout 20 "$PROGRAM" --verify-all batch --root "$root"
ln -s bo.json batch/link.json
expect_exit 1 "$PROGRAM" --verify-all batch --root "$root"
expect_text err '"link.json": it repeats the account "bo", from "bo.json".'
for target in missing ../sent.json /dev/stdin; do
  ln -sf "$target" batch/link.json
  expect_exit 2 "$PROGRAM" --verify-all batch --root "$root" < sent.json
  expect_text err batch/link.json
done

# A proof verifies after the real tools have wrapped it, even inside a character, and indented it.
echo 'Zoë van Dam,34' > names.csv
echo 'proof Zoë van Dam' | expect_exit 0 "$PROGRAM" names.csv
root=$(sed -n 's/^Root: *//p' out)
tail -n 1 out > sent.json
for wrap in fmt 'fmt -w 1' 'fold -w 72' 'fold -b -w 15' 'fold -s -w 20'; do
  $wrap sent.json | sed 's/^/    /' > mailed.json
  expect_exit 0 verify_file mailed.json "$root"
  expect_text out 'Verified: "Zoë van Dam" is counted with 34 cents'
  { cat mailed.json; echo "$root"; } | "$PROGRAM" | cmp - out
done

# No link lets an export replace the secret or the ledger.
mkdir kept
ln -s kept folder-link
ln -s kept/bo.json file-link
for alias in file-link folder-link/bo.json hard-link; do
  for input in secret ledger; do
    case $input in
      secret) original=sumtree.secret; set -- ledger.csv --secret "$alias" ;;
      ledger) original=ledger.csv; set -- "$alias" ;;
    esac

    cp "$original" kept/bo.json
    [ -e hard-link ] || ln kept/bo.json hard-link
    printf 'export bo\ny\n' | expect_exit 1 "$PROGRAM" "$@" --out kept
    expect_text err "kept/bo.json is this session's $input."
    cmp "$original" kept/bo.json
  done
done

printf 'ann,1200\nbo,-34\n' > negative.csv
expect_exit 1 "$PROGRAM" negative.csv
expect_text err 'row 2: "bo" has a negative balance'

expect_exit 2 "$PROGRAM" missing
expect_text err 'no such file or folder'

expect_exit 0 "$PROGRAM" --help
expect_text out usage
