#!/bin/sh
# No link lets an export replace the secret or the ledger.
. "$(dirname "$0")/helpers.sh"

printf 'account,balance\nann,1200\nbo,34\n' > ledger.csv
expect_exit 0 "$PROGRAM" ledger.csv < /dev/null  # This makes the secret.

mkdir kept
: > kept/bo.json
ln -s kept/bo.json file-link
ln -s kept folder-link
ln kept/bo.json hard-link
for alias in file-link folder-link/bo.json hard-link; do
  for input in secret ledger; do
    case $input in
      secret) original=sumtree.secret; set -- ledger.csv --secret "$alias" ;;
      ledger) original=ledger.csv; set -- "$alias" ;;
    esac

    cp "$original" kept/bo.json
    printf 'export bo\ny\n' | expect_exit 1 "$PROGRAM" "$@" --out kept
    expect_text err "kept/bo.json is this session's $input."
    expect_same_files kept/bo.json "$original"
  done
done
