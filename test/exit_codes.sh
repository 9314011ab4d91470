#!/bin/sh
# The built program gives each of its exit codes, with its message.
. "$(dirname "$0")/helpers.sh"

printf 'account,balance\nann,1200\nbo,34\n' > ledger.csv
expect_exit 0 "$PROGRAM" ledger.csv < /dev/null
expect_text out '1,234 cents'

printf 'ann,1200\nbo,-34\n' > negative.csv
expect_exit 1 "$PROGRAM" negative.csv
expect_text err 'row 2: "bo" has a negative balance'

expect_exit 2 "$PROGRAM" missing
expect_text err 'no such file or folder'

expect_exit 0 "$PROGRAM" --help
expect_text out usage
