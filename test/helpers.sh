# What the scripts beside this one share. Each runs in an empty folder of its own, with the built
# program in $PROGRAM. A check that fails says why, and ends the script.
set -eu

fail() {
  printf '%s\n' "$1" >&2
  exit 1
}

# Runs a command, saves what it prints in the files out and err, and checks its exit code.
expect_exit() {
  expected_code=$1
  shift
  code=0
  "$@" > out 2> err || code=$?
  [ "$code" = "$expected_code" ] ||
    fail "$*: expected exit code $expected_code, but got $code: $(head err)"
}

expect_text() {
  grep -qF -- "$2" "$1" || fail "expected '$2' in $1, but it starts: $(head "$1")"
}

expect_line() {
  grep -qxF -- "$2" "$1" || fail "expected the line '$2' in $1, but it starts: $(head "$1")"
}

# Takes what's being checked, its value and the expected one.
expect_equal() {
  [ "$2" = "$3" ] || fail "expected $1 to be '$3', but got '$2'"
}

expect_same_files() {
  cmp "$1" "$2" >&2 || fail "expected $1 to be the same as $2"
}

# Prints the root that the latest command printed.
printed_root() {
  sed -n 's/^Root: *//p' out
}

# Prints the root of a ledger.
root_of() {
  expect_exit 0 "$PROGRAM" "$1" < /dev/null
  printed_root
}

# Takes a ledger and an account, and saves its proof in exports/.
export_proof() {
  printf 'export %s\ny\n' "$2" | expect_exit 0 "$PROGRAM" "$1"
}

print_million_rows() {
  awk 'BEGIN { for (i = 1; i <= 1000000; i++) print "account-" i "," i }'
}
