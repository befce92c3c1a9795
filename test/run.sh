#!/bin/sh
# Tests the output and exit codes of the built program, $PROGRAM. It runs in an empty folder.
set -eu

# Runs a command, saves what it prints in the files out and err, and checks its exit code.
expect_exit() {
  expected_code=$1
  shift
  code=0
  "$@" > out 2> err || code=$?
  if [ "$code" != "$expected_code" ]; then
    echo "$*: expected exit code $expected_code, but got $code: $(cat err)"
    exit 1
  fi
}

expect_text() {
  grep -qF -- "$2" "$1" || { echo "expected '$2' in $1, but got: $(cat "$1")"; exit 1; }
}

printf 'train A 100\ntrain B 100\nsiding S 200\n' > depot
expect_exit 0 "$PROGRAM" depot
expect_text out 'Possible departure orders: 2 of 2'

printf 'train A 100\ntrain B 100\nsiding S 99.99\n' > tight
expect_exit 1 "$PROGRAM" tight --order 'B A'
expect_text out 'Order B A is impossible.'

expect_exit 2 "$PROGRAM" missing
expect_text err 'no such file or folder'

# Output that's lost exits with 3, whatever the answer was.
to_full_disk() { "$@" > /dev/full; }
if [ -w /dev/full ]; then
  expect_exit 3 to_full_disk "$PROGRAM" depot
  expect_text err 'the output is incomplete'
  expect_exit 3 to_full_disk "$PROGRAM" tight --order 'B A'
fi

expect_exit 0 "$PROGRAM" --help
expect_text out usage
