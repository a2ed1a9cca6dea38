#!/bin/sh
# Tests the output and exit codes of the built program, $PROGRAM. It runs in an empty folder.
set -eu

# Runs a command, saves what it prints in the files out and err, and checks its exit code.
expect_exit() {
  expected_code=$1
  shift
  code=0
  "$@" > out 2> err || code=$?
  if [ "$code" != "$expected_code" ]; then
    echo "$*: expected exit code $expected_code, but got $code: $(cat err)"
    exit 1
  fi
}

expect_text() {
  grep -qF -- "$2" "$1" || { echo "expected '$2' in $1, but got: $(cat "$1")"; exit 1; }
}

printf '1. The Buyer shall pay within 30 days.\n' > sent
printf '1. The Buyer shall pay within 45 days.\n' > returned
printf 'Clause 1: changed from 30 to 45 days.\n' > list
: > empty

expect_exit 0 "$PROGRAM" sent returned list
expect_text out 'Disclosed changes:     1'

expect_exit 1 "$PROGRAM" sent returned empty
expect_text out 'DEADLINE: clause 1'
expect_text out '[+45+]'

expect_exit 2 "$PROGRAM" sent missing list
expect_text err 'no such file or folder'

# A report that nobody got isn't an all-clear.
if [ -w /dev/full ]; then
  expect_exit 2 sh -c '"$PROGRAM" sent returned list > /dev/full'
  expect_text err 'the report is incomplete'
fi

expect_exit 0 "$PROGRAM" --help
expect_text out usage
