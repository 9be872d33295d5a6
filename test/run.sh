#!/bin/sh
# Tests the output and exit codes of the built program, $PROGRAM. It runs in an empty folder.
set -eu

# Runs a command, saves what it prints in the files out and err, and checks its exit code.
expect_exit() {
  expected_code=$1
  shift
  code=0
  "$@" > out 2> err || code=$?
  if [ "$code" != "$expected_code" ]; then
    echo "$*: expected exit code $expected_code, but got $code: $(cat err)"
    exit 1
  fi
}

expect_text() {
  grep -qF -- "$2" "$1" || { echo "expected '$2' in $1, but got: $(cat "$1")"; exit 1; }
}

expect_exit 0 "$PROGRAM" 'web[08-12/2]'
printf 'web08\nweb10\nweb12\n' | diff - out

expect_exit 1 "$PROGRAM" --limit 2 'web[08-12/2]'
expect_text err 'this bracket pushes the size over the limit of 2'
test ! -s out

expect_exit 2 "$PROGRAM" 'web[1-3'
expect_text err "this bracket has no ']'"

echo web2 > down
expect_exit 0 "$PROGRAM" 'web[1-3]' -x - < down
printf 'web1\nweb3\n' | diff - out

# A folder can be opened, but not read.
expect_exit 2 "$PROGRAM" 'web[1-3]' -x - < .
test ! -s out
expect_exit 2 "$PROGRAM" 'web[1-3]' - < .
test ! -s out
