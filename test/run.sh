#!/bin/sh
# Tests the output and exit codes of the built program.
set -eu
. "$(dirname "$0")/helpers.sh"

expect_exit 0 "$PROGRAM" 'web[08-12/2]'
printf 'web08\nweb10\nweb12\n' | diff - out

expect_refusal 1 'this bracket pushes the size over the limit of 2' \
  "$PROGRAM" --limit 2 'web[08-12/2]'
expect_refusal 2 "this bracket has no ']'" "$PROGRAM" 'web[1-3'

echo web2 > down
expect_exit 0 "$PROGRAM" 'web[1-3]' -x - < down
printf 'web1\nweb3\n' | diff - out

# A folder can be opened, but not read.
expect_exit 2 "$PROGRAM" 'web[1-3]' -x - < .
test ! -s out
expect_exit 2 "$PROGRAM" 'web[1-3]' - < .
test ! -s out
