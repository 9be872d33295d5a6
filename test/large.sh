#!/bin/sh
# Runs the largest expansion that the default limit allows, and patterns at the other limits.
# The time limits are many times what each case needs, and only catch a change in how time grows.
set -eu
. "$(dirname "$0")/helpers.sh"

echo "a million names, less a range and a long list"
seq -f '!web%07.0f' 4 4 1000000 > in
echo 'web[0000001-1000000] !web[0000001-9999999/2]' >> in
timeout 60 "$PROGRAM" < in > out
seq -f 'web%07.0f' 2 4 1000000 | cmp - out

echo "one more than a million"
echo 'web[0-1000000]' > in
expect_refusal 1 'column 4: this bracket pushes the size over' timeout 30 "$PROGRAM" < in

echo "a pattern and an exclusion that are 1,000 deep"
deep=$(repeat '[' 999)
shallow=$(repeat ']' 999)
test "$("$PROGRAM" "n$deep[1-3]$shallow" "!n$deep[2-3]$shallow")" = n1

echo "names start at once, and stop when their reader does"
test "$(timeout 30 "$PROGRAM" -l 1000000000000 'n[1-1000000000000]' | head -n 1)" = n1
