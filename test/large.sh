#!/bin/sh
# Runs the largest expansion that the default limit allows, and patterns that are far beyond it.
# The time limits are many times what each case needs, and only catch a change in how time grows.
set -eu

repeat() { awk -v text="$1" -v count="$2" 'BEGIN { while (count-- > 0) printf "%s", text }'; }

# Checks that the pattern in the file `in` is refused for its size, at the given column.
expect_blame() {
  code=0
  timeout 30 "$PROGRAM" < in > out 2> err || code=$?
  test "$code" = 1
  test ! -s out
  grep -q "column $1: this bracket pushes the size over" err
}

echo "a million names, less a range and a long list"
seq -f '!web%07.0f' 4 4 1000000 > in
echo 'web[0000001-1000000] !web[0000001-9999999/2]' >> in
timeout 60 "$PROGRAM" < in > out
seq -f 'web%07.0f' 2 4 1000000 | cmp - out

echo "one more than a million"
echo 'web[0-1000000]' > in
expect_blame 4

echo "a range whose end has a million digits"
echo "n[1-$(repeat 9 1000000)]" > in
expect_blame 2

echo "50,000 brackets, 1,000 deep"
echo "$(repeat '[a' 999)$(repeat '[0-9]' 50000)$(repeat ']' 999)" > in
expect_blame 2029

echo "a pattern and an exclusion that are 1,000 deep"
deep=$(repeat '[' 999)
shallow=$(repeat ']' 999)
test "$("$PROGRAM" "n$deep[1-3]$shallow" "!n$deep[2-3]$shallow")" = n1

echo "names start at once, and stop when their reader does"
test "$(timeout 30 "$PROGRAM" -l 1000000000000 'n[1-1000000000000]' | head -n 1)" = n1
