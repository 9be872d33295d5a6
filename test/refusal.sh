#!/bin/sh
# The time to refuse a pattern has to grow about in step with its length. One that's 10 times as
# long gets 25 times as long, and 3 seconds for noise. Time that grows with the square needs 100.
set -eu

repeat() { awk -v text="$1" -v count="$2" 'BEGIN { while (count-- > 0) printf "%s", text }'; }

# Runs the file `in` for up to this many seconds, and checks the exit code and the error's column.
expect_refusal() {
  code=0
  timeout "$1" "$PROGRAM" < in > out 2> err || code=$?
  test "$code" = "$2"
  test ! -s out
  grep -q "line 1, column $3: " err
}

# Takes a function that prints a pattern of a given length, and what expect_refusal checks.
expect_in_step() {
  "$1" 100000 > in
  start=$(date +%s%N)
  expect_refusal 60 "$2" "$3"
  seconds=$((3 + 25 * ($(date +%s%N) - start) / 1000000000))
  echo "$1, in $seconds s"
  "$1" 1000000 > in
  expect_refusal "$seconds" "$2" "$3"
}

many_brackets() { echo "n$(repeat '[a,b]' "$1")"; }
expect_in_step many_brackets 1 97

# The size grows by multiplying, and then there's more to add to it, or to multiply it by.
many_ranges() { echo "n$(repeat '[0-9]' "$1")"; }
expect_in_step many_ranges 1 32

deep_ranges() { echo "$(repeat '[a' 999)$(repeat '[0-9]' "$1")$(repeat ']' 999)"; }
expect_in_step deep_ranges 1 2029

long_range() { echo "n[1-$(repeat 9 "$1")]"; }
then_choices() { echo "[$(long_range "$1")$(repeat ',a' "$1")]"; }
expect_in_step then_choices 1 3

then_patterns() { echo "$(long_range "$1")$(repeat ' a' "$1")"; }
expect_in_step then_patterns 1 2

then_single_names() { echo "$(long_range "$1")$(repeat '[a]' "$1")"; }
expect_in_step then_single_names 1 2

long_numbers() { echo "n[1-$(repeat 999 "$1")/$(repeat 77 "$1")]"; }
expect_in_step long_numbers 1 2

# Mistakes have to be found as quickly.
long_names() { echo "[$(repeat 'a1-' "$1")$(repeat 1 "$1")-$(repeat 'a1-' "$1")$(repeat 2 "$1")]"; }
expect_in_step long_names 2 2

late_dash() { echo "$(repeat '[' 999)$(repeat '[,a]' "$1")$(repeat ']' 999)-"; }
expect_in_step late_dash 2 1
