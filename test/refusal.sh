#!/bin/sh
# The time to refuse a pattern has to grow about in step with its length. One that's 10 times as
# long gets 25 times as long, and 3 seconds for noise. Time that grows with the square needs 100.
# No refusal may take more than 30 seconds.
set -eu
. "$(dirname "$0")/helpers.sh"

# Takes a function that prints a pattern of a given length, the exit code, and a part of the error.
expect_in_step() {
  "$1" 100000 > in
  start=$(date +%s%N)
  expect_refusal "$2" "$3" timeout 30 "$PROGRAM" < in
  seconds=$((3 + 25 * ($(date +%s%N) - start) / 1000000000))
  if [ "$seconds" -gt 30 ]; then seconds=30; fi
  echo "$1, in $seconds s"
  "$1" 1000000 > in
  expect_refusal "$2" "$3" timeout "$seconds" "$PROGRAM" < in
}

# Each of these takes such a function, and the column of its error.
expect_too_large() { expect_in_step "$1" 1 "line 1, column $2: this bracket pushes the size over"; }
expect_mistake() { expect_in_step "$1" 2 "line 1, column $2: "; }

many_brackets() { echo "n$(repeat '[a,b]' "$1")"; }
expect_too_large many_brackets 97

# The size grows by multiplying, and then there's more to add to it, or to multiply it by.
many_ranges() { echo "n$(repeat '[0-9]' "$1")"; }
expect_too_large many_ranges 32

deep_ranges() { echo "$(repeat '[a' 999)$(repeat '[0-9]' "$1")$(repeat ']' 999)"; }
expect_too_large deep_ranges 2029

long_range() { echo "n[1-$(repeat 9 "$1")]"; }
expect_too_large long_range 2

then_choices() { echo "[$(long_range "$1")$(repeat ',a' "$1")]"; }
expect_too_large then_choices 3

then_patterns() { echo "$(long_range "$1")$(repeat ' a' "$1")"; }
expect_too_large then_patterns 2

then_single_names() { echo "$(long_range "$1")$(repeat '[a]' "$1")"; }
expect_too_large then_single_names 2

long_numbers() { echo "n[1-$(repeat 999 "$1")/$(repeat 77 "$1")]"; }
expect_too_large long_numbers 2

# Mistakes have to be found as quickly.
long_names() { echo "[$(repeat 'a1-' "$1")$(repeat 1 "$1")-$(repeat 'a1-' "$1")$(repeat 2 "$1")]"; }
expect_mistake long_names 2

late_dash() { echo "$(repeat '[' 999)$(repeat '[,a]' "$1")$(repeat ']' 999)-"; }
expect_mistake late_dash 1
