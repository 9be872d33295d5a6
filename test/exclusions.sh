#!/bin/sh
# However a long list of exclusions is written, a run mustn't take time in proportion to the number
# of names times the length of the list. Each case needs a second or two, or else minutes.
set -eu

seq -f 'web%06.0f' 0 999999 | grep -v '0[01]$' > kept

# Takes the exclusions on standard input. They have to cover the names that end with 00 or 01.
expect_quick() {
  echo "$1"
  { echo 'web[000000-999999]'; cat; } | timeout 30 "$PROGRAM" > out
  cmp kept out
}

# Prints the format for each of the 10,000 hundreds, with the hundred in place of each %s.
hundreds() { seq -w 0 9999 | awk -v format="$1" '{ printf format, $1, $1 }'; }

hundreds '!web%s00 !web%s01\n' | expect_quick "plain names"
echo "!web[$(hundreds '%s00,%s01,')x]" | expect_quick "choices in one bracket"
echo "!web[$(hundreds '%s00-%s01,')x]" | expect_quick "ranges in one bracket"
hundreds '!web[%s00-%s01]\n' | expect_quick "an exclusion for each range"
hundreds '![WEB,db]%s[0[0,1]]\n' | expect_quick "exclusions that start with a bracket"
echo "!web[$(hundreds '%s,')x][00-01]" | expect_quick "a long bracket and then another"

{
  seq -f '!db%.0f-[1-50000]' 100
  echo '!db[1-99999999999999999999999]'
  hundreds '!web%s[00-01]\n'
} | expect_quick "small exclusions after some that are too large to keep in memory"

echo "!web[0000-9999][00-01] !$(hundreds '%s%s')[1-50000]" | expect_quick "very long excluded names"
