#!/bin/sh
# However a long list of exclusions is written, a run mustn't take time in proportion to the number
# of names times the length of the list. Each run needs a second or two, or else minutes.
set -eu

# Takes the names that the next cases have to leave, on standard input.
keep() {
  cat > kept
  "$PROGRAM" --short --fold < kept > folded
}

# Takes a title and the patterns, and their exclusions on standard input. It checks the names that
# -x leaves, and the lines of --short --fold with the exclusions given by !.
expect_kept() {
  echo "$1"
  cat > down
  timeout 30 "$PROGRAM" "$2" -x - < down > out
  cmp kept out
  sed 's/[^ ][^ ]*/!&/g' down | timeout 30 "$PROGRAM" --short --fold "$2" - > out
  cmp folded out
}

# The first cases are all ways to leave out the names that end with 00 or 01.
webs='web[000000-999999]'
seq -f 'web%06.0f' 0 999999 | grep -v '0[01]$' | keep

# Prints the format for each of the 10,000 hundreds, with the hundred in place of each %s.
hundreds() { seq -w 0 9999 | awk -v format="$1" '{ printf format, $1, $1 }'; }

hundreds 'web%s00 web%s01\n' | expect_kept "plain names" "$webs"
echo "web[$(hundreds '%s00,%s01,')x]" | expect_kept "choices in one bracket" "$webs"
echo "web[$(hundreds '%s00-%s01,')x]" | expect_kept "ranges in one bracket" "$webs"
hundreds 'web[%s00-%s01]\n' | expect_kept "an exclusion for each range" "$webs"
hundreds '[WEB,db]%s[0[0,1]]\n' | expect_kept "exclusions that start with a bracket" "$webs"
echo "web[$(hundreds '%s,')x][00-01]" | expect_kept "a long bracket and then another" "$webs"

{
  seq -f 'db%.0f-[1-50000]' 100
  echo 'db[1-99999999999999999999999]'
  hundreds 'web%s[00-01]\n'
} | expect_kept "small exclusions after some that are too large to keep in memory" "$webs"

echo "web[0000-9999][00-01] $(hundreds '%s%s')[1-50000]" |
  expect_kept "very long excluded names" "$webs"

"$PROGRAM" 'rack[1-1000]-node[501-1000]' | keep
seq -f 'rack[1-99999]-node%.0f' 500 |
  expect_kept "a few hundred wide exclusions" 'rack[1-1000]-node[1-1000]'

"$PROGRAM" 'n[2-100000/2].dc1' | keep
echo "n[$(seq -s , 1 2 100000)].dc[1-60]" |
  expect_kept "a long list in an exclusion that's too large to expand" 'n[1-100000].dc1'

"$PROGRAM" 'rack[2-25000/2]-node[01-40].dc1.example.com' | keep
for copy in 1 2 3 4 5; do seq -f 'rack%.0f-node[01-40].dc1.example.com' 1 2 25000; done |
  expect_kept "five copies of a long list" 'rack[1-25000]-node[01-40].dc1.example.com'

"$PROGRAM" '10.[0-3].[0-255].[0-255]' | keep
seq 0 19999 | awk '{ printf "172.%d.%d.[0-255]\n", 16 + $1 / 256, $1 % 256 }' |
  expect_kept "a long list that matches nothing" '10.[0-3].[0-255].[0-255]'

"$PROGRAM" 'rack[1-200]-node[2-500/2,501-1000].dc1' | keep
echo 'rack[1-200]-node[501-1000]' > folded  # The even nodes are excluded only as short names.
{ seq -f 'rack[1-99999]-node%.0f.dc[1-99999]' 1 2 500; seq -f 'rack[1-99999]-node%.0f' 2 2 500; } |
  expect_kept "wide exclusions of full names and of short ones" 'rack[1-200]-node[1-1000].dc1'

echo rack1-node1 | keep
seq -f 'rack[1-99999999/%.0f]-node[2-99999]' 20000 |
  expect_kept "an early exclusion that has the names, before many with different steps" \
    'rack[1-1000]-node[2-1000] rack1-node1'
