#!/bin/sh
# However a long list of exclusions is written, a run mustn't take time in proportion to the number
# of names times the length of the list. Each case needs a second or two, or else minutes.
set -eu

seq -f 'web%06.0f' 0 999999 | grep -v '0[01]$' > kept

# Takes the exclusions on standard input. They have to cover the names that end with 00 or 01.
expect_quick() {
  echo "$1"
  { echo 'web[000000-999999]'; cat; } | timeout 30 "$PROGRAM" > out
  cmp kept out
}

# Prints the format for each of the 10,000 hundreds, with the hundred in place of each %s.
hundreds() { seq -w 0 9999 | awk -v format="$1" '{ printf format, $1, $1 }'; }

hundreds '!web%s00 !web%s01\n' | expect_quick "plain names"
echo "!web[$(hundreds '%s00,%s01,')x]" | expect_quick "choices in one bracket"
echo "!web[$(hundreds '%s00-%s01,')x]" | expect_quick "ranges in one bracket"
hundreds '!web[%s00-%s01]\n' | expect_quick "an exclusion for each range"
hundreds '![WEB,db]%s[0[0,1]]\n' | expect_quick "exclusions that start with a bracket"
echo "!web[$(hundreds '%s,')x][00-01]" | expect_quick "a long bracket and then another"

{
  seq -f '!db%.0f-[1-50000]' 100
  echo '!db[1-99999999999999999999999]'
  hundreds '!web%s[00-01]\n'
} | expect_quick "small exclusions after some that are too large to keep in memory"

echo "!web[0000-9999][00-01] !$(hundreds '%s%s')[1-50000]" | expect_quick "very long excluded names"

# Checks that the pattern, less the exclusions in the file `down`, has the names of the second
# pattern, with each way to give the exclusions and to print the names.
expect_left() {
  echo "$1, less $(head -c 40 down | head -n 1)..."
  timeout 30 "$PROGRAM" "$1" -x - < down > out
  "$PROGRAM" "$2" | cmp - out
  sed 's/^/!/' down | timeout 30 "$PROGRAM" --short --fold "$1" - > out
  "$PROGRAM" --short --fold "$2" | cmp - out
}

seq -f 'rack[1-99999]-node%.0f' 500 > down
expect_left 'rack[1-1000]-node[1-1000]' 'rack[1-1000]-node[501-1000]'

echo "n[$(seq -s , 1 2 100000)].dc[1-60]" > down
expect_left 'n[1-100000].dc1' 'n[2-100000/2].dc1'

for copy in 1 2 3 4 5; do seq -f 'rack%.0f-node[01-40].dc1.example.com' 1 2 25000; done > down
expect_left 'rack[1-25000]-node[01-40].dc1.example.com' \
  'rack[2-25000/2]-node[01-40].dc1.example.com'

seq 0 19999 | awk '{ printf "172.%d.%d.[0-255]\n", 16 + $1 / 256, $1 % 256 }' > down
expect_left '10.[0-3].[0-255].[0-255]' '10.[0-3].[0-255].[0-255]'

echo "wide exclusions of full names and of short ones"
seq -f '!rack[1-99999]-node%.0f.dc[1-99999]' 1 2 500 > down
seq -f '!rack[1-99999]-node%.0f' 2 2 500 >> down
timeout 30 "$PROGRAM" -s -f 'rack[1-200]-node[1-1000].dc1' - < down > out
echo 'rack[1-200]-node[501-1000]' | cmp - out

echo "an early exclusion that has the names, before many with different steps"
seq -f 'rack[1-99999999/%.0f]-node[2-99999]' 20000 > down
timeout 30 "$PROGRAM" 'rack[1-1000]-node[2-1000]' rack1-node1 -x - < down > out
echo rack1-node1 | cmp - out
