#!/bin/sh
# Folds the most names that the default limit allows, and very long ones. Each case needs a few
# seconds, and the time limit only catches a change in how time grows.
set -eu
. "$(dirname "$0")/helpers.sh"

fold_names() { timeout 60 "$PROGRAM" --fold "$@"; }

# The order looks random, and is the same each time.
seq 1000000 > seed
shuffled() { "$PROGRAM" "$@" | shuf --random-source=seed; }

echo "a million names in any order, less three"
shuffled 'rack[1-1000]-node[0001-1000]' | fold_names '!rack[2,4]-node0007' '!rack9-node1000' > out
diff - out <<'LINES'
rack[1,3,5-8,10-1000]-node[0001-1000]
rack[2,4]-node[0001-0006,0008-1000]
rack9-node[0001-0999]
LINES

echo "a million lone numbers in one bracket"
shuffled 'n[1-2000000/2]' | fold_names --steps > out
echo 'n[1-1999999/2]' | cmp - out

echo "a million families"
"$PROGRAM" "$(repeat '[a,b,c,d,e,f,g,h,i,j]' 6)1" > names
fold_names < names | cmp names -

echo "a million scattered addresses, given back"
awk 'function byte() { return int(rand() * 256) }
  BEGIN { srand(1); while (count++ < 1000000) print "10." byte() "." byte() "." byte() }' > names
fold_names < names > out
LC_ALL=C sort -u names > expected
"$PROGRAM" < out | LC_ALL=C sort | cmp expected -

echo "names with a million numbers"
echo "a[1-2]$(repeat a1 999998)a[1-2]" > in
fold_names < in | cmp in -

echo "numbers with a million digits"
nines=$(repeat 9 1000000)
power=1$(repeat 0 1000000)
echo "n$power n$nines" | fold_names --steps > out
echo "n[$nines-$power]" | cmp - out

echo "a thousand names that each differ from the next in another place"
for place in $(seq 0 999); do
  echo "$(repeat a1 "$place")a2$(repeat a1 $((999 - place)))"
done > names
fold_names < names > out
tac names | cmp - out
