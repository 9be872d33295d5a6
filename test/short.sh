#!/bin/sh
# Shortens the most names that the default limit allows. Each case needs a few seconds at most, and
# the time limit only catches a change in how time grows.
set -eu

shorten() { timeout 60 "$PROGRAM" --short "$@"; }

echo "a million names, less long lists of full names and of short ones"
{ seq -f 'n%07.0f.example.com' 1 4 1000000; seq -f 'n%07.0f' 3 4 1000000; } > in
shorten 'n[0000001-1000000].example.com' -x - < in > out
seq -f 'n%07.0f' 2 2 1000000 | cmp - out

echo "a million names that share a thousand short ones"
shorten 'n[1-1000].dc[1-1000]' > out
seq -f 'n%.0f' 1000 | cmp - out

echo "a million names and addresses, folded"
shorten --fold 'n[1-250000].east' '10.[1-8].[1-250].[1-250]' 'n[250001-500000].west' > out
printf '%s\n' 'n[1-500000]' '10.[1-8].[1-250].[1-250]' | cmp - out

echo "names start at once, and stop when their reader does"
test "$(shorten -l 1000000000000 'n[1-1000000000000].east' | head -n 1)" = n1
