#!/bin/sh
# A run is quick, and prints the same names, however its exclusions are written. This leaves out the
# odd nodes of every rack, by each way to say "odd" with each way to say "every", in either order.
# Each case needs well under a second, or minutes if every name is tried against every exclusion.
set -eu

# Prints the exclusions, by a format that has RACK and NODE in it. They name ten times as many
# nodes as there are, and so many sites that none of them can be expanded.
exclusions() {
  awk -v format="$1" -v racks="$2" -v nodes="$3" '
    function every_rack(n,    list, rack) {
      if (racks == "wide") return "[1-99999]"
      if (racks == "astronomical") return "[1-" n "000000000000000000000000000000]"
      if (racks == "overlapping") return "[1-" n % 250 + 1 "," n % 125 + 1 "-" 99999 + n "]"
      if (racks == "stepped") return "[1-" 99999 + n "/2,2-99999/2]"
      for (rack = 1; rack <= 250; rack++) list = list rack ","
      return "[" list "spare" n "]"
    }

    function odd_node(n) {
      if (nodes ~ /numbers/) return n
      if (nodes ~ /ranges/) return "[" n "-" n + 1 "/" n + 1 "]"
      if (nodes ~ /remainders/) return "[" n "-99999999/4000]"
      return "[spare" n ",[" n ",old" n "]]"
    }

    function show(n, node,    line) {
      line = format
      sub(/RACK/, every_rack(n), line)
      sub(/NODE/, node, line)
      print line ".dc[1-9999999]"
    }

    BEGIN {
      for (n = 3999; n > 0; n -= 2) {
        if (nodes ~ /^one-list/) list = list odd_node(n) ","; else show(n, odd_node(n))
      }

      if (list != "") show(1, "[" list "spare]")
    }'
}

names() { echo "$1.dc1" | sed "s|RACK|[1-250]|; s|NODE|$2|"; }

for format in rackRACK-nodeNODE NODE.rRACK; do
  "$PROGRAM" "$(names $format '[2-400/2]')" > kept
  for racks in wide astronomical overlapping stepped listed; do
    for kind in numbers ranges remainders choices; do
      for nodes in $kind one-list-of-$kind; do
        echo "$format, racks: $racks, nodes: $nodes"
        exclusions $format $racks $nodes > down
        timeout 10 "$PROGRAM" "$(names $format '[1-400]')" -x - < down > out
        cmp kept out
      done
    done
  done
done
