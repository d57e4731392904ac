#!/bin/sh
# Finding a page's photographs takes work in proportion to the page.
#
# The work is counted for shading of each spacing, and for eight times as much. The hard cases are
# lines that a photograph's screen can follow, but that aren't quite dense enough by their own.
# A table is hard too, since all its patches are tried and turned down.
set -e

# Takes a function that makes a page, and its first argument.
check() {
  set -- "$1($2)" $(stet eval grayview.stet --cost "$1($2, each(16384, 131072)).width()" |
    sed -n 's/.*cost[^:]*: \([0-9]*\) units of work.*/\1/p')
  test $# = 3
  echo "$1 takes $2 and $3 units of work"
  test "$3" -le $((9 * $2))
}

for hundredths in $(seq 310 80 2390); do check shaded_page "$hundredths"; done
for spacing in 4 5 6 7 8; do check table_page "$spacing"; done
