#!/bin/sh
# Finding a page's photographs takes work in proportion to the page.
#
# The work is counted for shading of each spacing, and for eight times as much. The hard cases are
# lines that a photograph's screen can follow, but that aren't quite dense enough by their own.
set -e

for hundredths in $(seq 310 80 2390); do
  set -- $(stet eval grayview.stet --cost "shaded_page($hundredths, each(16384, 131072)).width()" |
    sed -n 's/.*cost[^:]*: \([0-9]*\) units of work.*/\1/p')
  test $# = 2
  echo "lines $hundredths hundredths of a pixel apart take $1 and $2 units of work"
  test "$2" -le $((9 * $1))
done
