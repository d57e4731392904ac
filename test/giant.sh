#!/bin/sh
# Runs the benchmarks, which check the views of full-size pages, and then the demo.
set -e
work=$(mktemp -d)
trap 'rm -r "$work"' EXIT

stet build bench/main.stet -o "$work/bench"
"$work/bench"

# This checksum of 603 views is from before the package was tuned.
stet build bench/reader.stet -o "$work/reader"
test "$("$work/reader" 3)" = "checksum d1214585e8747fbc"

stet build demo/main.stet -o "$work/demo"
test "$("$work/demo" "$work/page.pgm")" = "drew 960 x 576 from 2400 x 1440"
"$work/demo" "$work/story.pgm" --scan demo/column.pbm
"$work/demo" "$work/corner.pgm" --width 320 --height 192
cmp "$work/story.pgm" "$work/corner.pgm"
