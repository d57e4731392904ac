#!/bin/sh
# Runs the benchmarks, which check the views of full-size pages, and then the demo.
set -e
work=$(mktemp -d)
trap 'rm -r "$work"' EXIT

stet build bench/main.stet -o "$work/bench"
"$work/bench"

stet build bench/marks.stet -o "$work/marks"
"$work/marks"

stet build bench/grays.stet -o "$work/grays"
"$work/grays"

# This checksum of 603 views only changes when what's found in a page is meant to.
stet build bench/reader.stet -o "$work/reader"
test "$("$work/reader" 3)" = "checksum ef74211e14cd2a76"

stet build demo/main.stet -o "$work/demo"
test "$("$work/demo" "$work/page.pgm")" = "drew 960 x 576 from 2400 x 1440"
"$work/demo" "$work/story.pgm" --scan demo/column.pbm
"$work/demo" "$work/corner.pgm" --width 320 --height 192
cmp "$work/story.pgm" "$work/corner.pgm"

# The layout leaves the story as it was, and brings back the dots in the photograph's right half.
"$work/demo" "$work/marked.pgm" --marks demo/layout.txt --width 320 --height 192
cmp "$work/story.pgm" "$work/marked.pgm"
grays_at() {
  "$work/demo" "$work/spot.pgm" --marks demo/layout.txt --ratio 1 --x "$1" --y 800 --width 20 \
    --height 20 >/dev/null
  tail -c 400 "$work/spot.pgm" | tr -d '\000\377' | wc -c
}

test "$(grays_at 1580)" -eq 400
test "$(grays_at 1600)" -eq 0

echo "photo 0 0 700 400" >"$work/bad.txt"
if "$work/demo" "$work/bad.pgm" --marks "$work/bad.txt" 2>"$work/error"; then exit 1; fi
grep -q "the mark at index 0 has no spacing, and no screen" "$work/error"
test ! -e "$work/bad.pgm"

# Prints each gray that's in a view of the sample page.
grays_with() {
  "$work/demo" "$work/few.pgm" --grays "$1" >/dev/null
  tail -c $((960 * 576)) "$work/few.pgm" | od -An -v -tu1 | tr -s ' ' '\n' | sed '/^$/d' | sort -nu
}

test "$(grays_with 4)" = "$(seq 0 85 255)"
test "$(grays_with 16)" = "$(seq 0 17 255)"

for count in -4 0 2 5 256; do
  if "$work/demo" "$work/bad.pgm" --grays "$count" 2>"$work/error"; then exit 1; fi
  grep -q "can be drawn in 4 or 16 grays, but not in $count" "$work/error"
  test ! -e "$work/bad.pgm"
done
