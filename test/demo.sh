#!/bin/sh
# Runs the demo with each of its options, and with values that it has to refuse.
set -e
work=$(mktemp -d)
trap 'rm -r "$work"' EXIT

stet build demo/main.stet -o "$work/demo"
test "$("$work/demo" "$work/page.pgm")" = "drew 960 x 576 from 2400 x 1440"
"$work/demo" "$work/story.pgm" --scan demo/column.pbm
"$work/demo" "$work/corner.pgm" --width 320 --height 192
cmp "$work/story.pgm" "$work/corner.pgm"

# The layout leaves the story as it was, and brings back the dots in the photograph's right half.
"$work/demo" "$work/marked.pgm" --marks demo/layout.txt --width 320 --height 192
cmp "$work/story.pgm" "$work/marked.pgm"
grays_at() {
  "$work/demo" "$work/spot.pgm" --marks demo/layout.txt --ratio 1 --x "$1" --y 800 --width 20 \
    --height 20 >/dev/null
  tail -c 400 "$work/spot.pgm" | tr -d '\000\377' | wc -c
}

test "$(grays_at 1580)" -eq 400
test "$(grays_at 1600)" -eq 0

# Prints each gray that's in a view of the sample page.
grays_with() {
  "$work/demo" "$work/few.pgm" --grays "$1" >/dev/null
  tail -c $((960 * 576)) "$work/few.pgm" | od -An -v -tu1 | tr -s ' ' '\n' | sed '/^$/d' | sort -nu
}

test "$(grays_with 4)" = "$(seq 0 85 255)"
test "$(grays_with 16)" = "$(seq 0 17 255)"

# Takes a reason and some options, and expects the demo to give that reason and write no picture.
expect_refusal() {
  reason=$1
  shift
  status=0
  "$work/demo" "$work/bad.pgm" "$@" 2>"$work/error" || status=$?
  test "$status" = 1
  grep -qF "$reason" "$work/error"
  test ! -e "$work/bad.pgm"
}

echo "photo 0 0 700 400" >"$work/bad.txt"
expect_refusal "the mark at index 0 has no spacing, and no screen" --marks "$work/bad.txt"

for count in -4 0 2 5 256; do
  expect_refusal "can be drawn in 4 or 16 grays, but not in $count" --grays "$count"
done

expect_refusal "a reduction ratio has to be at least 1" --ratio 0.5
expect_refusal "a reduction ratio's terms can't be above 16777216" --ratio 20000000
