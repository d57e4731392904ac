#!/bin/sh
# A view doesn't pay for the parts of a page that it can't see.
#
# The same pixels are drawn from a small page, from one that's 500 times as wide and from one that's
# 500 times as tall. The work is counted and not timed, so it's the same on every machine. Only the
# searches of the index may take longer, and even one step for each unseen block is too many.
set -e
most_extra=2000

# Prints the work for the page alone, and then for the page and a view at each ratio. Those take in
# a whole ratio, a fraction, and one that's too large for slabs.
work() {
  stet eval grayview.stet --cost <<END | sed -n 's/.*cost[^:]*: \([0-9]*\) units of work.*/\1/p'
page = album($1, $2); page.width()
  page.width()
  look_at_middle(page, Scale.new(1))
  look_at_middle(page, Scale.new(8, 3))
  look_at_middle(page, Scale.new(128))
END
}

# Prints the work for each view alone.
views() {
  set -- $(work "$1" "$2")
  test $# = 5
  echo $(($3 - $2)) $(($4 - $2)) $(($5 - $2))
}

small=$(views 2 2)
for size in "1000 2" "2 1000"; do
  large=$(views $size)
  echo "the views take $large units of work with $size photographs, and $small with 2 2"
  set -- $small
  for each in $large; do
    test "$1" -gt 0
    test "$each" -le $(($1 + most_extra))
    shift
  done
done
