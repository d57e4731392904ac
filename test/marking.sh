#!/bin/sh
# A view doesn't pay for marks that it can't see, and a mark's cost doesn't depend on its size or on
# the page's. The work is counted, as in unseen.sh.
set -e

# Only the searches of the index may take longer. This is half a unit for each mark.
most_extra=10000

# Takes a page and some calls on it, and prints the work for each call alone.
work() {
  page=$1
  shift
  {
    echo "var page = $page; page.width()"
    printf '  %s\n' "page.width()" "$@"
  } | stet eval grayview.stet --cost |
    sed -n 's/.*cost[^:]*: \([0-9]*\) units of work.*/\1/p' |
    awk 'NR == 2 { base = $1 } NR > 2 { print $1 - base }'
}

views() {
  work "marked(album(4, 4), $1)" "look_at_middle(page, Scale.new(1))" \
    "look_at_middle(page, Scale.new(8, 3))" "look_at_middle(page, Scale.new(128))"
}

# Takes two lists of marks, of which the views see the same.
compare() {
  few=$(views "$1")
  many=$(views "$2")
  echo "the views take" $many "units of work with $2, and" $few "with $1"
  set -- $few
  test $# = 3
  for each in $many; do
    test "$1" -gt 0
    test "$each" -le $(($1 + most_extra))
    shift
  done
  test $# = 0
}

compare "[]" "marks_around_middle(20000)"
compare "marks_in_pile(1)" "marks_in_pile(20000)"

set -- $(work "album(2, 2)" "mark_square(edit page, 1)") \
  $(work "album(1000, 2)" "mark_square(edit page, max_side)")
echo "a small mark on a small page takes $1 units of work, and all of a large one takes $2"
test "$1" -gt 0
test "$2" -le $(($1 + 20))
