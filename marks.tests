import ./demo/sample { is_in_dot }
import ./tests/scans { runs_of }

// Returns the marks on a page of 200 by 100, with a screen on its left half that wasn't found.
fn marked(marks: [Mark]) -> Marks {
  runs = runs_of(200, 100, (x, y) => x < 100 and is_in_dot(x, y, 0.4, 7.3, 45.0))
  Marks.new(runs, PhotoMap.new(), marks)
}

fn square_at(left: Coordinate, kind: MarkKind) -> Mark {
  Mark { left, top: 0, width: 100, height: 100, kind }
}

test "the last mark in an area is found, and so is the largest spacing" {
  marks = marked([square_at(0, :photo(9)), square_at(50, :photo(4)), square_at(120, :text)])
  for (x, last, largest) in [(49, 9, 9), (50, 4, 9), (100, 4, 4), (120, 0, 4), (150, 0, 0)] {
    expect marks.last_in(Rect.of_pixel(x, 5)) is some(zone) and (zone.spacing else 0) == last
    expect marks.largest_spacing_in(Rect.of_pixel(x, 5)) == largest
  }

  expect marks.last_in(Rect.of_pixel(-1, 5)) is none
}

test "a spacing is measured, even under a later mark" {
  marks = marked([square_at(0, :photo(none)), square_at(0, :text)])
  expect marks.largest_spacing_in(Rect.of_pixel(5, 5)) is 6 | 7
}

test "a spacing has to be from 2 to 24, even off the page" {
  left = each(0, 200)
  for given in [2, 24] { _ = marked([square_at(left, :photo(given))]) }
  for given in [Int.min_value(), -1, 0, 1, 25, 258, Int.max_value()] {
    expect marked([square_at(left, :photo(given))]) fails MarkError {
      index: 0,
      problem: :spacing_out_of_range,
    }
  }
}

test "the first bad mark is the one that's reported, however long the list is" {
  index = each(0, 1, batch_size - 1, batch_size, 3 * batch_size + 5)
  good = List.filled(index, square_at(0, :photo(none)))
  (bare, coarse) = (square_at(100, :photo(none)), square_at(0, :photo(25)))
  expect marked(good + [bare, coarse]) fails MarkError { index: at, problem: :no_screen }
    and at == index
  expect marked(good + [coarse, bare]) fails MarkError { index: at, problem: :spacing_out_of_range }
    and at == index
}

test "an error says which mark is bad, and why" {
  expect "{MarkError { index: 3, problem: :spacing_out_of_range }}"
    == "the mark at index 3 has a spacing that isn't from 2 to 24"
  expect "{MarkError { index: 0, problem: :no_screen }}"
    == "the mark at index 0 has no spacing, and no screen can be seen there"
}
