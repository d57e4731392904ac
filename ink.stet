// What the rows that a caller gives mean. The claims on storing and measuring a page are in these
// terms, and none of this is ever run.

part proofs/counting

import ./geometry { Scale, Term, Viewport }

// A page's rows, from the top down. Each is the lengths of its paper, ink, paper and so on.
pub type Rows = List<List<u32>>

// Returns 1 if pixel x of a row is ink, and 0 if it's paper or isn't in the row.
pub spec fn row_ink(lengths: [u32], x: Int) -> Int {
  claim 0 <= result <= 1
  claim if x < 0 or x >= lengths.sum() { result == 0 }

  if lengths.size == 0 { return 0 }
  before = lengths[..lengths.size - 1]
  if before.sum() <= x < lengths.sum() { before.size % 2 } else { row_ink(before, x) }
}

// Returns row y. One that's above or below the page has no lengths, and so no ink.
pub spec fn row_at(rows: Rows, y: Int) -> [u32] {
  if 0 <= y < rows.size { rows[y] } else { [] }
}

// A page at a scale. Lengths on it are in a unit that measures both kinds of pixel exactly: one of
// the page is `output` units on a side, and one of the view is `source`.
pub spec data Reduced { rows: Rows, source: Term, output: Term }

pub spec fn Reduced.of(rows: Rows, scale: Scale) -> Reduced {
  Reduced { rows, source: scale.source, output: scale.output }
}

// Returns the area of the ink that's under pixel (x, y) of the view.
pub spec fn Reduced.area(self, x: Int, y: Int) -> Int {
  opaque

  claim 0 <= result <= @source * @source by { area_is_bounded(self, x, y, @rows.size) }

  @area_above(x, y, @rows.size)
}

// Returns the area under the ith pixel of a viewport.
pub spec fn Reduced.area_in(self, viewport: Viewport, i: Int) -> Int {
  @area(viewport.column_of(i), viewport.row_of(i))
}

// Returns the part of a pixel's area that's in the page's first few rows.
pub spec fn Reduced.area_above(self, x: Int, y: Int, count: Int) -> Int {
  opaque

  if count <= 0 { return 0 }
  row = row_at(@rows, count - 1)
  @area_above(x, y, count - 1) + @shared(count - 1, y) * @length_left_of(row, x, row.sum())
}

// Returns the length of the ink that's under column x of the view, in a row's first few pixels.
pub spec fn Reduced.length_left_of(self, row: [u32], x: Int, count: Int) -> Int {
  opaque

  claim 0 <= result <= max(min(count * @output - x * @source, @source), 0)

  if count <= 0 { return 0 }
  @length_left_of(row, x, count - 1)
    + if row_ink(row, count - 1) == 1 { @shared(count - 1, x) } else { 0 }
}

// Returns the length that a column of the page shares with one of the view, or a row with a row.
pub spec fn Reduced.shared(self, of_page: Int, of_view: Int) -> Int {
  from = max(of_page * @output, of_view * @source)
  max(min((of_page + 1) * @output, (of_view + 1) * @source) - from, 0)
}
