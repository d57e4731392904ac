// What the rows that a caller gives mean. The claims on storing and measuring a page are in these
// terms, and none of this is ever run.

// A page's rows, from the top down. Each is the lengths of its paper, ink, paper and so on.
pub type Rows = List<List<u32>>

// Returns 1 if pixel x of a row is ink, and 0 if it's paper or isn't in the row.
pub spec fn row_ink(lengths: [u32], x: Int) -> Int {
  claim 0 <= result <= 1
  claim if x < 0 or x >= lengths.sum() { result == 0 }

  if lengths.size == 0 { return 0 }
  before = lengths[..lengths.size - 1]
  if before.sum() <= x < lengths.sum() { before.size % 2 } else { row_ink(before, x) }
}

// Returns row y. One that's above or below the page has no lengths, and so no ink.
pub spec fn row_at(rows: Rows, y: Int) -> [u32] {
  if 0 <= y < rows.size { rows[y] } else { [] }
}

// Every other length is ink, starting with the second.
pub proof fn lengths_alternate(lengths: [u32], i: Int) {
  require 0 <= i < lengths.size
  decreases lengths.size

  claim every x in lengths[..i].sum()..lengths[..i + 1].sum() { row_ink(lengths, x) == i % 2 }

  if i < lengths.size - 1 { lengths_alternate(lengths[..lengths.size - 1], i) }
}
