// A small square of the page as bits, for comparing it with its surroundings. Nothing larger is
// ever unpacked.

import ./runs { Runs }

pub const patch_side = 64
pub const max_shift = 24

pub type Offset = Int where -max_shift <= it <= max_shift

pub data Shift { x: Offset, y: Offset }

const margin = 32
const row_count = patch_side + 2 * max_shift

// Each row has 128 bits, with the square in the middle and its leftmost pixel lowest.
pub type Patch { low: [u64; row_count], high: [u64; row_count] }

pub fn Patch.at(runs: Runs, left: Int, top: Int) -> Patch {
  var patch = Patch { low: [0; row_count], high: [0; row_count] }
  first_row = top - max_shift
  for y in max(first_row, 0)..min(first_row + row_count, runs.height()) {
    (patch.low[y - first_row], patch.high[y - first_row]) = unpack(runs, left - margin, y)
  }

  patch
}

// Returns 128 pixels of a row. Each end of a run flips all the bits from there on.
fn unpack(runs: Runs, left: Int, y: Int) -> (u64, u64) {
  rest = runs.row_from(y, max(left, 0))
  var words = [u64(0); 3], column = rest.column - left
  for pair in rest.pairs {
    start = column + pair.paper
    if start >= 128 { break }
    column = start + pair.ink
    for edge in [max(start, 0), min(column, 128)] {
      words[edge / 64] ^= u64.max_value() <<% (edge % 64)
    }
  }

  (words[0], if words[0] >> 63 == 1 { ~words[1] } else { words[1] })
}

// Returns row y of the square that's a shift away from this one.
pub inline fn Patch.row(self, y: Int, shift: Shift = Shift { x: 0, y: 0 }) -> u64 {
  at = y + max_shift + shift.y
  (@low[at] >> (margin + shift.x)) | (@high[at] <<% (margin - shift.x))
}

pub fn Patch.ink(self) -> Int {
  var count = 0
  for y in 0..patch_side { count += @row(y).count_ones() }
  count
}

// Counts the pixels that differ from the ones a shift away.
pub simd fn Patch.differences(self, shift: Shift) -> Int {
  var count = 0
  for y in 0..patch_side { count += (@row(y) ^ @row(y, shift)).count_ones() }
  count
}
