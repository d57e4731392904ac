// A small square of the page as bits, for comparing it with its surroundings. Nothing much larger
// is ever unpacked.

import ./rects { Rect }
import ./runs { Runs, block_side }
import ./shifts { Shift, max_shift }

pub const patch_side = 64

// How far a patch's rows go to each side of its square.
pub const margin = 32
pub const row_count = patch_side + 2 * max_shift

// Some rows of one of the page's strips. Each has 128 bits, with its leftmost pixel lowest.
pub type Strip<n> { low: [u64; n], high: [u64; n] }

// Each row has 128 bits in the same way, with the square in the middle.
pub type Patch { low: [u64; row_count], high: [u64; row_count] }

pub fn Patch.at(runs: Runs, left: Int, top: Int) -> Patch {
  strip = (left - margin).floor_div(block_side)
  first = Strip<row_count>.at(runs, strip, top - max_shift)
  second = Strip<row_count>.at(runs, strip + 1, top - max_shift)
  Patch.across(first, second, left - margin - strip * block_side, 0)
}

// Cuts a patch from two neighboring strips. Its margins start at a column and a row of the first.
pub simd fn Patch.across<n>(first: Strip<n>, second: Strip<n>, column: Size, row: Size) -> Patch {
  require column < block_side, row + row_count <= n

  var patch = Patch.blank()
  if column < 64 {
    join(first.low[row..], first.high[row..], column, edit patch.low)
    join(first.high[row..], second.low[row..], column, edit patch.high)
  } else {
    join(first.high[row..], second.low[row..], column - 64, edit patch.low)
    join(second.low[row..], second.high[row..], column - 64, edit patch.high)
  }

  patch
}

// Fills each of `out` with the 64 bits that start partway through a low word and go on in a high
// one.
inline fn join<n>(low: [u64], high: [u64], from: Size, edit out: [u64; n]) {
  require from < 64, low.size >= n, high.size >= n

  for y in 0..n { out[y] = (low[y] >> from) | (high[y] <<% 1 <<% (63 - from)) }
}

// Unpacks the rows of a strip from `top` down.
pub simd fn Strip.at<n>(runs: Runs, strip: Int, top: Int) -> Strip<n> {
  var rows = Strip<n> { low: [0; n], high: [0; n] }
  for number in max(top, 0) / block_side..min((top + n).ceil_div(block_side), runs.tiers.size) {
    (tier, tier_top) = (runs.tiers[number], number * block_side)
    [block] = tier.blocks_within(strip, strip + 1) else continue
    first_row = max(top - tier_top, 0)
    var at: Size = block.first + block.row_ends().above(first_row)
    for row in first_row..min(top + n - tier_top, block_side) {
      count = block.counts[row]
      if count == 0 { continue }
      y = tier_top + row - top
      (rows.low[y], rows.high[y]) = unpack(tier.starts[at..], tier.lengths[at..], count)
      at += count
    }
  }

  rows
}

// Returns the pixels of the first few runs. Each end of a run flips all the bits from there on.
inline fn unpack(starts: [u8], lengths: [u8], count: u8) -> (u64, u64) {
  require starts.size == lengths.size

  var low = [u64(0); 8], high = [u64(0); 8], done: Size = 0
  loop {
    // Few rows have more runs than this, so the branch is easy to predict.
    (next_starts, next_lengths) = (starts[done..][..16], lengths[done..][..16])
    for half in 0..2 {
      var start = [u64(0); 8], end = [u64(0); 8]
      for k in 0..8 { start[k] = next_starts[8 * half + k] }
      for k in 0..8 { end[k] = next_lengths[8 * half + k] }
      for k in 0..8 {
        end[k] = start[k] + if 8 * half + k < count - done { end[k] } else { 0 }
      }

      for k in 0..8 { low[k] ^= bits_from(start[k]) ^ bits_from(end[k]) }
      for k in 0..8 {
        high[k] ^= bits_from(start[k].saturating_sub(64)) ^ bits_from(end[k].saturating_sub(64))
      }
    }

    done += 16
    if done >= count { break }
  }

  var all_low = u64(0), all_high = u64(0)
  for k in 0..8 { all_low |= low[k] }
  for k in 0..8 { all_high |= high[k] }
  (all_low, all_high)
}

inline fn bits_from(first: u64) -> u64 {
  if first < 64 { u64.max_value() <<% Int(first) } else { 0 }
}

// Takes the ink out of a rectangle, which is measured from the corner of the patch's square.
pub fn Patch.erase(edit self, area: Rect) {
  (from, to) = (max(area.left + margin, 0), max(area.right + margin, 0))
  low = bits_from(u64(from)) ^ bits_from(u64(to))
  high = bits_from(u64(max(from - 64, 0))) ^ bits_from(u64(max(to - 64, 0)))
  for y in max(area.top + max_shift, 0)..min(area.bottom + max_shift, row_count) {
    @low[y] &= ~low
    @high[y] &= ~high
  }
}

pub inline fn Patch.blank() -> Patch { Patch { low: [0; row_count], high: [0; row_count] } }

// Counts the ink in its margins as well as its square.
pub inline fn Patch.all_ink(self) -> Int {
  var count = 0
  for y in 0..row_count { count += @low[y].count_ones() + @high[y].count_ones() }
  count
}

pub inline fn Patch.is_blank(self) -> Bool { @all_ink() == 0 }

pub inline fn Patch.plus(self, other: Patch) -> Patch { @combined(other, (a, b) => a | b) }

pub inline fn Patch.minus(self, other: Patch) -> Patch { @combined(other, (a, b) => a & ~b) }

pub inline fn Patch.shared_with(self, other: Patch) -> Patch { @combined(other, (a, b) => a & b) }

inline fn Patch.combined(self, other: Patch, combine: fn(u64, u64) -> u64) -> Patch {
  var both = Patch.blank()
  for y in 0..row_count { both.low[y] = combine(@low[y], other.low[y]) }
  for y in 0..row_count { both.high[y] = combine(@high[y], other.high[y]) }
  both
}

// Moves its ink to the right and down, by less than a square's side. Paper comes in behind it.
pub inline fn Patch.moved(self, across: Int, down: Int) -> Patch {
  require across.abs() < patch_side, down.abs() < patch_side

  var patch = Patch.blank()
  (count, from, to) = (row_count - down.abs(), max(-down, 0), max(down, 0))
  (low, high, by) = (@low[from..][..count], @high[from..][..count], across.abs())
  edit new_low = patch.low[to..][..count]
  edit new_high = patch.high[to..][..count]
  if across >= 0 {
    for y in 0..count { new_low[y] = low[y] <<% by }
    for y in 0..count { new_high[y] = (high[y] <<% by) | (low[y] >> 1 >> (63 - by)) }
  } else {
    for y in 0..count { new_low[y] = (low[y] >> by) | (high[y] <<% (64 - by)) }
    for y in 0..count { new_high[y] = high[y] >> by }
  }

  patch
}

// Returns row y of the square that's a shift away from this one.
pub inline fn Patch.row(self, y: Int, shift: Shift = Shift { x: 0, y: 0 }) -> u64 {
  at = y + max_shift + shift.y
  (@low[at] >> (margin + shift.x)) | (@high[at] <<% (margin - shift.x))
}

// The rows of a square.
pub type Square = [u64; patch_side]

// Returns the square that's a shift away from this one.
pub inline fn Patch.square(self, shift: Shift = Shift { x: 0, y: 0 }) -> Square {
  claim every y, row in result { row == @row(y, shift) }

  var rows: Square = [0; patch_side]
  for y in 0..patch_side { rows[y] = @row(y, shift) }
  rows
}

pub simd fn Patch.ink(self) -> Int {
  var count = 0
  for y in 0..patch_side { count += @row(y).count_ones() }
  count
}

// Returns the area of the smallest rectangle around its square's ink.
pub fn Patch.inked_area(self) -> Int {
  rows = @square()
  top = rows.find_where(row => row != 0) else return 0
  bottom = rows.find_last_where(row => row != 0) else top
  var columns = u64(0)
  for row in rows { columns |= row }
  (bottom + 1 - top) * (patch_side - columns.leading_zeros() - columns.trailing_zeros())
}

// Counts the pixels that differ from the ones a shift away.
pub simd fn Patch.differences(self, shift: Shift) -> Int {
  count_differences(@square(), @square(shift))
}

pub inline fn count_differences(square: Square, other: [u64]) -> Int {
  require other.size >= patch_side

  var counts = [0; 8], total = 0
  for group in 0..8 {
    for k in 0..8 {
      counts[k] += (square[8 * group + k] ^ other[8 * group + k]).count_ones()
    }
  }

  for k in 0..8 { total += counts[k] }
  total
}
