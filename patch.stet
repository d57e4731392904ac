// A small square of the page as bits, for comparing it with its surroundings. Nothing larger is
// ever unpacked.

import ./runs { Runs, block_side }

pub const patch_side = 64
pub const max_shift = 24

pub type Offset = Int where -max_shift <= it <= max_shift

pub data Shift { x: Offset, y: Offset }

const margin = 32
const row_count = patch_side + 2 * max_shift

// Each row has 128 bits, with the square in the middle and its leftmost pixel lowest.
pub type Patch { low: [u64; row_count], high: [u64; row_count] }

pub fn Patch.at(runs: Runs, left: Int, top: Int) -> Patch {
  strip = (left - margin).floor_div(block_side)
  (first, second) = (unpack(runs, strip, top - max_shift), unpack(runs, strip + 1, top - max_shift))
  var patch = Patch { low: [0; row_count], high: [0; row_count] }
  offset = left - margin - strip * block_side
  for y in 0..row_count {
    words = [first[y][0], first[y][1], second[y][0], second[y][1]]
    word = offset / 64
    patch.low[y] = bits_from(offset % 64, words[word], words[word + 1])
    patch.high[y] = bits_from(offset % 64, words[word + 1], words[word + 2])
  }

  patch
}

fn bits_from(offset: Int, low: u64, high: u64) -> u64 {
  (low >> offset) | (high <<% 1 <<% (63 - offset))
}

// Returns some rows of a strip.
fn unpack(runs: Runs, strip: Int, top: Int) -> [[u64; 2]; row_count] {
  var rows = [[u64(0); 2]; row_count]
  for number in max(top, 0) / block_side
      ..min((top + row_count).ceil_div(block_side), runs.tiers.size) {
    tier = runs.tiers[number]
    [block] = tier.blocks_within(strip, strip + 1) else continue
    (from, to) =
      (max(top - number * block_side, 0), min(top + row_count - number * block_side, block_side))
    var at = block.first + block.row_ends().above(from)
    for row in from..to {
      edit bits = rows[number * block_side + row - top]
      for i in at..at + block.counts[row] {
        (start, end) = (tier.starts[i], tier.starts[i] + tier.lengths[i])
        for k in 0..2 { bits[k] |= left_of[start][k] ^ left_of[end][k] }
      }

      at += block.counts[row]
    }
  }

  rows
}

// For each column of a block, the pixels to its left.
const left_of: List<[u64; 2]> = List.filled_by(block_side + 1, x => [ones(x), ones(x - 64)])

fn ones(count: Int) -> u64 {
  if count >= 64 { u64.max_value() } else { (u64(1) << max(count, 0)) - 1 }
}

// Returns row y of the square that's a shift away from this one.
pub inline fn Patch.row(self, y: Int, shift: Shift = Shift { x: 0, y: 0 }) -> u64 {
  at = y + max_shift + shift.y
  (@low[at] >> (margin + shift.x)) | (@high[at] <<% (margin - shift.x))
}

pub fn Patch.ink(self) -> Int {
  var count = 0
  for y in 0..patch_side { count += @row(y).count_ones() }
  count
}

// Counts the pixels that differ from the ones a shift away.
pub simd fn Patch.differences(self, shift: Shift) -> Int {
  var count = 0
  for y in 0..patch_side { count += (@row(y) ^ @row(y, shift)).count_ones() }
  count
}
