// A black-and-white page as runs of ink, with an index for finding those in any part of it.
//
// The page is cut into tiers of 128 rows and strips of 128 columns, which cross in blocks. A
// block's runs are stored together, row after row, so those under a row of a view's pixels are
// consecutive. A run's start within its block and its length then take a byte each.

part loading, proofs/cutting, proofs/gathering, proofs/waiting, proofs/reading

import parallel
import ./geometry { Side, max_side }
import ./ink { Rows, ink_count, is_blank, row_at, row_ink }

pub const block_side = 128

// A tier's runs are followed by this many empty ones, so that loops can take several at a time.
pub const padding = 32

// The index entry for a block that has ink. A blank block has none.
pub data Block {
  strip: u32,
  first: u32,                // Where its runs start among its tier's.
  counts: [u8; block_side],  // How many runs each of its rows has.
}

pub data Tier {
  blocks: List<Block> = [],  // From left to right.
  strips: List<u32> = [],    // Each block's strip again, so that a search reads less memory.
  starts: List<u8> = [],
  lengths: List<u8> = [],
} where starts.size == lengths.size

pub type Runs {
  pub readonly width: Side,
  pub readonly height: Side,
  pub readonly tiers: List<Tier>,
  pub readonly rows: ProofOnly<Rows>,  // The rows that were given, which only proofs can read.
}
  claim @height == @rows.size, every row in @rows { row.sum() == @width }
  claim @tiers.size == @height.ceil_div(block_side), are_stored(@tiers, @rows)

pub spec fn are_stored(tiers: [Tier], rows: Rows) -> Bool {
  every number, tier in tiers { tier.stores(rows, block_side * number) }
}

// Returns where a row's runs start among its tier's.
pub spec fn Block.row_start(self, row: Int) -> Int { @first + runs_above(@counts, row) }

pub spec fn runs_above(counts: [u8], row: Int) -> Int {
  claim result >= 0

  if 0 < row <= counts.size { runs_above(counts, row - 1) + counts[row - 1] } else { 0 }
}

// Says whether a tier has exactly the ink of the page's rows from `top` down.
pub spec fn Tier.stores(self, rows: Rows, top: Int) -> Bool {
  opaque

  @is_in_order()
    and (every block in @blocks { block.stores(@starts, @lengths, rows, top) })
    and every row in 0..block_side { has_ink_only_in(row_at(rows, top + row), @strips) }
}

pub spec fn Block.stores(self, starts: [u8], lengths: [u8], rows: Rows, top: Int) -> Bool {
  opaque

  every row in 0..block_side {
    spells(starts, lengths, @row_start(row), @row_start(row + 1), row_at(rows, top + row), @strip)
  }
}

pub spec fn has_ink_only_in(row: [u32], strips: [u32]) -> Bool {
  opaque

  every x in 0..row.sum() {
    row_ink(row, x) == 0 or any strip in strips { strip == x / block_side }
  }
}

// Counts the runs from `from` up to `to` that have a column of their block.
pub spec fn covering(starts: [u8], lengths: [u8], from: Int, to: Int, column: Int) -> Int {
  decreases to - from

  if not 0 <= from < to <= min(starts.size, lengths.size) { return 0 }
  is_covered = 0 <= column - starts[to - 1] < lengths[to - 1]
  covering(starts, lengths, from, to - 1, column) + Int(is_covered)
}

// Says whether some runs are the part of a row that's in a strip. They lie inside the strip, each
// pixel of ink is in just one of them, and no paper is in any.
pub spec fn spells(
  starts: [u8],
  lengths: [u8],
  from: Int,
  to: Int,
  row: [u32],
  strip: Int,
) -> Bool {
  opaque

  0 <= from <= to <= min(starts.size, lengths.size)
    and (every i in from..to { starts[i] + lengths[i] <= block_side })
    and every column in 0..block_side {
      covering(starts, lengths, from, to, column) == row_ink(row, block_side * strip + column)
    }
}

// Returns the blocks that have ink, in the strips from `left` up to `right`.
pub fn Tier.blocks_within(self, left: Int, right: Int) -> [Block] {
  claim if @is_in_order() { @has_within(result, left, right) }

  from = @strips.partition_point(strip => strip < left)
  count = @strips[from..].first_items(right - left).partition_point(strip => strip < right)
  proof if @is_in_order() { range_is_within(self, left, right, from, count) }
  @blocks[from..from + count]
}

// Says whether some blocks are those of the tier's that are in a range of strips, and no others.
pub spec fn Tier.has_within(self, blocks: [Block], left: Int, right: Int) -> Bool {
  opaque

  (every block in blocks { left <= block.strip < right and @blocks.has(block) })
    and (every j, block in blocks {
      every i in 0..j { blocks[i].strip < block.strip }
    })
    and every strip in @strips {
      not left <= strip < right or any block in blocks { block.strip == strip }
    }
}

pub spec fn Tier.is_in_order(self) -> Bool {
  opaque

  @strips.size == @blocks.size
    and (every i, block in @blocks { block.strip == @strips[i] })
    and every j, strip in @strips {
      every i in 0..j { @strips[i] < strip }
    }
}

// Returns how many bytes the runs and their index take.
pub fn Runs.stored_bytes(self) -> Int {
  @tiers.sum(tier => 96 + 2 * tier.starts.size + (12 + block_side) * tier.blocks.size)
}

// Where each row's runs end among those of a block. Every fourth row's are together.
pub type RowEnds { ends: [[u16; block_side / 4]; 4] }

pub spec fn RowEnds.are_of(self, counts: [u8]) -> Bool {
  opaque

  every row in 0..block_side { @ends[row % 4][row / 4] == runs_above(counts, row + 1) }
}

pub inline fn Block.row_ends(self) -> RowEnds {
  claim result.are_of(@counts)

  var ends = @ends_in_groups()
  var above = moved_along<1>(ends[3])
  double_reach<1>(edit above, proof_only(@counts))
  double_reach<2>(edit above, proof_only(@counts))
  double_reach<4>(edit above, proof_only(@counts))
  double_reach<8>(edit above, proof_only(@counts))
  double_reach<16>(edit above, proof_only(@counts))
  for j in 0..4 { add(above, edit ends[j]) }

  prove every row in 0..block_side { ends[row % 4][row / 4] == runs_above(@counts, row + 1) }
  RowEnds { ends }
}

// Returns where each row's runs end among those of its group of four rows.
inline fn Block.ends_in_groups(self) -> [[u16; 32]; 4] {
  claim every j in 0..4 {
    every k in 0..32 {
      result[j][k] == runs_above(@counts, 4 * k + j + 1) - runs_above(@counts, 4 * k)
    }
  }

  var ends = [[u16(0); 32]; 4]
  for j in 0..4 {
    for k in 0..32 { ends[j][k] = @counts[4 * k + j] }
  }

  for j in 1..4 {
    invariant every i in 0..4 {
      every k in 0..32 {
        ends[i][k]
          == if i < j {
            runs_above(@counts, 4 * k + i + 1) - runs_above(@counts, 4 * k)
          } else {
            @counts[4 * k + i]
          }
      }
    }

    for k in 0..32 { ends[j][k] += ends[j - 1][k] }
  }

  ends
}

// Says whether each total is of the runs in the `reach` groups of four rows above its own.
spec fn has_totals(totals: [u16; 32], counts: [u8], reach: Int) -> Bool {
  every k in 0..32 {
    totals[k] == runs_above(counts, 4 * k) - runs_above(counts, 4 * (k - reach))
  }
}

inline fn double_reach<reach>(edit totals: [u16; 32], counts: ProofOnly<[u8; block_side]>) {
  proved require has_totals(totals, counts, reach)
  claim has_totals(totals, counts, 2 * reach)

  add(moved_along<reach>(totals), edit totals)
}

inline fn moved_along<distance>(items: [u16; 32]) -> [u16; 32] {
  claim every k in 0..32 {
    result[k] == if k >= distance { items[k - distance] } else { 0 }
  }

  var moved = [u16(0); 32]
  for k in 0..32 { moved[k] = items[(k + 32 - distance) % 32] }
  for k in 0..32 {
    moved[k] = if k >= distance { moved[k] } else { 0 }
  }

  moved
}

inline fn add(more: [u16; 32], edit sums: [u16; 32]) {
  claim every k in 0..32 { sums[k] == old sums[k] + more[k] }

  for k in 0..32 { sums[k] += more[k] }
}

// Returns how many of the block's runs are in a row or above it.
pub inline fn RowEnds.through(self, row: Size) -> Size { @ends[row % 4][row / 4] }

// Returns how many are above a row.
pub inline fn RowEnds.above(self, row: Size) -> Size {
  if row == 0 { 0 } else { @through(row - 1) }
}

// Returns how many of a run's pixels are to the left of a column of its block.
pub inline fn overlap(start: u8, length: u8, column: u8) -> u8 {
  min(column.saturating_sub(start), length)
}
