// A black-and-white page as runs of ink, with an index for finding those in any part of it.
//
// The page is cut into tiers of 128 rows and strips of 128 columns, which cross in blocks. A
// block's runs are stored together, row after row, so those under a row of a view's pixels are
// consecutive. A run's start within its block and its length then take a byte each.

part loading

import parallel
import ./geometry { Side, max_side }

pub const block_side = 128

// A tier's runs are followed by this many empty ones, so that loops can take several at a time.
pub const padding = 32

// The index entry for a block that has ink. A blank block has none.
pub data Block {
  strip: u32,
  first: u32,                // Where its runs start among its tier's.
  counts: [u8; block_side],  // How many runs each of its rows has.
}

pub data Tier {
  blocks: List<Block> = [],  // From left to right.
  starts: List<u8> = [],
  lengths: List<u8> = [],
} where starts.size == lengths.size

pub data Runs { width: Side, height: Side, tiers: List<Tier> }

// Returns the blocks that have ink, in the strips from `left` up to `right`.
pub fn Tier.blocks_within(self, left: Int, right: Int) -> [Block] {
  rest = @blocks[@blocks.partition_point(block => block.strip < left)..]
  rest[..rest.partition_point(block => block.strip < right)]
}

// Returns how many runs a range of a block's rows has.
pub inline fn Block.count_in(self, top: Int, bottom: Int) -> Size {
  var count = u16(0)
  for row in 0..block_side {
    count +%= if u8(top) <= u8(row) < u8(bottom) { @counts[row] } else { 0 }
  }

  count
}

// Returns how many bytes the runs and their index take.
pub fn Runs.stored_bytes(self) -> Int {
  @tiers.sum(tier => 72 + 2 * tier.starts.size + (8 + block_side) * tier.blocks.size)
}
