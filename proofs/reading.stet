// What the code that reads a tier can rely on.

part of runs

proof fn range_is_within(tier: Tier, left: Int, right: Int, from: Int, count: Int) {
  require tier.is_in_order(),
    0 <= from,
    0 <= count,
    from + count <= min(tier.strips.size, tier.blocks.size)
  require from == 0 or tier.strips[from - 1] < left,
    from == tier.strips.size or tier.strips[from] >= left
  require count == 0 or tier.strips[from + count - 1] < right
  require from + count == tier.strips.size
    or count == right - left
    or tier.strips[from + count] >= right

  claim tier.has_within(tier.blocks[from..from + count], left, right)

  prove every i in from..tier.strips.size { tier.strips[i] >= left + i - from }
}

pub proof fn row_ends_count(ends: RowEnds, counts: [u8], row: Int) {
  require ends.are_of(counts), 0 <= row <= block_side

  claim ends.above(row) == runs_above(counts, row)
  claim row == block_side or ends.through(row) == runs_above(counts, row + 1)
}

// Adds up how much of some runs is left of a column of their block.
pub spec fn overlaps(starts: [u8], lengths: [u8], from: Int, to: Int, column: Int) -> Int {
  decreases to - from

  if not 0 <= from < to <= min(starts.size, lengths.size) { return 0 }
  overlaps(starts, lengths, from, to - 1, column)
    + min(max(column - starts[to - 1], 0), lengths[to - 1])
}

pub proof fn overlaps_add_up(
  starts: [u8],
  lengths: [u8],
  from: Int,
  middle: Int,
  to: Int,
  column: Int,
) {
  require 0 <= from <= middle <= to <= min(starts.size, lengths.size)
  decreases to - middle

  claim overlaps(starts, lengths, from, to, column)
    == overlaps(starts, lengths, from, middle, column)
      + overlaps(starts, lengths, middle, to, column)

  if middle < to {
    overlaps_add_up(starts, lengths, from, middle, to - 1, column)
  }
}

pub proof fn slice_overlaps(
  starts: [u8],
  lengths: [u8],
  from: Int,
  to: Int,
  count: Int,
  column: Int,
) {
  require 0 <= from <= to <= min(starts.size, lengths.size), 0 <= count <= to - from
  decreases count

  claim overlaps(starts[from..to], lengths[from..to], 0, count, column)
    == overlaps(starts, lengths, from, from + count, column)
  claim covering(starts[from..to], lengths[from..to], 0, count, column)
    == covering(starts, lengths, from, from + count, column)

  if count > 0 { slice_overlaps(starts, lengths, from, to, count - 1, column) }
}

pub proof fn overlaps_grow(starts: [u8], lengths: [u8], from: Int, to: Int, column: Int) {
  decreases to - from

  claim overlaps(starts, lengths, from, to, 0) == 0
  claim overlaps(starts, lengths, from, to, column + 1)
    == overlaps(starts, lengths, from, to, column) + covering(starts, lengths, from, to, column)

  if from < to { overlaps_grow(starts, lengths, from, to - 1, column) }
}

proof fn row_overlaps(
  starts: [u8],
  lengths: [u8],
  from: Int,
  to: Int,
  row: [u32],
  strip: Int,
  column: Int,
) {
  require spells(starts, lengths, from, to, row, strip), 0 <= strip, 0 <= column <= block_side
  decreases column

  claim overlaps(starts, lengths, from, to, column)
    == ink.ink_left_of(row, block_side * strip + column) - ink.ink_left_of(row, block_side * strip)

  overlaps_grow(starts, lengths, from, to, column - 1)
  if column > 0 {
    row_overlaps(starts, lengths, from, to, row, strip, column - 1)
  }
}

// The runs in some of a block's rows have as much left of a column as those rows have ink.
pub proof fn block_overlaps(
  tier: Tier,
  block: Block,
  rows: Rows,
  top: Int,
  upper: Int,
  lower: Int,
  column: Int,
) {
  require block.stores(tier.starts, tier.lengths, rows, top)
  require 0 <= upper <= lower <= block_side, 0 <= column <= block_side
  decreases lower

  spec from = block.row_start(upper)
  spec to = block.row_start(lower)
  spec left = block_side * block.strip
  claim from <= to, from == to or to <= tier.starts.size
  claim every i in from..to { tier.starts[i] + tier.lengths[i] <= block_side }
  claim overlaps(tier.starts, tier.lengths, from, to, column)
    == ink_count(rows, top + upper, top + lower, left + column)
      - ink_count(rows, top + upper, top + lower, left)

  if upper < lower {
    block_overlaps(tier, block, rows, top, upper, lower - 1, column)
    (middle, row) = (block.row_start(lower - 1), row_at(rows, top + lower - 1))

    row_overlaps(tier.starts, tier.lengths, middle, to, row, block.strip, column)
    overlaps_add_up(tier.starts, tier.lengths, from, middle, to, column)
  }
}

// The blank strips before block i start here. For i = blocks.size, they're those after the last.
pub spec fn blank_from(blocks: [Block], i: Int, left: Int) -> Int {
  if 0 < i <= blocks.size { blocks[i - 1].strip + 1 } else { left }
}

pub spec fn blank_to(blocks: [Block], i: Int, right: Int) -> Int {
  if 0 <= i < blocks.size { blocks[i].strip } else { right }
}

// Says whether some blocks have all the ink that a tier of the page has in a range of strips.
pub spec fn Tier.has_all_ink(
  self,
  blocks: [Block],
  left: Int,
  right: Int,
  rows: Rows,
  top: Int,
) -> Bool {
  opaque

  (every block in blocks {
    left <= block.strip < right and block.stores(@starts, @lengths, rows, top)
  })
    and every i in 0..blocks.size + 1 {
      (from, to) = (blank_from(blocks, i, left), blank_to(blocks, i, right))
      from <= to and is_blank(rows, top, top + block_side, block_side * from, block_side * to)
    }
}

pub proof fn blocks_have_all_ink(
  tier: Tier,
  blocks: [Block],
  left: Int,
  right: Int,
  rows: Rows,
  top: Int,
) {
  require tier.stores(rows, top),
    left <= right,
    not tier.is_in_order() or tier.has_within(blocks, left, right)

  claim tier.has_all_ink(blocks, left, right, rows, top)
}
