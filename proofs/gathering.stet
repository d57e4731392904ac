// Why a tier has exactly the ink of the rows that were sorted into it.

part of runs

// Says whether the lengths that are waiting have the ink of a row that was given.
spec fn stands_for(waiting: [u32], row: [u32]) -> Bool {
  opaque

  waiting.size % 2 == 0
    and every x in 0..max(waiting.sum(), row.sum()) { row_ink(waiting, x) == row_ink(row, x) }
}

spec fn are_waiting(waiting: [u16], row_starts: [Size], rows: Rows, top: Int) -> Bool {
  row_starts.size > 0 and every y in 0..row_starts.size - 1 {
    row_starts[y] <= row_starts[y + 1] <= waiting.size
      and stands_for(waiting[row_starts[y]..row_starts[y + 1]], row_at(rows, top + y))
  }
}

// Says whether all of a row's ink is in the first few strips.
spec fn ends_by(row: [u32], strips: Int) -> Bool {
  every x in block_side * strips..row.sum() { row_ink(row, x) == 0 }
}

proof fn stand_in_ends(waiting: [u32], row: [u32], strips: Int) {
  require stands_for(waiting, row), waiting.sum() <= block_side * strips

  claim ends_by(row, strips)
}

proof fn row_is_cut(
  waiting: [u32],
  row: [u32],
  starts: [u8],
  lengths: [u8],
  strip_ends: [u32],
  first: Int,
  bounds: [Int],
) {
  require stands_for(waiting, row),
    is_cut(waiting, waiting.sum(), starts, lengths, strip_ends, first, bounds)

  claim are_bounds(bounds, strip_ends, first, waiting.sum()), bounds[strip_ends.size] <= starts.size
  claim every strip in 0..strip_ends.size {
    spells(starts, lengths, bounds[strip], bounds[strip + 1], row, strip)
  }
}

// Returns how many runs the index has for a row of a strip.
spec fn Draft.count_at(self, strip: Int, row: Int) -> Int {
  if not (0 <= strip < @block_numbers.size and 0 <= row < block_side) { return 0 }
  number = @block_numbers[strip]
  if 0 < number <= @blocks.size { @blocks[number - 1].counts[row] } else { 0 }
}

spec fn Draft.is_numbered(self) -> Bool {
  every strip, number in @block_numbers {
    number == 0 or (number <= @blocks.size and @blocks[number - 1].strip == strip)
  }
}

spec fn Draft.is_in_order(self) -> Bool {
  @is_numbered()
    and @strip_ends.size == @block_numbers.size
    and @count <= @starts.size
    and @starts.size == @lengths.size
    and every end in @strip_ends { end <= @count }
}

// Says whether the draft has the part of a row that's in a strip, where `bounds` says.
spec fn Draft.has_cell(self, strip: Int, y: Int, bounds: [Int], row: [u32]) -> Bool {
  0 <= strip < bounds.size - 1
    and 0 <= bounds[strip] <= bounds[strip + 1] <= @count
    and @count_at(strip, y) == bounds[strip + 1] - bounds[strip]
    and spells(@starts, @lengths, bounds[strip], bounds[strip + 1], row, strip)
}

// Says whether the draft has a tier's first few rows, and nothing below them.
spec fn Draft.has_rows(self, count: Int, bounds: [List<Int>], rows: Rows, top: Int) -> Bool {
  opaque

  bounds.size == block_side and every y in 0..block_side {
    every strip in 0..@block_numbers.size {
      @has_cell(strip, y, bounds[y], if y < count { row_at(rows, top + y) } else { [] })
        and (y < count or @count_at(strip, y) == 0)
    }
  }
}

proof fn draft_gains_row(
  before: Draft,
  draft: Draft,
  row: Int,
  bounds: [List<Int>],
  cut: List<Int>,
  rows: Rows,
  top: Int,
) {
  spec widest = before.block_numbers.size

  require before.has_rows(row, bounds, rows, top), 0 <= row < block_side, bounds.size == block_side
  require draft.block_numbers.size == widest, cut.size == widest + 1, before.count <= draft.count
  require is_copy(before.starts, before.lengths, 0, before.count, draft.starts, draft.lengths, 0)
  require every bound in cut { 0 <= bound <= draft.count }
  require every strip in 0..widest {
    spells(draft.starts, draft.lengths, cut[strip], cut[strip + 1], row_at(rows, top + row), strip)
  }

  require every strip in 0..widest {
    every y in 0..block_side {
      draft.count_at(strip, y)
        == if y == row { cut[strip + 1] - cut[strip] } else { before.count_at(strip, y) }
    }
  }

  claim draft.has_rows(row + 1, bounds.with_item_at(row, cut), rows, top)

  prove every y in 0..block_side {
    every strip in 0..widest {
      y == row
        or draft.has_cell(strip, y, bounds[y], if y < row { row_at(rows, top + y) } else { [] })
    }
  } by {
    given = if y < row { row_at(rows, top + y) } else { [] }
    prove before.has_cell(strip, y, bounds[y], given)
  }
}

proof fn strip_is_drafted(draft: Draft, strip: Int, bounds: [List<Int>], rows: Rows, top: Int) {
  require draft.has_rows(block_side, bounds, rows, top), 0 <= strip < draft.block_numbers.size

  claim bounds.size == block_side
  claim every y in 0..block_side { draft.has_cell(strip, y, bounds[y], row_at(rows, top + y)) }
}

// The index has a run for each pixel of ink.
proof fn ink_is_counted(draft: Draft, bounds: [List<Int>], rows: Rows, top: Int, y: Int, x: Int) {
  require draft.has_rows(block_side, bounds, rows, top), 0 <= y < block_side
  require ends_by(row_at(rows, top + y), draft.block_numbers.size),
    row_ink(row_at(rows, top + y), x) == 1

  claim 0 <= x / block_side < draft.block_numbers.size,
    draft.count_at(x / block_side, y) > 0,
    draft.count > 0

  strip = x / block_side
  strip_is_drafted(draft, strip, bounds, rows, top)
  (from, to) = (bounds[y][strip], bounds[y][strip + 1])
  unfold spells(draft.starts, draft.lengths, from, to, row_at(rows, top + y), strip)
  prove covering(draft.starts, draft.lengths, from, to, x % block_side) == 1
}

proof fn empty_draft_is_blank(draft: Draft, bounds: [List<Int>], rows: Rows, top: Int) {
  require draft.has_rows(block_side, bounds, rows, top), draft.count == 0
  require every y in 0..block_side { ends_by(row_at(rows, top + y), draft.block_numbers.size) }

  claim every y in 0..block_side { ends_by(row_at(rows, top + y), 0) }

  prove every y in 0..block_side {
    every x in 0..row_at(rows, top + y).sum() { row_ink(row_at(rows, top + y), x) == 0 }
  } by {
    ink_is_counted(draft, bounds, rows, top, y, x)
  }
}

// Says whether the first few rows of a block have been copied to `first` and on.
spec fn has_rows_above(
  block: Block,
  first: Int,
  count: Int,
  starts: [u8],
  lengths: [u8],
  rows: Rows,
  top: Int,
) -> Bool {
  every y in 0..count {
    (from, to) = (first + runs_above(block.counts, y), first + runs_above(block.counts, y + 1))
    spells(starts, lengths, from, to, row_at(rows, top + y), block.strip)
  }
}

pub proof fn lower_rows_start_later(counts: [u8], upper: Int, lower: Int) {
  require 0 <= upper <= lower <= counts.size
  decreases lower

  claim runs_above(counts, upper) <= runs_above(counts, lower)

  if upper < lower { lower_rows_start_later(counts, upper, lower - 1) }
}

proof fn rows_above_stay(
  block: Block,
  first: Int,
  count: Int,
  starts: [u8],
  lengths: [u8],
  new_starts: [u8],
  new_lengths: [u8],
  rows: Rows,
  top: Int,
) {
  require 0 <= first,
    0 <= count <= block_side,
    has_rows_above(block, first, count, starts, lengths, rows, top)
  require is_copy(
    starts,
    lengths,
    0,
    first + runs_above(block.counts, count),
    new_starts,
    new_lengths,
    0,
  )

  claim has_rows_above(block, first, count, new_starts, new_lengths, rows, top)
}

spec fn are_gathered(
  blocks: [Block],
  starts: [u8],
  lengths: [u8],
  end: Int,
  rows: Rows,
  top: Int,
) -> Bool {
  every block in blocks {
    block.row_start(block_side) <= end and block.stores(starts, lengths, rows, top)
  }
}

proof fn gathered_blocks_stay(
  blocks: [Block],
  starts: [u8],
  lengths: [u8],
  end: Int,
  new_starts: [u8],
  new_lengths: [u8],
  rows: Rows,
  top: Int,
) {
  require are_gathered(blocks, starts, lengths, end, rows, top)
  require is_copy(starts, lengths, 0, end, new_starts, new_lengths, 0)

  claim are_gathered(blocks, new_starts, new_lengths, end, rows, top)

  prove every block in blocks { block.stores(new_starts, new_lengths, rows, top) } by {
    rows_above_stay(
      block, block.first, block_side, starts, lengths, new_starts, new_lengths, rows, top,
    )
  }
}

// Says whether the blocks are those of the first few strips, from left to right.
spec fn Draft.are_listed(self, blocks: [Block], count: Int) -> Bool {
  (every j, block in blocks {
    block.strip < count and every i in 0..j { blocks[i].strip < block.strip }
  })
    and every strip, number in @block_numbers {
      strip >= count or number == 0 or any block in blocks { block.strip == strip }
    }
}

proof fn gathered_tier_stores(draft: Draft, tier: Tier, bounds: [List<Int>], rows: Rows, top: Int) {
  require draft.has_rows(block_side, bounds, rows, top),
    draft.are_listed(tier.blocks, draft.block_numbers.size)
  require every y in 0..block_side { ends_by(row_at(rows, top + y), draft.block_numbers.size) }
  require every block in tier.blocks { block.stores(tier.starts, tier.lengths, rows, top) }
  require tier.strips.size == tier.blocks.size,
    every i, block in tier.blocks { tier.strips[i] == block.strip }

  claim tier.stores(rows, top)

  prove every y in 0..block_side { has_ink_only_in(row_at(rows, top + y), tier.strips) } by {
    row = row_at(rows, top + y)
    prove every x in 0..row.sum() {
      row_ink(row, x) == 0 or any strip in tier.strips { strip == x / block_side }
    } by {
      ink_is_counted(draft, bounds, rows, top, y, x)
    }
  }
}
