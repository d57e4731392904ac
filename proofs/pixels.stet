// Why adding a block's runs to one pixel at a time gives exact areas.

part of coverage

// Returns the length of some runs that's left of a position in their block.
spec fn length_of_runs(
  starts: [u8],
  lengths: [u8],
  from: Int,
  to: Int,
  side: Term,
  position: Int,
) -> Int {
  if position <= 0 { return 0 }
  column = position / side
  if column >= block_side {
    return side * overlaps(starts, lengths, from, to, block_side)
  }

  side * overlaps(starts, lengths, from, to, column)
    + position % side * covering(starts, lengths, from, to, column)
}

proof fn slice_has_length(
  starts: [u8],
  lengths: [u8],
  from: Int,
  to: Int,
  side: Term,
  position: Int,
) {
  require 0 <= from <= to <= min(starts.size, lengths.size)

  claim length_of_runs(starts[from..to], lengths[from..to], 0, to - from, side, position)
    == length_of_runs(starts, lengths, from, to, side, position)

  column = min(position / side, block_side)
  runs.slice_overlaps(starts, lengths, from, to, to - from, column)
}

// Returns the length of some rows' ink that's left of both a position and the side of a strip.
spec fn length_until(page: Reduced, top: Int, bottom: Int, position: Int, strip: Int) -> Int {
  page.length_before(top, bottom, min(position, block_side * strip * page.output))
}

// Returns the length of some rows' ink that's under pixel x, and left of a strip.
spec fn Grid.length_left_of(self, top: Int, bottom: Int, strip: Int, x: Int) -> Int {
  opaque

  edge = @start + x * @source
  length_until(@page(), top, bottom, edge + @source, strip)
    - length_until(@page(), top, bottom, edge, strip)
}

// Returns the same for the ink that's in the strip.
spec fn Grid.length_in(self, top: Int, bottom: Int, strip: Int, x: Int) -> Int {
  opaque

  @length_left_of(top, bottom, strip + 1, x) - @length_left_of(top, bottom, strip, x)
}

// Says whether the areas have gained some rows' ink, as far as a strip.
spec fn Grid.has_added(
  self,
  top: Int,
  bottom: Int,
  height: Int,
  strip: Int,
  first: [Int],
  areas: [Int],
) -> Bool {
  first.size == @width and areas.size == @width and every x, area in areas {
    area == first[x] + height * @length_left_of(top, bottom, strip, x)
  }
}

proof fn nothing_is_added(grid: Grid, top: Int, bottom: Int, height: Int, areas: [Int]) {
  require areas.size == grid.width

  claim grid.has_added(top, bottom, height, grid.left, areas, areas)
}

proof fn everything_is_added(
  grid: Grid,
  top: Int,
  bottom: Int,
  height: Int,
  first: [Int],
  areas: [Int],
) {
  require grid.has_added(top, bottom, height, grid.right, first, areas)

  claim every x, area in areas {
    area == first[x] + height * grid.page().length(top, bottom, grid.x + x)
  }
}

proof fn strip_is_added(
  grid: Grid,
  top: Int,
  bottom: Int,
  height: Int,
  strip: Int,
  first: [Int],
  before: [Int],
  areas: [Int],
) {
  require grid.has_added(top, bottom, height, strip, first, before), areas.size == before.size
  require every x, area in areas {
    area == before[x] + height * grid.length_in(top, bottom, strip, x)
  }

  claim grid.has_added(top, bottom, height, strip + 1, first, areas)
}

proof fn blank_has_no_length(
  page: Reduced,
  top: Int,
  bottom: Int,
  from: Int,
  to: Int,
  position: Int,
) {
  require from <= to, is_blank(page.rows, top, bottom, block_side * from, block_side * to)

  claim length_until(page, top, bottom, position, to)
    == length_until(page, top, bottom, position, from)

  end = min(position, block_side * to * page.output)
  if end > block_side * from * page.output {
    (column, offset) = (end.floor_div(page.output), end.floor_mod(page.output))
    ink.position_splits(page, top, bottom, block_side * from, 0)
    ink.blank_adds_nothing(page.rows, top, bottom, block_side * from, block_side * to, column)
    if offset > 0 {
      ink.blank_adds_nothing(page.rows, top, bottom, block_side * from, block_side * to, column + 1)
    }
  }
}

proof fn blank_strips_are_added(
  grid: Grid,
  top: Int,
  bottom: Int,
  height: Int,
  from: Int,
  to: Int,
  first: [Int],
  areas: [Int],
) {
  require grid.has_added(top, bottom, height, from, first, areas)
  require from <= to, is_blank(grid.runs.rows, top, bottom, block_side * from, block_side * to)

  claim grid.has_added(top, bottom, height, to, first, areas)

  prove every x in 0..grid.width {
    grid.length_left_of(top, bottom, to, x) == grid.length_left_of(top, bottom, from, x)
  } by {
    edge = grid.start + x * grid.source
    blank_has_no_length(grid.page(), top, bottom, from, to, edge)
    blank_has_no_length(grid.page(), top, bottom, from, to, edge + grid.source)
  }
}

proof fn pixel_misses_strip(grid: Grid, top: Int, bottom: Int, strip: Int, x: Int, origin: Int) {
  require origin == block_side * grid.output * strip - grid.start
  require x < origin.floor_div(grid.source)
    or x >= (origin + block_side * grid.output).ceil_div(grid.source)

  claim grid.length_in(top, bottom, strip, x) == 0

  prove (x + 1) * grid.source <= origin or x * grid.source >= origin + block_side * grid.output
}

// A block's runs have the ink of its strip, up to any position in it.
proof fn runs_have_length(
  page: Reduced,
  tier: Tier,
  block: Block,
  top: Int,
  count: Int,
  position: Int,
) {
  spec row = top % block_side
  spec edge = block_side * block.strip * page.output + position

  require 0 <= top,
    0 < count <= block_side - row,
    block.stores(tier.starts, tier.lengths, page.rows, top - row)

  claim length_of_runs(
    tier.starts,
    tier.lengths,
    block.row_start(row),
    block.row_start(row + count),
    page.output,
    position,
  )
    == length_until(page, top, top + count, edge, block.strip + 1)
      - length_until(page, top, top + count, edge, block.strip)

  (left, column) = (block_side * block.strip, min(position / page.output, block_side))
  if position > 0 {
    ink.position_splits(page, top, top + count, left, 0)
    runs.block_overlaps(tier, block, page.rows, top - row, row, row + count, column)
    if column == block_side {
      ink.position_splits(page, top, top + count, left + block_side, 0)
    } else {
      ink.position_splits(page, top, top + count, left + column, position % page.output)
      runs.block_overlaps(tier, block, page.rows, top - row, row, row + count, column + 1)
      runs.overlaps_grow(
        tier.starts,
        tier.lengths,
        block.row_start(row),
        block.row_start(row + count),
        column,
      )
    }
  }
}

proof fn pixel_has_runs(grid: Grid, tier: Tier, block: Block, top: Int, count: Int, x: Int) {
  spec row = top % block_side
  spec from = block.row_start(row)
  spec to = block.row_start(row + count)
  spec position = grid.start + x * grid.source - block_side * grid.output * block.strip

  require 0 <= top,
    0 < count <= block_side - row,
    block.stores(tier.starts, tier.lengths, grid.runs.rows, top - row)

  claim grid.length_in(top, top + count, block.strip, x)
    == length_of_runs(tier.starts, tier.lengths, from, to, grid.output, position + grid.source)
      - length_of_runs(tier.starts, tier.lengths, from, to, grid.output, position)

  runs_have_length(grid.page(), tier, block, top, count, position)
  runs_have_length(grid.page(), tier, block, top, count, position + grid.source)
}
