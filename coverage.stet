// Works out exactly how much ink is under each pixel of a view, a row of pixels at a time.
//
// Lengths here are in a unit that measures both kinds of pixel exactly. At a ratio of 7 to 3,
// `source` is 7 and `output` is 3. So 7 pixels of the page that are 3 units on a side make 3 of the
// view that are 7 on a side, and nothing is ever rounded.
//
// A side is at most 2^24 units, so no sum here passes 2^49.
//
// At most ratios a block lies under many pixels, and slabs.stet adds its runs to them all at once.
// The code here is for larger ratios, and adds a block's runs to one pixel at a time.

part proofs/pixels

import ./geometry { Scale, Term }
import ./ink { Reduced, ink_count, is_blank }
import ./runs { Block, Runs, Tier, blank_from, blank_to, block_side, covering, overlap, overlaps }
import ./slabs { Ruler, SlabMeter }

// What all the rows of a view share.
pub type Grid {
  runs: read Runs,
  source: Term,  // The scale's term, which is also the side of a pixel of the view.
  output: Term,  // The other term, which is the side of a pixel of the page.
  pub readonly width: Size,
  start: Int,     // Where the view's left edge is.
  left: Int,      // The first strip that's in view.
  right: Int,     // The strip after the last.
  ruler: Ruler?,  // It's none if the ratio is too large for slabs.
  pub readonly x: ProofOnly<Int>,
}
  claim if @ruler is some(ruler) {
    ruler.page() == @page() and ruler.x == @x and ruler.padded_width >= @width
  }
  claim @start == @x * @source, @left <= @right
  claim block_side * @left * @output <= @start
  claim @start + @width * @source <= block_side * @right * @output

pub spec fn Grid.page(self) -> Reduced {
  Reduced { rows: @runs.rows, source: @source, output: @output }
}

// Lays out `width` pixels, from column x of the reduced page.
pub fn Grid.new(runs: Runs, scale: Scale, x: Int, width: Size) -> Grid {
  claim result.page() == Reduced.of(runs.rows, scale), result.x == x, result.width == width

  (start, strip_side) = (x * scale.source, block_side * scale.output)
  Grid {
    runs,
    source: scale.source,
    output: scale.output,
    width,
    start,
    left: start.floor_div(strip_side),
    right: (start + width * scale.source).ceil_div(strip_side),
    ruler: Ruler.of(runs, scale, x, width),
    x: proof_only(x),
  }
}

// Returns the area of a whole pixel.
pub fn Grid.full_area(self) -> Int { @source * @source }

// Returns how long a row has to be for a Meter to fill it.
pub fn Grid.padded_width(self) -> Size { @width.round_up(slabs.lanes) }

// Measures consecutive rows.
pub type Meter { method: Method, pub readonly next: ProofOnly<Line> }
  claim match @method {
    :by_slabs(meter) => meter.is_ready()
      and meter.ruler.padded_width >= @next.width
      and @next
        == Line { page: meter.ruler.page(), x: meter.ruler.x, y: meter.y, width: @next.width }
    :by_pixels(meter) => @next == meter.grid.line(meter.y)
  }

// Some of the pixels in row y of a reduced page, from column x on.
pub spec data Line { page: Reduced, x: Int, y: Int, width: Int }

pub spec fn Grid.line(self, y: Int) -> Line { Line { page: @page(), x: @x, y, width: @width } }

type Method = by_slabs(SlabMeter) | by_pixels(PixelMeter)

type PixelMeter { grid: read Grid, y: Int, areas: List<Int> }
  claim @areas.size == @grid.width

// Gets ready to measure a range of the reduced page's rows.
pub fn Meter.new(grid: Grid, top: Int, bottom: Int) -> Meter {
  claim result.next == grid.line(top)

  next: ProofOnly<Line> = proof_only(grid.line(top))
  if grid.ruler is some(ruler) {
    return Meter { method: :by_slabs(SlabMeter.new(ruler, top, bottom)), next }
  }

  Meter { method: :by_pixels(PixelMeter { grid, y: top, areas: List.filled(grid.width, 0) }), next }
}

// Fills `out` with `convert` of the ink area under each pixel in the next row.
pub inline fn Meter.measure_row<T: Plain>(edit self, edit out: [T], convert: fn(u64) -> T) {
  spec line = old @next
  claim @next == Line { ..line, y: line.y + 1 }, line.width <= out.size
  claim every x in 0..line.width {
    identical(out[x], convert(u64(line.page.area(line.x + x, line.y))))
  }

  match edit @method {
    :by_slabs(meter) => meter.measure_row(edit out, convert)
    :by_pixels(meter) => {
      meter.grid.measure_row(meter.y, edit meter.areas)
      meter.y += 1
      for x, area in meter.areas {
        invariant x <= out.size
        invariant every i in 0..x {
          identical(out[i], convert(u64(line.page.area(line.x + i, line.y))))
        }

        out[x] = convert(u64(area))
      }
    }
  }

  @next = proof_only(Line { ..line, y: line.y + 1 })
}

fn Grid.measure_row(self, y: Int, edit areas: [Int]) {
  spec page = @page()
  proved require areas.size == @width
  claim every x, area in areas { area == page.area(@x + x, y) }

  areas.fill(0)
  (top, bottom) = (y * @source, (y + 1) * @source)
  var row = max(top.floor_div(@output), 0)
  prove every x in 0..@width { page.area_above(@x + x, y, row) == 0 } by {
    ink.area_is_bounded(page, @x + x, y, row)
  }

  while row < min(bottom.ceil_div(@output), @runs.height) {
    invariant row >= 0, (row + 1) * @output > top
    invariant every x, area in areas { area == page.area_above(@x + x, y, row) }

    // Rows that are wholly under the pixels are taken together, as far as the end of their tier.
    height = min((row + 1) * @output, bottom) - max(row * @output, top)
    whole = min(bottom / @output - row, block_side - row % block_side)
    count = if height == @output { whole } else { 1 }
    @add_rows(row, count, height, edit areas)
    prove every x, area in areas { area == page.area_above(@x + x, y, row + count) } by {
      ink.slab_adds_area(page, @x + x, y, row, row + count, height)
    }

    row += count
  }

  prove every x in 0..@width { page.area_above(@x + x, y, row) == page.area(@x + x, y) } by {
    ink.area_is_complete(page, @x + x, y, row)
  }
}

// Adds the runs of some rows of one tier, which each have `height` units inside the row of pixels.
simd fn Grid.add_rows(self, top: Int, count: Int, height: Int, edit areas: [Int]) {
  spec page = @page()
  proved require areas.size == @width, 0 <= top, 0 < count <= block_side - top % block_side
  claim every x, area in areas {
    area == old areas[x] + height * page.length(top, top + count, @x + x)
  }

  (tier, row) = (@runs.tiers[top / block_side], top % block_side)
  blocks = tier.blocks_within(@left, @right)
  proof runs.blocks_have_all_ink(tier, blocks, @left, @right, page.rows, top - row)
  proof nothing_is_added(self, top, top + count, height, areas)
  for i, block in blocks {
    // The areas have gained the ink of the strips up to the end of the last block.
    invariant @has_added(top, top + count, height, blank_from(blocks, i, @left), old areas, areas)

    proof {
      blank_strips_are_added(
        self,
        top,
        top + count,
        height,
        blank_from(blocks, i, @left),
        block.strip,
        old areas,
        areas,
      )
    }

    spec before = areas
    @add_block(tier, block, top, count, height, edit areas)
    proof strip_is_added(self, top, top + count, height, block.strip, old areas, before, areas)
  }

  proof {
    blank_strips_are_added(
      self,
      top,
      top + count,
      height,
      blank_from(blocks, blocks.size, @left),
      @right,
      old areas,
      areas,
    )
    everything_is_added(self, top, top + count, height, old areas, areas)
  }
}

inline fn Grid.add_block(
  self,
  tier: Tier,
  block: Block,
  top: Int,
  count: Int,
  height: Int,
  edit areas: [Int],
) {
  spec page = @page()
  proved require areas.size == @width, 0 <= top, 0 < count <= block_side - top % block_side
  proved require block.stores(tier.starts, tier.lengths, page.rows, top - top % block_side)
  claim every x, area in areas {
    area == old areas[x] + height * @length_in(top, top + count, block.strip, x)
  }

  (row_ends, row) = (block.row_ends(), top % block_side)

  (first, end) = (block.first + row_ends.above(row), block.first + row_ends.above(row + count))
  proof runs.block_overlaps(tier, block, page.rows, top - row, row, row + count, 0)
  if first == end {
    prove every x in 0..@width { @length_in(top, top + count, block.strip, x) == 0 } by {
      pixel_has_runs(self, tier, block, top, count, x)
    }

    return
  }

  (starts, lengths) = (tier.starts[first..end], tier.lengths[first..end])
  origin = block_side * @output * block.strip - @start
  (from, to) =
    (max(origin.floor_div(@source), 0), (origin + block_side * @output).ceil_div(@source))
  prove every x in 0..@width {
    from <= x < to or @length_in(top, top + count, block.strip, x) == 0
  } by {
    pixel_misses_strip(self, top, top + count, block.strip, x, origin)
  }

  var before = @ink_before(from * @source - origin, starts, lengths)
  for x in from..min(to, @width) {
    invariant before
      == length_of_runs(starts, lengths, 0, starts.size, @output, x * @source - origin)

    after = @ink_before((x + 1) * @source - origin, starts, lengths)
    prove after - before == @length_in(top, top + count, block.strip, x) by {
      pixel_has_runs(self, tier, block, top, count, x)
      slice_has_length(tier.starts, tier.lengths, first, end, @output, x * @source - origin)
      slice_has_length(tier.starts, tier.lengths, first, end, @output, (x + 1) * @source - origin)
    }

    areas[x] += height * (after - before)
    before = after
  }
}

// Returns the length of the runs that's to the left of a position in their block.
inline fn Grid.ink_before(self, position: Int, starts: [u8], lengths: [u8]) -> Int {
  require starts.size == lengths.size, starts.size <= block_side * block_side / 2
  proved require every i, start in starts { start + lengths[i] <= block_side }
  claim result == length_of_runs(starts, lengths, 0, starts.size, @output, position)

  if position <= 0 { return 0 }
  column = u8(min(position / @output, block_side))
  var before = u32(0), in_column = u32(0)
  for i in 0..starts.size {
    invariant before == overlaps(starts, lengths, 0, i, column)
    invariant in_column == covering(starts, lengths, 0, i, column),
      column < block_side or in_column == 0

    before += u32(overlap(starts[i], lengths[i], column))
    in_column += u32(column -% starts[i] < lengths[i])
  }

  @output * before + position % @output * in_column
}
