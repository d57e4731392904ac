// Works out exactly how much ink is under each pixel of a view, a row of pixels at a time.
//
// Lengths here are in a unit that measures both kinds of pixel exactly. At a ratio of 7 to 3, a
// pixel of the page is 3 units on a side, and a pixel of the view is 7. So nothing is ever rounded.
//
// A side is at most 2^24 units, so no sum here passes 2^49.
//
// At most ratios a block lies under many pixels, and slabs.stet adds its runs to them all at once.
// The code here is for larger ratios, and adds a block's runs to one pixel at a time.

import ./geometry { Scale, Term }
import ./runs { Runs, block_side, overlap }
import ./slabs { Ruler, SlabMeter }

// What all the rows of a view share.
pub type Grid {
  runs: read Runs,
  pixel_side: Term,
  source_side: Term,
  width: Size,
  start: Int,     // Where the view's left edge is.
  left: Int,      // The first strip that's in view.
  right: Int,     // The strip after the last.
  ruler: Ruler?,  // It's none if the ratio is too large for slabs.
}

// Lays out `width` pixels, from column x of the reduced page.
pub fn Grid.new(runs: Runs, scale: Scale, x: Int, width: Size) -> Grid {
  (start, strip_side) = (x * scale.source, block_side * scale.output)
  Grid {
    runs,
    pixel_side: scale.source,
    source_side: scale.output,
    width,
    start,
    left: start.floor_div(strip_side),
    right: (start + width * scale.source).ceil_div(strip_side),
    ruler: Ruler.of(runs, scale, x, width),
  }
}

// Returns the area of a whole pixel.
pub fn Grid.full_area(self) -> Int { @pixel_side * @pixel_side }

// Returns how long a row has to be for a Meter to fill it.
pub fn Grid.padded_width(self) -> Size { @width.round_up(slabs.lanes) }

// Measures consecutive rows.
pub type Meter { method: Method }

type Method = by_slabs(SlabMeter) | by_pixels(PixelMeter)

type PixelMeter { grid: read Grid, y: Int, areas: List<Int> }

// Gets ready to measure a range of the reduced page's rows.
pub fn Meter.new(grid: Grid, top: Int, bottom: Int) -> Meter {
  if grid.ruler is some(ruler) {
    return Meter { method: :by_slabs(SlabMeter.new(ruler, top, bottom)) }
  }

  Meter { method: :by_pixels(PixelMeter { grid, y: top, areas: List.filled(grid.width, 0) }) }
}

// Fills `out` with `convert` of the ink area under each pixel in the next row.
pub inline fn Meter.measure_row<T: Plain>(edit self, edit out: [T], convert: fn(u64) -> T) {
  match edit @method {
    :by_slabs(meter) => meter.measure_row(edit out, convert)
    :by_pixels(meter) => {
      meter.grid.measure_row(meter.y, edit meter.areas)
      meter.y += 1
      for x, area in meter.areas { out[x] = convert(u64(area)) }
    }
  }
}

fn Grid.measure_row(self, y: Int, edit areas: [Int]) {
  areas.fill(0)
  (top, bottom) = (y * @pixel_side, (y + 1) * @pixel_side)
  var row = max(top.floor_div(@source_side), 0)
  while row < min(bottom.ceil_div(@source_side), @runs.height) {
    // Rows that are wholly under the pixels are taken together, as far as the end of their tier.
    height = min((row + 1) * @source_side, bottom) - max(row * @source_side, top)
    whole = min(bottom / @source_side - row, block_side - row % block_side)
    count = if height == @source_side { whole } else { 1 }
    @add_rows(row, count, height, edit areas)
    row += count
  }
}

// Adds the runs of some rows of one tier, which each have `height` units inside the row of pixels.
simd fn Grid.add_rows(self, top: Int, count: Int, height: Int, edit areas: [Int]) {
  (tier, row) = (@runs.tiers[top / block_side], top % block_side)
  for block in tier.blocks_within(@left, @right) {
    row_ends = block.row_ends()
    (first, end) = (block.first + row_ends.above(row), block.first + row_ends.above(row + count))
    if first == end { continue }

    (starts, lengths) = (tier.starts[first..end], tier.lengths[first..end])
    origin = block_side * @source_side * block.strip - @start
    from = max(origin.floor_div(@pixel_side), 0)
    var before = @ink_before(from * @pixel_side - origin, starts, lengths)
    for x in from..min((origin + block_side * @source_side).ceil_div(@pixel_side), @width) {
      after = @ink_before((x + 1) * @pixel_side - origin, starts, lengths)
      areas[x] += height * (after - before)
      before = after
    }
  }
}

// Returns the length of the runs that's to the left of a position in their block.
inline fn Grid.ink_before(self, position: Int, starts: [u8], lengths: [u8]) -> Int {
  require starts.size == lengths.size, starts.size <= block_side * block_side / 2

  if position <= 0 { return 0 }
  column = u8(min(position / @source_side, block_side))
  var before = u32(0), in_column = u32(0)
  for i in 0..starts.size {
    before += u32(overlap(starts[i], lengths[i], column))
    in_column += u32(column -% starts[i] < lengths[i])
  }

  @source_side * before + position % @source_side * in_column
}
