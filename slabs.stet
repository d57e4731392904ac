// Measures the rows of a view, one after another, at the ratios that people read at.
//
// The page's rows are cut into slabs, such that each slab is equally far inside any row of pixels.
// A sweep counts the ink of a slab between the stops, in whole pixels of the page (sweeps.stet).
// The counts are then weighed by how much of their rows and columns is under each pixel. Lengths
// are in the units of coverage.stet.

part proofs/weighing

import ./geometry { Scale, Term, max_side }
import ./ink { Reduced, ink_count }
import ./runs { Runs, block_side }
import ./sweeps { Row, Slabs, Stops, Sweeper, overrun }

// Above this ratio, a slab would have only a row or two.
const largest_ratio = 64

const slabs_per_sweep = 32

// Loops go this many pixels at a time, and so may run over the end of a row, into its padding.
pub const lanes = 32

type Offset = u32 where it < max_side

// What all the rows of a view share.
pub type Ruler {
  runs: read Runs,
  source: Term,  // The scale's term, which is also the side of a pixel of the view.
  output: Term,  // The other term, which is the side of a pixel of the page.
  pub readonly padded_width: Size,
  pub readonly x: ProofOnly<Int>,

  // Each edge of a pixel has a stop at the column that it falls in. Unless the ratio is whole, it
  // has another just after that column, and `offsets` says how far into the column it is.
  stops: Stops,
  offsets: List<Offset>,
}
  claim @output <= @source <= largest_ratio * @output, @padded_width % lanes == 0
  claim @stops.are_placed(), @stops.positions.size + overrun == @stops.columns.size
  claim @offsets.size == @padded_width + 1,
    are_edges(@page(), @x, @stops.positions, @offsets, @padded_width + 1)

pub spec fn Ruler.page(self) -> Reduced {
  Reduced { rows: @runs.rows, source: @source, output: @output }
}

// Lays out `width` pixels, from column x of the reduced page, unless the ratio is too large.
pub fn Ruler.of(runs: Runs, scale: Scale, x: Int, width: Size) -> Ruler? {
  require -(1 << 33) <= x <= 1 << 33
  claim if result is some(ruler) {
    ruler.page() == Reduced.of(runs.rows, scale)
      and ruler.x == x
      and ruler.padded_width == width.round_up(lanes)
  }

  if scale.source > largest_ratio * scale.output { return none }

  Scale { source, output } = scale
  (per_edge, padded_width) = (if output == 1 { 1 } else { 2 }, width.round_up(lanes))
  var column = (x * source).floor_div(output)
  var offset = (x * source).floor_mod(output)
  left = column.floor_div(block_side)
  prove -(1 << 57) <= x * source <= 1 << 57
  var firsts: List<Size> = [0]
  var columns = List.filled(per_edge * (padded_width + 1) + overrun, u8(0))
  var offsets = List<Offset>.filled(padded_width + 1, 0)
  (step, rest) = (source / output, source % output)
  column -= left * block_side
  spec page = Reduced.of(runs.rows, scale)
  spec var positions: List<Int> = []
  for edge in 0..padded_width + 1 {
    // The edge is `offset` units into a column of the last strip, or of the next.
    invariant (block_side * (left + firsts.size - 1) + column) * output + offset
      == (x + edge) * source
    invariant 0 <= column < 2 * block_side, 0 <= offset < output, firsts.size > 0
    invariant positions.size == per_edge * edge, are_edges(page, x, positions, offsets, edge)

    spec (had_firsts, had_columns, had_offsets) = (firsts, columns, offsets)
    if column >= block_side {
      column -= block_side
      firsts.push(per_edge * edge)
    }

    columns[per_edge * edge] = u8(column)
    columns[per_edge * edge + 1] = u8(column + 1)
    offsets[edge] = u32(offset)
    spec position = block_side * (left + firsts.size - 1) + column
    spec added: List<Int> = if output == 1 { [position] } else { [position, position + 1] }
    proof {
      stops_are_placed(left, firsts, had_columns, positions, columns, added)
      edge_is_added(page, x, positions, had_offsets, edge, offsets, added)
    }

    spec positions = positions + added
    carry = Int(offset + rest >= output)
    (column, offset) = (column + step + carry, offset + rest - carry * output)
  }

  firsts.push(per_edge * (padded_width + 1))
  Ruler {
    runs,
    source,
    output,
    padded_width,
    x: proof_only(x),
    stops: Stops { left, firsts, columns, positions: proof_only(positions) },
    offsets,
  }
}

// Returns the rows of the page at which to cut it, for a range of the view's rows.
fn Ruler.cuts(self, top: Int, bottom: Int) -> List<Int> {
  spec page = @page()
  claim result.size > 0, result[0] == (top * @source).floor_div(@output), are_cuts(page, result)

  thickest = 255 / @source.ceil_div(@output)
  prove thickest > 0
  var row = (top * @source).floor_div(@output), cuts: List<Int> = [row]
  for y in top..bottom + 1 {
    invariant are_cuts(page, cuts), cuts[cuts.size - 1] == row, row * @output >= (y - 1) * @source

    edge = (y * @source).floor_div(@output)
    while row < edge {
      decreases edge - row
      invariant are_cuts(page, cuts), cuts[cuts.size - 1] == row, row * @output >= (y - 1) * @source

      next = min(min(edge, row + thickest), (row.floor_div(block_side) + 1) * block_side)
      proof thin_slab_will_do(page, row, next, y)
      row = next
      cuts.push(row)
    }

    if row * @output < y * @source {
      proof one_row_will_do(page, row)
      row += 1
      cuts.push(row)
    }
  }

  cuts
}

// Says whether the rows from `top` up to `bottom` will do as a slab.
spec fn is_slab(page: Reduced, top: Int, bottom: Int) -> Bool {
  opaque

  // There are never 256 pixels between two stops.
  0 < (bottom - top) * Int(page.source).ceil_div(page.output) < 256
    and top < bottom <= (top.floor_div(block_side) + 1) * block_side
    and (bottom == top + 1
      or bottom * page.output <= ((top * page.output).floor_div(page.source) + 1) * page.source)
}

spec fn are_cuts(page: Reduced, cuts: [Int]) -> Bool {
  every i in 0..cuts.size - 1 { is_slab(page, cuts[i], cuts[i + 1]) }
}

pub type SlabMeter {
  pub readonly ruler: read Ruler,
  pub readonly y: Int,  // The next row of the view.
  cuts: List<Int>,
  next: Size = 0,     // The next slab to weigh, which starts at cuts[next].
  swept: Size = 0,    // The first slab that's in `slabs`.
  unswept: Size = 0,  // The one after the last.
  sweeper: Sweeper,
  stride: Size,  // It's an odd number of cache lines, so that the slabs don't evict each other.
  slabs: List<u8> = [],

  // The length of ink under each pixel: in the row of the page that its top edge falls in, in the
  // rows that are wholly under it, and in the row that its bottom edge falls in.
  upper: List<u32>,
  middle: List<u32>,
  lower: List<u32>,
}
  claim are_cuts(@ruler.page(), @cuts), @ruler.stops.positions.size + overrun <= @stride
  claim @upper.size == @ruler.padded_width, @middle.size == @upper.size, @lower.size == @upper.size
  claim @swept <= @next <= @unswept < @cuts.size,
    @ruler.are_swept(@slabs, @stride, @cuts, @swept, @unswept)

// Says whether it has weighed the rows above row y of the view, and any that its top edge falls in.
pub spec fn SlabMeter.is_ready(self) -> Bool {
  edge = @y * @ruler.source
  row = edge.ceil_div(@ruler.output)
  @cuts[@next] == row
    and (edge.floor_mod(@ruler.output) == 0 or @ruler.has_lengths(@lower, row - 1, row))
}

spec fn Ruler.has_lengths(self, lengths: [u32], top: Int, bottom: Int) -> Bool {
  every x, length in lengths { length == @page().length(top, bottom, @x + x) }
}

// Gets ready to measure a range of the reduced page's rows.
pub fn SlabMeter.new(ruler: Ruler, top: Int, bottom: Int) -> SlabMeter {
  claim result.is_ready(), identical(result.ruler, ruler), result.y == top

  size = ruler.padded_width
  var meter = SlabMeter {
    ruler,
    y: top,
    cuts: ruler.cuts(top, bottom),
    sweeper: Sweeper.new(),
    stride: (ruler.stops.columns.size + 2 * lanes).round_up(128) + 64,
    upper: List.filled(size, u32(0)),
    middle: List.filled(size, u32(0)),
    lower: List.filled(size, u32(0)),
  }

  if (top * ruler.source).floor_mod(ruler.output) != 0 { meter.weigh_lower() }
  meter
}

// Fills `out` with `convert` of the ink area under each pixel in the next row. It has to be padded.
pub simd fn SlabMeter.measure_row<T: Plain>(edit self, edit out: [T], convert: fn(u64) -> T) {
  spec page = (old @ruler).page()
  proved require @is_ready()
  claim @is_ready(),
    identical(@ruler, old @ruler),
    @y == old @y + 1,
    @ruler.padded_width <= out.size
  claim every x in 0..@ruler.padded_width {
    identical(out[x], convert(u64(page.area(@ruler.x + x, old @y))))
  }

  (source, output) = (@ruler.source, @ruler.output)
  upper_height = u32((-@y * source).floor_mod(output))
  proof edge_falls(page, @y)
  @y += 1
  proof edge_falls(page, @y)
  lower_height = u32((@y * source).floor_mod(output))
  end = (@y * source).floor_div(output)

  spec start = @cuts[@next]
  swap(edit @upper, edit @lower)
  middle_height = if @weigh_middle(end) { u32(output) } else { 0 }
  if lower_height > 0 { @weigh_lower() }

  size = @ruler.padded_width
  (upper, middle, lower) = (@upper[..size], @middle[..size], @lower[..size])
  prove every x in 0..size {
    page.area(@ruler.x + x, old @y)
      == upper_height * upper[x] + middle_height * middle[x] + lower_height * lower[x]
  } by {
    area_has_three_parts(page, @ruler.x + x, old @y, start, end, upper_height, lower_height)
  }

  edit row = out[..size]
  if output == 1 {
    prove upper_height == 0 and middle_height == 1 and lower_height == 0
    for x in 0..size {
      invariant every i in 0..x {
        identical(row[i], convert(u64(page.area(@ruler.x + i, old @y))))
      }

      row[x] = convert(middle[x])
    }
  } else {
    for x in 0..size {
      invariant every i in 0..x {
        identical(row[i], convert(u64(page.area(@ruler.x + i, old @y))))
      }

      area =
        u64(upper_height) * upper[x] + u64(middle_height) * middle[x] + u64(lower_height) * lower[x]
      prove area == page.area(@ruler.x + x, old @y)
      row[x] = convert(area)
    }
  }
}

// Weighs the rows that are wholly under the row of pixels above y, and says whether there are any.
inline fn SlabMeter.weigh_middle(edit self, end: Int) -> Bool {
  spec page = (old @ruler).page()
  spec start = old @cuts[old @next]
  proved require start == ((@y - 1) * page.source).ceil_div(page.output),
    end == (@y * page.source).floor_div(page.output)
  claim identical(@ruler, old @ruler), @y == old @y, @upper == old @upper, @lower == old @lower
  claim @cuts[@next] == end,
    result == (start < end),
    not result or @ruler.has_lengths(@middle, start, end)

  var is_started = false
  while @cuts[@next] < end {
    decreases @cuts.size - @next

    // No slab goes past `end`, and `middle` has the rows that have been weighed.
    invariant start <= @cuts[@next] <= end, is_started == (start < @cuts[@next])
    invariant not is_started or @ruler.has_lengths(@middle, start, @cuts[@next])

    spec top = @cuts[@next]
    slab = @next_slab()
    proof slab_ends_in_pixel(page, @y - 1, top, @cuts[@next])
    @ruler.weigh(
      @slabs[slab..],
      is_started,
      edit @middle,
      proof_only(Weighing { start, top, bottom: @cuts[@next] }),
    )
    is_started = true
  }

  is_started
}

// Weighs the row of the page that the top edge of row y falls in.
simd fn SlabMeter.weigh_lower(edit self) {
  spec page = (old @ruler).page()
  spec top = old @cuts[old @next]
  proved require top * page.output < @y * page.source < (top + 1) * page.output
  claim identical(@ruler, old @ruler), @y == old @y, @upper == old @upper, @middle == old @middle
  claim @cuts[@next] == top + 1, @ruler.has_lengths(@lower, top, top + 1)

  slab = @next_slab()
  proof cut_row_is_alone(page, @y, top, @cuts[@next])
  @ruler.weigh(
    @slabs[slab..],
    false,
    edit @lower,
    proof_only(Weighing { start: top, top, bottom: top + 1 }),
  )
}

// Returns where the next slab is in `slabs`.
fn SlabMeter.next_slab(edit self) -> Size {
  claim @is_like(old self), @next == old @next + 1
  claim result <= @slabs.size, @ruler.has_counts(@slabs[result..], @cuts[old @next], @cuts[@next])

  if @next == @unswept { @sweep() }
  @next += 1
  (@next - 1 - @swept) * @stride
}

// Says whether only the slabs differ.
spec fn SlabMeter.is_like(self, other: SlabMeter) -> Bool {
  identical(@ruler, other.ruler)
    and @y == other.y
    and @cuts == other.cuts
    and @upper == other.upper
    and @middle == other.middle
    and @lower == other.lower
}

// Sweeps the next few slabs, as far as the end of their tier.
fn SlabMeter.sweep(edit self) {
  spec page = (old @ruler).page()
  claim @is_like(old self), @next == old @next, @next < @unswept

  tier = @cuts[@next].floor_div(block_side)
  ends = @cuts[@next + 1..].first_items(slabs_per_sweep)
  last_rows = ends[..ends.partition_point(end => end <= (tier + 1) * block_side)].map(
    end => Row(u8(end - 1 - tier * block_side))
  )
  slabs = Slabs {
    top: u8(@cuts[@next] - tier * block_side),
    last_rows,
    stride: @stride,
    rows: @ruler.runs.rows,
    tier_top: proof_only(tier * block_side),
  }

  proof slabs_are_in_order(page, slabs, @cuts, @next)
  (@swept, @unswept) = (@next, @next + last_rows.size)
  size = last_rows.size * @stride
  @slabs.grow_to(size, 0)
  if @ruler.runs.tiers.get(tier) is some(inked) {
    @sweeper.sweep(inked, @ruler.stops, slabs, edit @slabs[..size])
  } else {
    @slabs[..size].fill(0)
    proof blank_slabs_are_counted(slabs, @ruler.stops, @slabs[..size])
  }

  proof counts_are_exact(@ruler, slabs, @slabs, @cuts, @next)
}

// A slab is the rows from `top` up to `bottom`, and is added to those from `start` on.
spec data Weighing { start: Int, top: Int, bottom: Int }

// Works out the length of a slab's ink under each pixel, summed over its rows. The % on those sums
// only drops their guards, as the claim shows.
//
// It's inline because its arrays of 64 bytes are what get its callers a version for AVX-512.
inline fn Ruler.weigh(
  self,
  slab: [u8],
  is_added: Bool,
  edit out: [u32],
  rows: ProofOnly<Weighing>,
) {
  spec page = @page()
  proved require @has_counts(slab, rows.top, rows.bottom), out.size == @padded_width
  proved require rows.start <= rows.top <= rows.bottom <= rows.start + largest_ratio
  proved require if is_added {
    @has_lengths(out, rows.start, rows.top)
  } else {
    rows.start == rows.top
  }

  claim @has_lengths(out, rows.start, rows.bottom)

  if is_added {
    @weigh_onto(slab, edit out, rows, x => x)
  } else {
    @weigh_onto(slab, edit out, rows, _ => 0)
  }

  prove every x, length in out { length == page.length(rows.start, rows.bottom, @x + x) } by {
    ink.lengths_add_up(page, rows.start, rows.top, rows.bottom, @x + x)
    ink.length_is_bounded(page, rows.start, rows.bottom, @x + x)
    mul_monotonic(rows.bottom - rows.start, largest_ratio, @source)
  }
}

inline fn Ruler.weigh_onto(
  self,
  slab: [u8],
  edit out: [u32],
  rows: ProofOnly<Weighing>,
  kept: fn(u32) -> u32,
) {
  proved require @has_counts(slab, rows.top, rows.bottom), out.size == @padded_width
  proved require rows.top <= rows.bottom <= rows.top + largest_ratio
  claim every x, length in out { length == (kept(old out[x]) + @weight(rows, x)) % (1 << 32) }

  groups = out.size / 16
  if @output == 1 {
    stops = slab[..16 * groups + 1]
    for x in 0..16 * groups {
      proof whole_pixel_is_counted(self, slab, rows, x)
      out[x] = kept(out[x]) +% u32(stops[x + 1] -% stops[x])
    }

    return
  }

  (stops, offsets, side) = (slab[..32 * groups + 64], @offsets[..16 * groups + 1], u32(@output))
  for group in 0..groups {
    invariant every i, length in out {
      length
        == if i < 16 * group {
          (kept(old out[i]) + @weight(rows, i)) % (1 << 32)
        } else {
          old out[i]
        }
    }

    // For each edge, the ink in the column that it falls in, and from there to the next edge's.
    var counts = [u8(0); 64], lengths = [u32(0); 16]
    for k in 0..64 {
      counts[k] = stops[32 * group + k + 1] -% stops[32 * group + k]
    }

    for k in 0..16 {
      invariant every i in 0..k { lengths[i] == @weight(rows, 16 * group + i) }

      x = 16 * group + k
      (left, between, right) = (u32(counts[2 * k]), u32(counts[2 * k + 1]), u32(counts[2 * k + 2]))
      proof split_pixel_is_counted(self, slab, rows, x, left, between, right)
      lengths[k] = (side -% offsets[x]) *% left +% side * between +% offsets[x + 1] * right
    }

    for k in 0..16 {
      out[16 * group + k] = kept(out[16 * group + k]) +% lengths[k]
    }
  }
}
