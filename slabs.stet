// Measures the rows of a view, one after another, at the ratios that people read at.
//
// The page's rows are cut into slabs, such that each slab is equally far inside any row of pixels.
// A sweep counts the ink of a slab between the stops, in whole pixels of the page (sweeps.stet).
// The counts are then weighed by how much of their rows and columns is under each pixel. Lengths
// are in the units of coverage.stet.

import ./geometry { Scale, Term, max_side }
import ./runs { Runs, block_side }
import ./sweeps { Row, Slabs, Stops, Sweeper, overrun }

// Above this ratio, a slab would have only a row or two.
const largest_ratio = 64

const slabs_per_sweep = 32

// Loops go this many pixels at a time, and so may run over the end of a row, into its padding.
pub const lanes = 32

type Offset = u32 where it < max_side

// What all the rows of a view share.
pub type Ruler {
  runs: read Runs,
  pixel_side: Term,
  source_side: Term,
  padded_width: Size,

  // Each edge of a pixel has a stop at the column that it falls in. Unless the ratio is whole, it
  // has another just after that column, and `offsets` says how far into the column it is.
  stops: Stops,
  offsets: List<Offset>,
}

// Lays out `width` pixels, from column x of the reduced page, unless the ratio is too large.
pub fn Ruler.of(runs: Runs, scale: Scale, x: Int, width: Size) -> Ruler? {
  if scale.source > largest_ratio * scale.output { return none }

  (pixel_side, source_side) = (scale.source, scale.output)
  (per_edge, padded_width) = (if source_side == 1 { 1 } else { 2 }, width.round_up(lanes))
  var column = (x * pixel_side).floor_div(source_side)
  var offset = (x * pixel_side).floor_mod(source_side)
  left = column.floor_div(block_side)
  var firsts: List<Size> = [0]
  var columns = List.filled(per_edge * (padded_width + 1) + overrun, u8(0))
  var offsets = List<Offset>.filled(padded_width + 1, 0)
  (step, rest) = (pixel_side / source_side, pixel_side % source_side)
  column -= left * block_side
  for edge in 0..=padded_width {
    if column >= block_side {
      column -= block_side
      firsts.push(per_edge * edge)
    }

    columns[per_edge * edge] = u8(column)
    columns[per_edge * edge + 1] = u8(column + 1)
    offsets[edge] = u32(offset)
    carry = Int(offset + rest >= source_side)
    (column, offset) = (column + step + carry, offset + rest - carry * source_side)
  }

  firsts.push(per_edge * (padded_width + 1))
  Ruler {
    runs,
    pixel_side,
    source_side,
    padded_width,
    stops: Stops { left, firsts, columns, positions: proof_only([]) },
    offsets,
  }
}

// Returns the rows of the page at which to cut it, for a range of the view's rows.
fn Ruler.cuts(self, top: Int, bottom: Int) -> List<Int> {
  thickest = 255 / @pixel_side.ceil_div(@source_side)
  var row = (top * @pixel_side).floor_div(@source_side), cuts: List<Int> = [row]
  for y in top..=bottom {
    edge = (y * @pixel_side).floor_div(@source_side)
    while row < edge {
      row = min(min(edge, row + thickest), (row | (block_side - 1)) + 1)
      cuts.push(row)
    }

    if row * @source_side < y * @pixel_side {
      row += 1
      cuts.push(row)
    }
  }

  cuts
}

pub type SlabMeter {
  ruler: read Ruler,
  y: Int,  // The next row of the view.
  cuts: List<Int>,
  next: Size = 0,     // The next slab to weigh, which starts at cuts[next].
  swept: Size = 0,    // The first slab that's in `slabs`.
  unswept: Size = 0,  // The one after the last.
  sweeper: Sweeper,
  stride: Size,  // It's an odd number of cache lines, so that the slabs don't evict each other.
  slabs: List<u8> = [],

  // The length of ink under each pixel: in the row of the page that its top edge falls in, in the
  // rows that are wholly under it, and in the row that its bottom edge falls in.
  upper: List<u32>,
  middle: List<u32>,
  lower: List<u32>,
}

// Gets ready to measure a range of the reduced page's rows.
pub fn SlabMeter.new(ruler: Ruler, top: Int, bottom: Int) -> SlabMeter {
  size = ruler.padded_width
  var meter = SlabMeter {
    ruler,
    y: top,
    cuts: ruler.cuts(top, bottom),
    sweeper: Sweeper.new(),
    stride: (ruler.stops.columns.size + 2 * lanes).round_up(128) + 64,
    upper: List.filled(size, u32(0)),
    middle: List.filled(size, u32(0)),
    lower: List.filled(size, u32(0)),
  }

  if (top * ruler.pixel_side) % ruler.source_side != 0 { meter.weigh_lower() }
  meter
}

// Fills `out` with `convert` of the ink area under each pixel in the next row. It has to be padded.
pub simd fn SlabMeter.measure_row<T: Plain>(edit self, edit out: [T], convert: fn(u64) -> T) {
  (pixel_side, source_side) = (@ruler.pixel_side, @ruler.source_side)
  upper_height = u32((-@y * pixel_side).floor_mod(source_side))
  @y += 1
  lower_height = u32((@y * pixel_side).floor_mod(source_side))
  end = (@y * pixel_side).floor_div(source_side)

  swap(edit @upper, edit @lower)
  var middle_height = u32(0)
  while @cuts[@next] < end {
    slab = @next_slab()
    @ruler.weigh(@slabs[slab..], middle_height > 0, edit @middle)
    middle_height = u32(source_side)
  }

  if lower_height > 0 { @weigh_lower() }

  size = @ruler.padded_width
  (upper, middle, lower) = (@upper[..size], @middle[..size], @lower[..size])
  edit row = out[..size]
  if source_side == 1 {
    for x in 0..size { row[x] = convert(middle[x]) }
  } else {
    for x in 0..size {
      area =
        u64(upper_height) * upper[x] + u64(middle_height) * middle[x] + u64(lower_height) * lower[x]
      row[x] = convert(area)
    }
  }
}

simd fn SlabMeter.weigh_lower(edit self) {
  slab = @next_slab()
  @ruler.weigh(@slabs[slab..], false, edit @lower)
}

// Returns where the next slab is in `slabs`.
fn SlabMeter.next_slab(edit self) -> Size {
  if @next == @unswept { @sweep() }
  @next += 1
  (@next - 1 - @swept) * @stride
}

// Sweeps the next few slabs, as far as the end of their tier.
fn SlabMeter.sweep(edit self) {
  tier = @cuts[@next].floor_div(block_side)
  ends = @cuts[@next + 1..].first_items(slabs_per_sweep)
  last_rows = ends[..ends.partition_point(end => end <= (tier + 1) * block_side)].map(
    end => Row(u8(end - 1 - tier * block_side))
  )
  slabs = Slabs {
    top: u8(@cuts[@next] - tier * block_side),
    last_rows,
    stride: @stride,
    rows: @ruler.runs.rows,
    tier_top: proof_only(tier * block_side),
  }

  (@swept, @unswept) = (@next, @next + last_rows.size)
  size = last_rows.size * @stride
  @slabs.grow_to(size, 0)
  if @ruler.runs.tiers.get(tier) is some(inked) {
    @sweeper.sweep(inked, @ruler.stops, slabs, edit @slabs[..size])
  } else {
    @slabs[..size].fill(0)
  }
}

// Works out the length of a slab's ink under each pixel, summed over its rows. A pixel has at most
// 64 whole rows, and is at most 2^24 units wide, so no length passes 2^30. The % on those only
// drops their guards.
//
// It's inline because its arrays of 64 bytes are what get its callers a version for AVX-512.
inline fn Ruler.weigh(self, slab: [u8], is_added: Bool, edit out: [u32]) {
  if is_added { @weigh_onto(slab, edit out, x => x) } else { @weigh_onto(slab, edit out, _ => 0) }
}

inline fn Ruler.weigh_onto(self, slab: [u8], edit out: [u32], kept: fn(u32) -> u32) {
  groups = out.size / 16
  if @source_side == 1 {
    stops = slab[..16 * groups + 1]
    for x in 0..16 * groups { out[x] = kept(out[x]) +% u32(stops[x + 1] -% stops[x]) }
    return
  }

  (stops, offsets, side) =
    (slab[..32 * groups + 64], @offsets[..16 * groups + 1], u32(@source_side))
  for group in 0..groups {
    // For each edge, the ink in the column that it falls in, and from there to the next edge's.
    var counts = [u8(0); 64], lengths = [u32(0); 16]
    for k in 0..64 {
      counts[k] = stops[32 * group + k + 1] -% stops[32 * group + k]
    }

    for k in 0..16 {
      x = 16 * group + k
      (left, between, right) = (u32(counts[2 * k]), u32(counts[2 * k + 1]), u32(counts[2 * k + 2]))
      lengths[k] = (side -% offsets[x]) *% left +% side * between +% offsets[x + 1] * right
    }

    for k in 0..16 {
      out[16 * group + k] = kept(out[16 * group + k]) +% lengths[k]
    }
  }
}
