// Why weighing the slabs' counts gives exact areas.

part of slabs

// This is `sweeps.are_placed`, while the last strip may still get more stops.
spec fn are_placed_so_far(left: Int, firsts: [Int], columns: [u8], positions: [Int]) -> Bool {
  sweeps.are_placed(left, firsts + [positions.size], columns, positions)
}

proof fn stops_are_placed(
  left: Int,
  firsts: [Int],
  columns: [u8],
  positions: [Int],
  new_columns: [u8],
  added: [Int],
) {
  require are_placed_so_far(left, firsts, columns, positions), firsts.size > 0
  require positions.size + added.size <= new_columns.size, positions.size <= columns.size
  require every stop in 0..positions.size { new_columns[stop] == columns[stop] }
  require every stop in positions.size..positions.size + added.size {
    new_columns[stop] <= block_side
      and added[stop - positions.size] == block_side * (left + firsts.size - 1) + new_columns[stop]
  }

  claim are_placed_so_far(left, firsts, new_columns, positions + added)
}

// Says whether the stops and offsets are those of the first few edges, from column x of the view
// on.
spec fn are_edges(page: Reduced, x: Int, positions: [Int], offsets: [Offset], count: Int) -> Bool {
  opaque

  count <= offsets.size
    and positions.size == (if page.output == 1 { count } else { 2 * count })
    and every edge in 0..count { is_edge(page, x, positions, offsets[edge], edge) }
}

spec fn is_edge(page: Reduced, x: Int, positions: [Int], offset: Int, edge: Int) -> Bool {
  if page.output == 1 {
    return 0 <= edge < positions.size and positions[edge] == (x + edge) * page.source
  }

  0 <= 2 * edge < positions.size - 1
    and offset < page.output
    and positions[2 * edge] * page.output + offset == (x + edge) * page.source
    and positions[2 * edge + 1] == positions[2 * edge] + 1
}

proof fn edge_is_added(
  page: Reduced,
  x: Int,
  positions: [Int],
  offsets: [Offset],
  edge: Int,
  new_offsets: [Offset],
  added: [Int],
) {
  require are_edges(page, x, positions, offsets, edge),
    0 <= edge < offsets.size,
    new_offsets.size == offsets.size
  require every i in 0..edge { new_offsets[i] == offsets[i] }
  require added.size == if page.output == 1 { 1 } else { 2 },
    added.size == 1 or added[1] == added[0] + 1
  require new_offsets[edge] < page.output,
    added[0] * page.output + new_offsets[edge] == (x + edge) * page.source

  claim are_edges(page, x, positions + added, new_offsets, edge + 1)
}

proof fn one_row_will_do(page: Reduced, row: Int) {
  require page.source <= largest_ratio * page.output

  claim is_slab(page, row, row + 1)
}

proof fn thin_slab_will_do(page: Reduced, top: Int, bottom: Int, y: Int) {
  spec widest = Int(page.source).ceil_div(page.output)

  require top < bottom <= (top.floor_div(block_side) + 1) * block_side, bottom - top <= 255 / widest
  require top * page.output >= (y - 1) * page.source,
    bottom <= (y * page.source).floor_div(page.output)

  claim is_slab(page, top, bottom), bottom * page.output >= (y - 1) * page.source

  mul_monotonic(bottom - top, 255 / widest, widest)
}

// Says where the top edge of row y of the view falls among the page's rows.
proof fn edge_falls(page: Reduced, y: Int) {
  spec edge = y * page.source
  spec row = edge.floor_div(page.output)
  spec offset = edge.floor_mod(page.output)
  claim edge == row * page.output + offset, 0 <= offset < page.output
  claim edge.ceil_div(page.output) == row + Int(offset > 0)
  claim (-y * page.source).floor_mod(page.output)
    == if offset > 0 { page.output - offset } else { 0 }
}

proof fn slab_ends_in_pixel(page: Reduced, y: Int, top: Int, bottom: Int) {
  spec end = ((y + 1) * page.source).floor_div(page.output)

  require is_slab(page, top, bottom), top < end

  claim top < bottom <= end

  prove (top * page.output).floor_div(page.source) <= y
}

proof fn cut_row_is_alone(page: Reduced, y: Int, top: Int, bottom: Int) {
  require is_slab(page, top, bottom), top * page.output < y * page.source < (top + 1) * page.output

  claim bottom == top + 1
}

proof fn area_has_three_parts(
  page: Reduced,
  x: Int,
  y: Int,
  start: Int,
  end: Int,
  upper: Int,
  lower: Int,
) {
  require 0 <= upper < page.output, 0 <= lower < page.output, start <= end
  require start * page.output == y * page.source + upper,
    end * page.output + lower == (y + 1) * page.source

  claim page.area(x, y)
    == upper * page.length(start - 1, start, x)
      + page.output * page.length(start, end, x)
      + lower * page.length(end, end + 1, x)
  claim start < end or page.length(start, end, x) == 0

  ink.area_is_bounded(page, x, y, start - 1)
  ink.slab_adds_area(page, x, y, start - 1, start, upper)
  ink.slab_adds_area(page, x, y, start, end, page.output)
  ink.slab_adds_area(page, x, y, end, end + 1, lower)
  ink.area_is_complete(page, x, y, end + 1)
}

// Returns what subtracting a stop's accumulator from the next one gives.
spec fn difference(slab: [u8], stop: Int) -> Int {
  if 0 <= stop < slab.size - 1 { (Int(slab[stop + 1]) - slab[stop]).floor_mod(256) } else { 0 }
}

// Says whether each of those is exactly the ink between the two stops, however the bytes wrapped.
spec fn Ruler.has_counts(self, slab: [u8], top: Int, bottom: Int) -> Bool {
  opaque

  every stop in 0..@stops.positions.size - 1 {
    difference(slab, stop)
      == ink_count(@runs.rows, top, bottom, @stops.positions[stop + 1])
        - ink_count(@runs.rows, top, bottom, @stops.positions[stop])
  }
}

spec fn Ruler.are_swept(self, slabs: [u8], stride: Int, cuts: [Int], from: Int, to: Int) -> Bool {
  0 <= from
    and to < cuts.size
    and every i in from..to { @is_swept(slabs, (i - from) * stride, cuts[i], cuts[i + 1]) }
}

spec fn Ruler.is_swept(self, slabs: [u8], at: Int, top: Int, bottom: Int) -> Bool {
  0 <= at <= slabs.size and @has_counts(slabs[at..], top, bottom)
}

proof fn cuts_rise(page: Reduced, cuts: [Int], upper: Int, lower: Int) {
  require are_cuts(page, cuts), 0 <= upper <= lower < cuts.size
  decreases lower

  claim cuts[upper] <= cuts[lower]

  if upper < lower { cuts_rise(page, cuts, upper, lower - 1) }
}

proof fn slabs_are_in_order(page: Reduced, slabs: Slabs, cuts: [Int], first: Int) {
  spec count = slabs.last_rows.size

  require are_cuts(page, cuts), 0 <= first, first + count < cuts.size
  require every i in 0..count + 1 { slabs.tier_top + slabs.start(i) == cuts[first + i] }

  claim slabs.are_in_order()

  prove every i in 0..count {
    slabs.top <= slabs.start(i) <= slabs.start(i + 1) <= slabs.start(count)
  } by {
    cuts_rise(page, cuts, first, first + i)
  }
}

spec fn are_all_counted(slabs: Slabs, stops: Stops, out: [u8]) -> Bool {
  every i in 0..slabs.last_rows.size {
    stops.are_counted(
      out,
      slabs.stride,
      i,
      slabs.rows,
      slabs.tier_top + slabs.start(i),
      slabs.tier_top + slabs.start(i + 1),
    )
  }
}

proof fn blank_slabs_are_counted(slabs: Slabs, stops: Stops, out: [u8]) {
  require slabs.tier_top + block_side <= 0 or slabs.tier_top >= slabs.rows.size,
    every byte in out { byte == 0 }

  claim are_all_counted(slabs, stops, out)
}

proof fn stops_are_close(ruler: Ruler, stop: Int) {
  spec positions = ruler.stops.positions

  require 0 <= stop < positions.size - 1

  claim 0 <= positions[stop + 1] - positions[stop] <= Int(ruler.source).ceil_div(ruler.output)

  page = ruler.page()
  edge = if page.output == 1 { stop } else { stop / 2 }
  prove is_edge(page, ruler.x, positions, ruler.offsets[edge], edge)
  if page.output == 1 or stop % 2 == 1 {
    prove is_edge(page, ruler.x, positions, ruler.offsets[edge + 1], edge + 1)
  }
}

// A slab is too thin for the difference between two accumulators to have wrapped.
proof fn slab_is_exact(
  ruler: Ruler,
  slabs: [u8],
  size: Int,
  stride: Int,
  i: Int,
  top: Int,
  bottom: Int,
) {
  spec positions = ruler.stops.positions

  require 0 <= i * stride,
    i * stride + positions.size <= size <= slabs.size,
    is_slab(ruler.page(), top, bottom)
  require ruler.stops.are_counted(slabs[..size], stride, i, ruler.runs.rows, top, bottom)

  claim ruler.is_swept(slabs, i * stride, top, bottom)

  prove every stop in 0..positions.size - 1 {
    difference(slabs[i * stride..], stop)
      == ink_count(ruler.runs.rows, top, bottom, positions[stop + 1])
        - ink_count(ruler.runs.rows, top, bottom, positions[stop])
  } by {
    stops_are_close(ruler, stop)
    ink.count_is_bounded(ruler.runs.rows, top, bottom, positions[stop], positions[stop + 1])
    mul_monotonic(
      positions[stop + 1] - positions[stop],
      Int(ruler.source).ceil_div(ruler.output),
      bottom - top,
    )
  }
}

proof fn counts_are_exact(ruler: Ruler, slabs: Slabs, out: [u8], cuts: [Int], first: Int) {
  spec count = slabs.last_rows.size

  require are_cuts(ruler.page(), cuts),
    0 <= first,
    first + count < cuts.size,
    slabs.rows == ruler.runs.rows
  require every i in 0..count + 1 { slabs.tier_top + slabs.start(i) == cuts[first + i] }
  require ruler.stops.positions.size <= slabs.stride, count * slabs.stride <= out.size
  require are_all_counted(slabs, ruler.stops, out[..count * slabs.stride])

  claim ruler.are_swept(out, slabs.stride, cuts, first, first + count)

  prove every i in first..first + count {
    ruler.is_swept(out, (i - first) * slabs.stride, cuts[i], cuts[i + 1])
  } by {
    slab_is_exact(ruler, out, count * slabs.stride, slabs.stride, i - first, cuts[i], cuts[i + 1])
  }
}

// Returns the length of a slab's ink under pixel x of the ruler.
spec fn Ruler.weight(self, rows: Weighing, x: Int) -> Int {
  opaque

  @page().length(rows.top, rows.bottom, @x + x)
}

proof fn whole_pixel_is_counted(ruler: Ruler, slab: [u8], rows: Weighing, x: Int) {
  require ruler.has_counts(slab, rows.top, rows.bottom),
    ruler.output == 1,
    0 <= x < ruler.padded_width

  claim ruler.weight(rows, x) == difference(slab, x)

  (page, positions) = (ruler.page(), ruler.stops.positions)
  prove is_edge(page, ruler.x, positions, ruler.offsets[x], x)
    and is_edge(page, ruler.x, positions, ruler.offsets[x + 1], x + 1)
}

proof fn split_pixel_is_counted(
  ruler: Ruler,
  slab: [u8],
  rows: Weighing,
  x: Int,
  left: Int,
  between: Int,
  right: Int,
) {
  spec side = ruler.output

  require ruler.has_counts(slab, rows.top, rows.bottom), side > 1, 0 <= x < ruler.padded_width
  require rows.top <= rows.bottom <= rows.top + largest_ratio
  require left == difference(slab, 2 * x),
    between == difference(slab, 2 * x + 1),
    right == difference(slab, 2 * x + 2)

  claim ruler.weight(rows, x)
    == (side - ruler.offsets[x]) * left + side * between + ruler.offsets[x + 1] * right
  claim ruler.offsets[x] < side, ruler.weight(rows, x) <= 1 << 30

  (page, positions) = (ruler.page(), ruler.stops.positions)
  unfold are_edges(page, ruler.x, positions, ruler.offsets, ruler.padded_width + 1)
  ink.position_splits(page, rows.top, rows.bottom, positions[2 * x], ruler.offsets[x])
  ink.position_splits(page, rows.top, rows.bottom, positions[2 * x + 2], ruler.offsets[x + 1])
  ink.length_is_bounded(page, rows.top, rows.bottom, ruler.x + x)
  before = ink_count(page.rows, rows.top, rows.bottom, positions[2 * x])
  prove ink_count(page.rows, rows.top, rows.bottom, positions[2 * x] + 1) == before + left
  prove ink_count(page.rows, rows.top, rows.bottom, positions[2 * x + 2]) == before + left + between
  prove ink_count(page.rows, rows.top, rows.bottom, positions[2 * x + 2] + 1)
    == before + left + between + right
}
