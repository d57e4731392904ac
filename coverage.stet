// Works out exactly how much ink is under each pixel of a view, a row of pixels at a time.
//
// Lengths here are in a unit that measures both kinds of pixel exactly. At a ratio of 7 to 3, a
// pixel of the page is 3 units on a side, and a pixel of the view is 7. So nothing is ever rounded.
//
// A side is at most 2^24 units, so no sum here passes 2^49. The % on the operators in the inner
// loops only drops their guards.

import ./geometry { Scale, Term }
import ./runs { Runs }

// Where the left edge of one of the page's columns falls: in which pixel, and how far into it.
data Place { pixel: u32, offset: u32 }

// Only a run's two ends are recorded, so a long run costs no more than a short one. The ink in a
// pixel is the total of `height` up to and including it, times its side, less its own `missed`.
data Accumulator {
  height: Int = 0,  // The height of the runs that start in this pixel, less those that end in it.
  missed: Int = 0,  // The same, with each height multiplied by the offset of that start or end.
}

// What all the rows of a view share.
pub type Grid {
  pixel_side: Term,
  source_side: Int,
  width: Size,
  left: Int,            // The first of the page's columns that's in view.
  places: List<Place>,  // For each column that's in view, and the one after them.
}

// The scratch space for one row of pixels. It's all zeros between rows.
pub type Accumulators { items: List<Accumulator> }

// Lays out `width` pixels, from column x of the reduced page.
pub fn Grid.new(runs: Runs, scale: Scale, x: Int, width: Size) -> Grid {
  pixel_side = scale.source
  source_side = scale.output
  start = x * pixel_side
  length = width * pixel_side
  left = start.floor_div(source_side).clamp(0, runs.width)
  right = (start + length).ceil_div(source_side).clamp(0, runs.width)

  // A column that's only partly in view is cut off at the view's edge.
  places = List.filled_by(right - left + 1, i => {
    position = ((left + i) * source_side - start).clamp(0, length)
    Place { pixel: u32(position / pixel_side), offset: u32(position % pixel_side) }
  })

  Grid { pixel_side, source_side, width, left, places }
}

// Returns the area of a whole pixel.
pub fn Grid.full_area(self) -> Int { @pixel_side * @pixel_side }

pub fn Grid.accumulators(self) -> Accumulators {
  // The extra one takes the ends of the runs that leave the view.
  Accumulators { items: List.filled(@width + 1, Accumulator {}) }
}

// Returns the range of the page's rows that lie under a range of the reduced page's.
fn Grid.rows_under(self, runs: Runs, top: Int, bottom: Int) -> (Int, Int) {
  first = (top * @pixel_side).floor_div(@source_side)
  end = (bottom * @pixel_side).ceil_div(@source_side)
  (max(first, 0), min(end, runs.height()))
}

// Fills `out` with `convert` of the ink area under each pixel in row y of the reduced page.
pub inline fn Grid.measure_row<T: Plain>(
  self,
  runs: Runs,
  y: Int,
  edit accumulators: Accumulators,
  edit out: [T],
  convert: fn(Int) -> T,
) {
  require out.size == @width

  @add_rows(runs, y, edit accumulators.items)
  edit items = accumulators.items[..out.size]
  var height = 0
  for x in 0..out.size {
    item = replace(edit items[x], Accumulator {})
    height +%= item.height
    out[x] = convert(height *% @pixel_side -% item.missed)
  }

  accumulators.items[out.size] = Accumulator {}
}

fn Grid.add_rows(self, runs: Runs, y: Int, edit items: [Accumulator]) {
  top = y * @pixel_side
  bottom = top + @pixel_side
  (first_row, end_row) = @rows_under(runs, y, y + 1)
  for row in first_row..end_row {
    height = min((row + 1) * @source_side, bottom) - max(row * @source_side, top)
    @add_row(runs, row, height, edit items)
  }
}

// Adds the runs of one of the page's rows, which has `height` units inside the row of pixels.
fn Grid.add_row(self, runs: Runs, row: Int, height: Term, edit items: [Accumulator]) {
  last = @places.size - 1
  rest = runs.row_from(row, @left)
  var column = rest.column - @left
  for pair in rest.pairs {
    start = column +% Int(pair.paper)
    if start >= last { break }
    column = start +% Int(pair.ink)
    add_edge(@places[max(start, 0)], height, edit items)
    add_edge(@places[min(column, last)], -height, edit items)
  }
}

inline fn add_edge(place: Place, height: Int, edit items: [Accumulator]) {
  edit item = items[place.pixel]
  item.height +%= height
  item.missed +%= height *% Int(place.offset)
}
