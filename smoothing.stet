// Calms a photograph's dots with a tent filter, whose weights go 1, 2, 3, 2, 1 across and down.

part proofs/tents

import ./coverage { Meter }
import ./geometry { Scale, Term }
import ./ink { Reduced }
import ./screens { Spacing }
import ./tone { Level, Leveler, level_at, solid }

const max_radius = 29

// How many pixels to each side of a pixel are mixed into it.
pub type Radius = Int where 1 <= it <= max_radius

// Returns a pixel's level once it's smoothed. That's the mean of the levels around it, by the
// tent's weights, to within a step.
pub spec fn smoothed_at(page: Reduced, x: Int, y: Int, radius: Radius) -> Level {
  opaque
  spec sum = tent_across(page, x, y, radius, radius)
  claim sum - total_weight(radius) < result * total_weight(radius) < sum + total_weight(radius)

  proof mean_is_near(page, x, y, radius)
  u16(
    (tent_across(page, x, y, radius, radius) * ((1 << 35) / total_weight(radius)) + (1 << 34))
      / (1 << 35)
  )
}

pub spec fn total_weight(radius: Radius) -> Int {
  (radius + 1) * (radius + 1) * (radius + 1) * (radius + 1)
}

// Adds up the levels above and below a pixel by their weights, as far as `reach`.
pub spec fn tent_down(page: Reduced, x: Int, y: Int, radius: Int, reach: Int) -> Int {
  opaque

  if reach <= 0 { return (radius + 1) * level_at(page, x, y) }
  pair = Int(level_at(page, x, y - reach)) + level_at(page, x, y + reach)
  tent_down(page, x, y, radius, reach - 1) + (radius + 1 - reach) * pair
}

// Adds up those sums to its left and right in the same way.
pub spec fn tent_across(page: Reduced, x: Int, y: Int, radius: Int, reach: Int) -> Int {
  opaque

  if reach <= 0 { return (radius + 1) * tent_down(page, x, y, radius, radius) }
  pair =
    tent_down(page, x - reach, y, radius, radius) + tent_down(page, x + reach, y, radius, radius)
  tent_across(page, x, y, radius, reach - 1) + (radius + 1 - reach) * pair
}

// A tent is two averages in a row, each over radius + 1 pixels, and averaging over the distance
// between the dots cancels them. This goes a quarter further, since a spacing tends to be
// measured short and a diagonal screen's dots are further apart along a row.
pub fn radius_for(spacing: Spacing, scale: Scale) -> Radius {
  claim (result + 1) * scale.source >= Int(spacing) * scale.output
  claim result == radius_at(spacing, scale.source, scale.output)

  span = (5 * Int(spacing) * scale.output).ceil_div(4 * scale.source)

  // Dots that are about a pixel apart beat against the pixels, in a moire that's coarser than they
  // are. Smaller ones leave a faint one.
  if span == 1 { 1 } else { max(span - 1, 2) }
}

// This is the radius that the claims on drawing mean.
pub spec fn radius_at(spacing: Int, source: Term, output: Term) -> Radius {
  opaque

  span = (5 * spacing * output).ceil_div(4 * source)
  if span <= 1 { 1 } else { (span - 1).clamp(2, max_radius) }
}

pub proof fn coarser_dots_are_smoothed_more(fine: Int, coarse: Int, source: Term, output: Term) {
  require fine <= coarse

  claim radius_at(fine, source, output) <= radius_at(coarse, source, output)

  mul_monotonic(fine, coarse, output)
}

// Loops go this many pixels at a time, and so may run over the end of a row, into its padding.
const lanes = 32

// The levels of ink in the last few rows that were measured.
pub type Window {
  pub readonly width: Size,
  row_count: Size,
  levels: List<Level>,
  pub readonly reach: ProofOnly<Int>,
  pub readonly page: ProofOnly<Reduced>,
  pub readonly x: ProofOnly<Int>,  // The column of the reduced page that its rows start at.
}
  claim 0 <= 2 * @reach < @row_count, @row_count is 1 | 2 | 4 | 8 | 16 | 32 | 64

// Makes room for a row, and those that a radius reaches from it.
pub fn Window.new(
  width: Size,
  radius: Size,
  page: ProofOnly<Reduced>,
  x: ProofOnly<Int>,
) -> Window {
  require radius <= max_radius
  claim result.width == width, result.reach == radius, result.page == page, result.x == x

  row_count = 1 << (2 * radius).bit_width()
  levels = List<Level>.filled(row_count * stride_for(width), 0)
  Window { width, row_count, levels, reach: proof_only(radius), page, x }
}

// Says whether it has the levels of the page's rows from `top` up to `bottom`.
pub spec fn Window.has_rows(self, top: Int, bottom: Int) -> Bool {
  every y in top..bottom { @has_row(y) }
}

pub spec fn Window.has_row(self, y: Int) -> Bool {
  opaque

  start = @start_of(y)
  0 <= start
    and start + @width <= @levels.size
    and every at in start..start + @width { @levels[at] == level_at(@page, @x + at - start, y) }
}

// Measures row y, in place of one that's no longer in reach.
pub inline fn Window.add_row(edit self, y: Int, edit meter: Meter, leveler: Leveler) {
  spec line = old meter.next
  proved require line == coverage.Line { page: @page, x: @x, y, width: @width }
  proved require leveler.full_area == @page.source * @page.source
  claim meter.next == coverage.Line { ..line, y: y + 1 }, @has_row(y)
  claim @width == old @width, @reach == old @reach, @page == old @page, @x == old @x
  claim every above in y - 2 * @reach..y {
    if (old self).has_row(above) { @has_row(above) }
  }

  proof row_is_at(self, y)
  meter.measure_row(edit @row(y), area => leveler.level(area))
  prove every at in @start_of(y)..@start_of(y) + @width {
    @levels[at] == level_at(@page, @x + at - @start_of(y), y)
  }

  prove every above in y - 2 * @reach..y {
    if (old self).has_row(above) { @has_row(above) }
  } by {
    other_row_stays(old self, self, y, above)
  }
}

// Returns the levels of a row that it has.
pub inline fn Window.levels_of(self, y: Int) -> [Level] {
  claim if @has_row(y) {
    result.size >= @width and every x in 0..@width { result[x] == level_at(@page, @x + x, y) }
  }

  proof { row_is_at(self, y) }

  @row(y)
}

fn stride_for(width: Size) -> Size { width.round_up(lanes) + 2 * lanes }

// Returns row y, and then its padding.
fn Window.row(self, y: Int) -> edit [Level] {
  @levels.chunk(y & (@row_count - 1), stride_for(@width))
}

// The scratch space for smoothing a row.
pub type Smoother { columns: List<u32>, pub readonly smoothed: List<Level> }

pub fn Smoother.new(width: Size) -> Smoother {
  Smoother {
    columns: List.filled(stride_for(width), u32(0)),
    smoothed: List.filled(stride_for(width), 0),
  }
}

pub spec fn Window.surrounds(self, x: Int, y: Int, count: Int, radius: Int) -> Bool {
  radius <= x and x + count + radius <= @width and @has_rows(y - radius, y + radius + 1)
}

pub spec fn Window.are_smoothed(
  self,
  levels: [Level],
  x: Int,
  y: Int,
  count: Int,
  radius: Radius,
) -> Bool {
  count <= levels.size
    and every i in 0..count { levels[i] == smoothed_at(@page, @x + x + i, y, radius) }
}

// Starts `smoothed` with `count` smoothed pixels, from column x of row y. The window has to reach a
// radius beyond those pixels on every side.
pub simd fn Smoother.smooth(
  edit self,
  window: Window,
  x: Size,
  y: Int,
  count: Size,
  radius: Radius,
) {
  claim if window.surrounds(x, y, count, radius) {
    window.are_smoothed(@smoothed, x, y, count, radius)
  }

  stretch: ProofOnly<Stretch> = proof_only(
    Stretch {
      page: window.page,
      x: window.x + x,
      y,
      count: if window.surrounds(x, y, count, radius) { count } else { 0 },
    }
  )
  edit smoothed = @smoothed[..count.round_up(lanes)]
  edit columns = @columns[..(smoothed.size + 2 * radius).round_up(lanes)]

  // Most views are reduced enough to need only a small tent, so those have loops of their own.
  match radius {
    1 => {
      add_small_tent_down(window, x, y, 1, edit columns, stretch)
      add_tent_across(columns, 1, edit smoothed, stretch)
    }
    2 => {
      add_small_tent_down(window, x, y, 2, edit columns, stretch)
      add_tent_across(columns, 2, edit smoothed, stretch)
    }
    else => {
      add_tent_down(window, x, y, radius, edit columns, stretch)
      add_tent_across(columns, radius, edit smoothed, stretch)
    }
  }
}

// With a radius of 1 or 2, the weights add up to 9 at most, so a sum fits in 16 bits.
inline fn add_small_tent_down(
  window: Window,
  x: Size,
  y: Int,
  radius: Radius,
  edit columns: [u32],
  stretch: ProofOnly<Stretch>,
) {
  proved require stretch.is_in(window, x, y, radius), radius <= 2, columns.size % lanes == 0
  claim stretch.has_columns(columns, radius, radius, columns.size)

  middle = window.levels_of(y)[x - radius..][..columns.size]
  above = window.levels_of(y - 1)[x - radius..][..columns.size]
  below = window.levels_of(y + 1)[x - radius..][..columns.size]
  top = window.levels_of(y - radius)[x - radius..][..columns.size]
  bottom = window.levels_of(y + radius)[x - radius..][..columns.size]
  for group in 0..columns.size / lanes {
    for i in group * lanes..(group + 1) * lanes {
      invariant stretch.has_columns(columns, radius, radius, i)

      proof small_tent(stretch.page, stretch.x - radius + i, y, radius)
      near = above[i] + middle[i] + below[i]
      columns[i] = u32(middle[i] + if radius == 1 { near } else { 2 * near + top[i] + bottom[i] })
    }
  }
}

// The % here and below only drops the guards. The claims show that the sums are exact.
inline fn add_tent_down(
  window: Window,
  x: Size,
  y: Int,
  radius: Radius,
  edit columns: [u32],
  stretch: ProofOnly<Stretch>,
) {
  proved require stretch.is_in(window, x, y, radius)
  claim stretch.has_columns(columns, radius, radius, columns.size)

  middle = window.levels_of(y)[x - radius..][..columns.size]
  for i in 0..columns.size { columns[i] = u32(radius + 1) * middle[i] }

  for distance in 1..radius + 1 {
    invariant stretch.has_columns(columns, radius, distance - 1, columns.size)

    above = window.levels_of(y - distance)[x - radius..][..columns.size]
    below = window.levels_of(y + distance)[x - radius..][..columns.size]
    weight = u32(radius + 1 - distance)
    for i in 0..columns.size {
      proof {
        down_is_bounded(stretch.page, stretch.x - radius + i, y, radius, distance)
      }

      columns[i] +%= weight * (above[i] + below[i])
    }
  }
}

inline fn add_tent_across(
  columns: [u32],
  radius: Radius,
  edit out: [Level],
  stretch: ProofOnly<Stretch>,
) {
  proved require stretch.has_columns(columns, radius, radius, columns.size), out.size % lanes == 0
  claim every i in 0..min(stretch.count, out.size) {
    out[i] == smoothed_at(stretch.page, stretch.x + i, stretch.y, radius)
  }

  reciprocal = u64(u32((1 << 35) / (radius + 1).pow(4)))
  prove reciprocal == (1 << 35) / total_weight(radius) by { cases radius }
  for group in 0..out.size / lanes {
    invariant every i in 0..min(stretch.count, group * lanes) {
      out[i] == smoothed_at(stretch.page, stretch.x + i, stretch.y, radius)
    }

    near = columns[group * lanes..][..lanes + 2 * radius]
    sums = add_boxes(
      near,
      radius,
      proof_only(
        Stretch { ..stretch, x: stretch.x + group * lanes, count: stretch.count - group * lanes }
      ),
    )
    for k in 0..lanes {
      invariant every i in 0..min(stretch.count, group * lanes + k) {
        out[i] == smoothed_at(stretch.page, stretch.x + i, stretch.y, radius)
      }

      out[group * lanes + k] = u16((u64(sums[k]) * reciprocal + (1 << 34)) >> 35)
    }
  }
}

// A tent is the sum of boxes of every radius up to its own.
inline fn add_boxes(near: [u32], radius: Radius, stretch: ProofOnly<Stretch>) -> [u32; lanes] {
  spec count = min(stretch.count, lanes)
  require near.size == lanes + 2 * radius
  proved require stretch.has_columns(near, radius, radius, near.size)
  claim every k in 0..count {
    result[k] == tent_across(stretch.page, stretch.x + k, stretch.y, radius, radius)
  }

  var box = [u32(0); lanes]
  for k in 0..lanes { box[k] = near[radius + k] }
  var sums = copy box
  for distance in 1..radius + 1 {
    invariant every k in 0..count {
      box[k] == stretch.box(k, radius, distance - 1)
        and sums[k] == stretch.boxes(k, radius, distance - 1)
    }

    for k in 0..lanes {
      box[k] +%= near[radius - distance + k] +% near[radius + distance + k]
    }

    for k in 0..lanes { sums[k] +%= box[k] }

    prove every k in 0..count {
      box[k] == stretch.box(k, radius, distance) and sums[k] == stretch.boxes(k, radius, distance)
    } by {
      boxes_are_bounded(stretch, k, radius, distance)
    }
  }

  prove every k in 0..count {
    sums[k] == tent_across(stretch.page, stretch.x + k, stretch.y, radius, radius)
  } by {
    boxes_make_tent(stretch, k, radius, radius)
  }

  sums
}
