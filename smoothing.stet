// Calms a photograph's dots with a tent filter, whose weights go 1, 2, 3, 2, 1 across and down.

import ./geometry { Scale }
import ./screens { Pitch }
import ./tone { Level }

const max_radius = 29

// How many pixels to each side of a pixel are mixed into it.
pub type Radius = Int where 1 <= it <= max_radius

// A tent is two averages in a row, each over radius + 1 pixels, and averaging over the distance
// between the dots cancels them. This goes a quarter further, since a pitch tends to be measured
// short and a diagonal screen's dots are further apart along a row.
pub fn radius_for(pitch: Pitch, scale: Scale) -> Radius {
  claim (result + 1) * scale.source >= Int(pitch) * scale.output

  span = (5 * Int(pitch) * scale.output).ceil_div(4 * scale.source)

  // Dots that are about a pixel apart beat against the pixels, in a moire that's coarser than they
  // are. Smaller ones leave a faint one.
  if span == 1 { 1 } else { max(span - 1, 2) }
}

// Loops go this many pixels at a time, and so may run over the end of a row, into its padding.
const lanes = 32

// The levels of ink in the last few rows that were measured.
pub type Window { width: Size, row_count: Size, levels: List<Level> }

// Makes room for a row, and those that a radius reaches from it.
pub fn Window.new(width: Size, radius: Size) -> Window {
  row_count = 1 << (2 * radius).bit_width()
  Window { width, row_count, levels: List.filled(row_count * stride_for(width), 0) }
}

fn stride_for(width: Size) -> Size { width.round_up(lanes) + 2 * lanes }

// Returns row y, and then its padding.
pub fn Window.row(self, y: Int) -> edit [Level] {
  @levels.chunk(y & (@row_count - 1), stride_for(@width))
}

// The scratch space for smoothing a row.
pub type Smoother { columns: List<u32>, smoothed: List<Level> }

pub fn Smoother.new(width: Size) -> Smoother {
  Smoother {
    columns: List.filled(stride_for(width), u32(0)),
    smoothed: List.filled(stride_for(width), 0),
  }
}

// Returns `count` smoothed pixels, from column x of row y. The window has to reach a radius beyond
// those pixels on every side.
pub fn Smoother.smooth(
  edit self,
  window: Window,
  x: Size,
  y: Int,
  count: Size,
  radius: Radius,
) -> edit [Level] {
  @fill(window, x, y, count, radius)
  @smoothed[..count]
}

simd fn Smoother.fill(edit self, window: Window, x: Size, y: Int, count: Size, radius: Radius) {
  edit smoothed = @smoothed[..count.round_up(lanes)]
  edit columns = @columns[..(smoothed.size + 2 * radius).round_up(lanes)]

  // Most views are reduced enough to need only a small tent, so those have loops of their own.
  match radius {
    1 => {
      add_small_tent_down(window, x, y, 1, edit columns)
      add_tent_across(columns, 1, edit smoothed)
    }
    2 => {
      add_small_tent_down(window, x, y, 2, edit columns)
      add_tent_across(columns, 2, edit smoothed)
    }
    else => {
      add_tent_down(window, x, y, radius, edit columns)
      add_tent_across(columns, radius, edit smoothed)
    }
  }
}

// With a radius of 1 or 2, the weights add up to 9 at most, so a sum fits in 16 bits.
inline fn add_small_tent_down(
  window: Window,
  x: Size,
  y: Int,
  radius: Radius,
  edit columns: [u32],
) {
  middle = window.row(y)[x - radius..][..columns.size]
  above = window.row(y - 1)[x - radius..][..columns.size]
  below = window.row(y + 1)[x - radius..][..columns.size]
  top = window.row(y - radius)[x - radius..][..columns.size]
  bottom = window.row(y + radius)[x - radius..][..columns.size]
  for group in 0..columns.size / lanes {
    for i in group * lanes..(group + 1) * lanes {
      near = above[i] + middle[i] + below[i]
      columns[i] = u32(middle[i] + if radius == 1 { near } else { 2 * near + top[i] + bottom[i] })
    }
  }
}

// No sum here or below wraps, since 4,096 times 30 to the fourth is under 2^32. The % only drops
// the guards.
inline fn add_tent_down(window: Window, x: Size, y: Int, radius: Radius, edit columns: [u32]) {
  middle = window.row(y)[x - radius..][..columns.size]
  for i in 0..columns.size { columns[i] = u32(radius + 1) * middle[i] }
  for distance in 1..=radius {
    above = window.row(y - distance)[x - radius..][..columns.size]
    below = window.row(y + distance)[x - radius..][..columns.size]
    weight = u32(radius + 1 - distance)
    for i in 0..columns.size { columns[i] +%= weight * (above[i] + below[i]) }
  }
}

inline fn add_tent_across(columns: [u32], radius: Radius, edit out: [Level]) {
  reciprocal = u64(u32((1 << 35) / (radius + 1).pow(4)))
  for group in 0..out.size / lanes {
    near = columns[group * lanes..][..lanes + 2 * radius]

    // A tent is the sum of boxes of every radius up to its own.
    var box = [u32(0); lanes]
    for k in 0..lanes { box[k] = near[radius + k] }
    var sums = copy box
    for distance in 1..=radius {
      for k in 0..lanes {
        box[k] +%= near[radius - distance + k] +% near[radius + distance + k]
      }

      for k in 0..lanes { sums[k] +%= box[k] }
    }

    for k in 0..lanes {
      out[group * lanes + k] = u16((u64(sums[k]) * reciprocal + (1 << 34)) >> 35)
    }
  }
}
