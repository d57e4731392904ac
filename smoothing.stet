// Calms a photograph's dots with a tent filter, whose weights go 1, 2, 3, 2, 1 across and down.

import ./geometry { Scale }
import ./screens { Pitch }
import ./tone { Level }

const max_radius = 29

// How many pixels to each side of a pixel are mixed into it.
pub type Radius = Int where 1 <= it <= max_radius

// A tent is two averages in a row, each over radius + 1 pixels, and averaging over the distance
// between the dots cancels them. This goes a quarter further, since a pitch tends to be measured
// short and a diagonal screen's dots are further apart along a row.
pub fn radius_for(pitch: Pitch, scale: Scale) -> Radius {
  claim (result + 1) * scale.source >= Int(pitch) * scale.output

  span = (5 * Int(pitch) * scale.output).ceil_div(4 * scale.source)

  // Dots that are about a pixel apart beat against the pixels, in a moire that's coarser than they
  // are. Smaller ones leave a faint one.
  if span == 1 { 1 } else { max(span - 1, 2) }
}

// The scratch space for smoothing a row.
pub type Smoother { columns: List<u32>, sums: List<u32> }

pub fn Smoother.new(stride: Size) -> Smoother {
  Smoother { columns: List.filled(stride, u32(0)), sums: List.filled(stride, u32(0)) }
}

// Smooths the pixels from levels[start] on, into `out`. The levels are in rows of `stride`, and
// have to reach a radius beyond those pixels on every side.
pub simd fn Smoother.smooth(
  edit self,
  levels: [Level],
  stride: Size,
  start: Size,
  radius: Radius,
  edit out: [Level],
) {
  edit columns = @columns[..out.size + 2 * radius]
  columns.fill(0)
  for y in -radius..=radius {
    weight = u32(radius + 1 - y.abs())
    row = levels[start + y * stride - radius..][..columns.size]
    for x in 0..columns.size { columns[x] +%= weight * row[x] }
  }

  // No sum wraps, since 4,096 times 30 to the fourth is under 2^32. The % only drops the guards.
  edit sums = @sums[..out.size]
  sums.fill(0)
  for offset in -radius..=radius {
    weight = u32(radius + 1 - offset.abs())
    shifted = columns[radius + offset..][..sums.size]
    for x in 0..sums.size { sums[x] +%= weight *% shifted[x] }
  }

  reciprocal = u64(u32((1 << 35) / (radius + 1).pow(4)))
  for x in 0..out.size { out[x] = u16((u64(sums[x]) * reciprocal + (1 << 34)) >> 35) }
}
