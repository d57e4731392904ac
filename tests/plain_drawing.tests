// A plain version of drawing, which works out one pixel's gray at a time. It rounds just as the
// package does, so the two have to agree exactly.

import grayview { Scale }
import ./plain { Bitmap }

// The photographs that have one spacing, with ink for each of their pixels.
pub data Layer { spacing: Int, pixels: Bitmap }

// Returns the share of a pixel that's over ink, in 4,096ths.
fn level(bitmap: Bitmap, scale: Scale, x: Int, y: Int) -> Int {
  (pixel, cell) = (Int(scale.source), Int(scale.output))
  var area = 0
  for row in max(y * pixel / cell, 0)..min((y + 1) * pixel / cell + 1, bitmap.height) {
    for column in max(x * pixel / cell, 0)..min((x + 1) * pixel / cell + 1, bitmap.width) {
      if not bitmap.is_ink(column, row) { continue }
      area += overlap(column, cell, x, pixel) * overlap(row, cell, y, pixel)
    }
  }

  (area * (1 << 62).ceil_div(pixel * pixel)) >> 50
}

fn overlap(a: Int, a_side: Int, b: Int, b_side: Int) -> Int {
  max(min((a + 1) * a_side, (b + 1) * b_side) - max(a * a_side, b * b_side), 0)
}

fn smoothed(ink: Bitmap, spacing: Int, scale: Scale, x: Int, y: Int) -> Int {
  dots = (5 * spacing * scale.output).ceil_div(4 * scale.source)
  span = if dots == 1 { 2 } else { max(dots, 3) }
  var sum = 0
  for down in 1 - span..span {
    for across in 1 - span..span {
      sum += (span - down.abs()) * (span - across.abs()) * level(ink, scale, x + across, y + down)
    }
  }

  (sum * ((1 << 35) / span.pow(4)) + (1 << 34)) >> 35
}

// Returns the gray of a pixel that's on the page.
pub fn gray(ink: Bitmap, layers: [Layer], scale: Scale, x: Int, y: Int) -> Int {
  as_text = 4096 - (4096 - level(ink, scale, x, y)).pow(2) / 4096
  var change = 0
  for layer in layers {
    share = level(layer.pixels, scale, x, y)
    if share > 0 {
      change += share * (smoothed(ink, layer.spacing, scale, x, y) - as_text)
    }
  }

  255 - ((as_text + change / 4096).clamp(0, 4096) * 255 + 2048) / 4096
}
