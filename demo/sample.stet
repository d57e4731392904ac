// A made-up newspaper at 400 dots an inch, with 6.5-point text and a photograph of a lighthouse.

import grayview { Page, PageBuilder }
import math { tau }
import ./netpbm { Scan }

// One story, of 800 by 480 pixels, set in DejaVu Serif.
const story_file: [u8] = embed "column.pbm"

// A block has three stories across and three down, and the photograph takes the place of four.
pub const block_width = 2400
pub const block_height = 1440

pub const photo_left = 816
pub const photo_top = 490
pub const photo_width = 1568
pub const photo_height = 930

// The lines of dots on a diagonal screen of 65 to the inch are this many pixels apart.
const screen_spacing = 400.0 / 65.0

pub fn story() -> Scan {
  netpbm.read_pbm(story_file) catch _ { panic("column.pbm is damaged") }
}

// Says whether a halftone screen prints a pixel, for a darkness from 0 to 1.
pub fn is_in_dot(x: Int, y: Int, darkness: F64, spacing: F64, degrees: F64) -> Bool {
  (sine, cosine) = (degrees.to_radians().sin(), degrees.to_radians().cos())
  along = (F64(x) * cosine + F64(y) * sine) * tau / spacing
  across = (F64(y) * cosine - F64(x) * sine) * tau / spacing
  (2.0 - along.cos() - across.cos()) / 4.0 < darkness
}

// Returns the photograph's darkness, where y goes from 0 to 1, and x from 0 to about 1.7.
pub fn lighthouse(x: F64, y: F64) -> F64 {
  rock_top = 0.66 + 1.6 * (x - 0.5).powi(2) + 0.012 * (45.0 * x).sin()
  if y > rock_top {
    return 0.78 + 0.1 * (21.0 * x + 9.0 * y).sin() * (30.0 * y).sin()
  }

  side = (x - 0.5) / (0.035 + 0.06 * y)
  if side.abs() < 1.0 and y > 0.2 {
    if y < 0.27 { return 0.04 }
    return 0.14 * side + if (y * 36.0 - 3.0).sin() > 0.0 { 0.72 } else { 0.22 }
  }

  if (x - 0.5).abs() < 0.75 * (y - 0.12) and y <= 0.2 { return 0.9 }
  if y > 0.62 {
    return 0.55 + 0.1 * (40.0 / y + 2.0 * (9.0 * x + 20.0 * y).sin()).sin()
  }

  beam = (-((y - 0.235) / (0.015 + 0.09 * (x - 0.5).abs())).powi(2)).exp()
  clouds = 0.06 * (5.0 * x + 2.0 * (11.0 * y).sin()).sin() * (14.0 * y).sin()
  (0.62 - 0.55 * y + clouds) * (1.0 - 0.7 * beam)
}

fn is_ink(story: Scan, x: Int, y: Int) -> Bool {
  if x < story.width or y < story.height { return story.is_ink(x % story.width, y % story.height) }

  (across, down) = (x - photo_left, y - photo_top)
  if not (0 <= across < photo_width and 0 <= down < photo_height) { return false }
  darkness = lighthouse(F64(across) / F64(photo_height), F64(down) / F64(photo_height))

  // The page lay a little askew on the scanner.
  is_in_dot(x, y, darkness, screen_spacing, 45.7)
}

// Returns the run lengths of a block's rows, each repeated side by side.
pub fn rows(blocks_across: Size) -> List<List<u32>> {
  text = story()
  List.filled_by(block_height, y => {
    var lengths = netpbm.run_lengths(block_width, x => is_ink(text, x, y))
    if lengths.size % 2 == 1 { lengths.push(0) }
    lengths.repeat(blocks_across)
  })
}

pub fn page() -> Page {
  var builder = PageBuilder.new(block_width)
  for lengths in rows(1) { builder.add_row(lengths) }
  builder.finish()
}
