// Makes up tables that have a figure in some of their cells.

import random { Rng }
import ./expecting { whole }

// The top and left of each cell are left bare, as room for a rule.
pub data Table {
  across: F64,
  down: F64,
  room: Int,
  figure: Figure,
  digits: List<Int?>,  // These are for 37 by 37 cells, and then repeat.
}

// Where a figure is in its cell, and how thick its strokes are.
pub data Figure { left: Int, top: Int, width: Int, height: Int, stroke: Int }

// The strokes of each digit, as on a clock: a is the top, and they go round to g in the middle.
const strokes: List<Text> = [
  "abcdef", "bc", "abdeg", "abcdg", "bcfg", "acdfg", "acdefg", "abc", "abcdefg", "abcdfg",
]

// The hard tables have square cells, and mostly zeros.
pub fn Table.random(smallest: F64, edit rng: Rng) -> Table {
  var down = smallest + rng.float() * if rng.chance(0.85) { 25.0 - smallest } else { 40.0 }
  if rng.chance(0.65) { down = down.ceil() }
  across = [down, down, down, 2.0 * down, smallest + 48.0 * rng.float()][rng.below(5)]
  side = whole(min(across, down))
  room = rng.between(1, side / 4)
  height = rng.between(max(5, (side - room) / 2), side - room)
  width = rng.between(max(3, height / 2), 5 * height / 6)
  figure = Figure {
    left: rng.between(room, side - width),
    top: rng.between(room, side - height),
    width,
    height,
    stroke: rng.between(1, width / 3),
  }

  (filled, zeros) = ([1.0, 1.0, 0.4, rng.float()][rng.below(4)], rng.float().sqrt())
  digits = List<Int?>.filled_by(37 * 37, _ => {
    if not rng.chance(filled) { none } else if rng.chance(zeros) { 0 } else { rng.below(10) }
  })

  Table { across, down, room, figure, digits }
}

pub fn Table.is_in_figure(self, x: F64, y: F64) -> Bool {
  Figure { left, top, width, height, stroke } = @figure
  (u, v) = (whole(x % @across) - left, whole(y % @down) - top)
  if not (0 <= u < width and 0 <= v < height) { return false }
  digit = @digits[whole(y / @down) % 37 * 37 + whole(x / @across) % 37] else return false
  (lit, is_upper) = (strokes[digit][..], 2 * v < height)
  (v < stroke and lit.has('a'))
    or (u >= width - stroke and lit.has(if is_upper { 'b' } else { 'c' }))
    or (v >= height - stroke and lit.has('d'))
    or (u < stroke and lit.has(if is_upper { 'f' } else { 'e' }))
    or (0 <= v - (height - stroke) / 2 < stroke and lit.has('g'))
}
