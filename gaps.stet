// Tells ink that's close together from ink that a gap of bare paper parts.
//
// Every distance is between two pixels that really are ink. So ink is never taken to be closer than
// it is, whichever way a gap runs and wherever the tiles fall.

import ./patch { Patch }
import ./screens { tile_side, tiles_per_patch }

// Narrower paper never ends a photograph, however fine its screen is.
const narrowest_gap = 16

// A width of bare paper. The pixels on either side of it are at least one more than that apart.
pub type Gap = Int where it >= narrowest_gap

// Returns the gap that ends a photograph, from a patch of its dots.
pub fn ending_photo(patch: Patch) -> Gap {
  max(narrowest_gap, screens.twice_spacing(patch) else narrowest_gap)
}

// A pixel of a tile, by its number in reading order. Every tile of a photograph keeps four.
data Point { number: u8 }

fn Point.new(x: Int, y: Int) -> Point { Point { number: u8(y * tile_side + x) } }

fn Point.x(self) -> Int { Int(@number) % tile_side }

fn Point.y(self) -> Int { Int(@number) / tile_side }

// A tile's rows, with the leftmost pixel of each lowest.
type Rows = [u16; tile_side]

// What's kept of a tile's ink.
pub type Outline {
  points: [Point; 4],  // Its top, bottom, leftmost and rightmost pixels.
  split: u8,           // See `split_in`.
}

// The outlines of a patch's tiles, row by row, with none for a tile that has no ink.
pub type Outlines = [Outline?; tiles_per_patch * tiles_per_patch]

pub fn outlines(patch: Patch) -> Outlines {
  var found: Outlines = [none; tiles_per_patch * tiles_per_patch]
  for i in 0..found.size {
    (left, top) = (i % tiles_per_patch * tile_side, i / tiles_per_patch * tile_side)
    var rows: Rows = [0; tile_side]
    for y in 0..tile_side { rows[y] = u16.wrap(patch.row(top + y) >> left) }
    found[i] = Outline.of(rows)
  }

  found
}

fn Outline.of(rows: Rows) -> Outline? {
  top = try rows.find_where(row => row != 0)
  bottom = try rows.find_last_where(row => row != 0)
  columns = inked_columns(rows)
  (left, right) = (leftmost(columns), rightmost(columns))
  points = [
    Point.new(leftmost(rows[top]), top),
    Point.new(leftmost(rows[bottom]), bottom),
    Point.new(left, try rows.find_where(row => (row >> left) % 2 == 1)),
    Point.new(right, try rows.find_where(row => (row >> right) % 2 == 1)),
  ]

  Outline { points, split: u8(split_in(rows)) }
}

fn leftmost(row: u16) -> Int { row.trailing_zeros() }

fn rightmost(row: u16) -> Int { tile_side - 1 - row.leading_zeros() }

fn inked_columns(rows: [u16]) -> u16 {
  var columns = u16(0)
  for row in rows { columns |= row }
  columns
}

// A slanting gap can cross a tile, and leave ink in just two opposite quarters of it. Returns the
// distance between those, rounded down, or 0 for any other ink.
fn split_in(rows: Rows) -> Int {
  half = tile_side / 2
  (upper, lower) = (inked_columns(rows[..half]), inked_columns(rows[half..]))
  if upper == 0 or lower == 0 { return 0 }
  if not rightmost(min(upper, lower)) < half <= leftmost(max(upper, lower)) { return 0 }

  var least = 2 * tile_side * tile_side
  for a in 0..half {
    for b in half..tile_side {
      if rows[a] == 0 or rows[b] == 0 { continue }
      across = leftmost(max(rows[a], rows[b])) - rightmost(min(rows[a], rows[b]))
      least = min(least, across * across + (b - a) * (b - a))
    }
  }

  least.isqrt()
}

// Says whether no gap crosses the tile's own ink.
pub fn Outline.is_whole(self, gap: Gap) -> Bool { @split <= gap }

// Says whether this ink is known to be less than a gap from that of a tile, which is some tiles
// across and down from it.
pub fn Outline.is_near(self, other: Outline, across: Int, down: Int, gap: Gap) -> Bool {
  @points.any(a => other.points.any(b => {
    (x, y) = (across * tile_side + b.x() - a.x(), down * tile_side + b.y() - a.y())
    x * x + y * y < (gap + 1) * (gap + 1)
  }))
}
