// Tells ink that's close together from ink that a gap of bare paper parts.
//
// Every distance is between two pixels that really are ink. So ink is never taken to be closer than
// it is, whichever way a gap runs and wherever the tiles fall.

part proofs/outlining

import ./patch { Patch }
import ./screens { Pitch, max_spacing }
import ./tiles {
  ByTile, Tile, TileRows, Tiles, has, tile_count, tile_side, tiles_per_patch, tiles_where,
}

// Narrower paper never ends a photograph, however fine its screen is.
pub const narrowest_gap = 16

// A width of bare paper. The pixels on either side of it are at least one more than that apart.
pub type Gap = Int where it >= narrowest_gap

// This reaches from one dot to the next in the coarsest screen.
const widest_gap = max_spacing

// Says whether a screen is so coarse that paper narrower than the widest gap isn't a gap for it.
pub fn is_coarse(pitch: Pitch) -> Bool { 2 * pitch > widest_gap }

// Returns the paper that a photograph ends at, from a patch of its dots. Its ink may run on into a
// neighbor's, so there are just two widths: one that suits every screen, and one that suits every
// coarse screen. A pitch can skip a dot, so the spacing is measured too. If that can't be trusted,
// it's better to cut off a highlight's dots than to blot out a caption.
pub fn ending_photo(patch: Patch, pitch: Pitch) -> Gap {
  if not is_coarse(pitch) or screens.has_hairlines(patch) { return narrowest_gap }
  is_wide = screens.twice_spacing(patch) is some(twice) and twice >= widest_gap
  if is_wide { widest_gap } else { narrowest_gap }
}

// A pixel of a tile, by its number in reading order. Every tile of a photograph keeps four.
data Point { number: u8 }

fn Point.x(self) -> Int { Int(@number) % tile_side }

fn Point.y(self) -> Int { Int(@number) / tile_side }

// What's kept of a tile's ink.
pub type Outline {
  points: [Point; 4],  // Its top, bottom, leftmost and rightmost pixels.
  split: u8,           // See `split_in`. It's 0 for ink that isn't in two opposite quarters.
}

// The outlines of a patch's tiles.
pub type Outlines {
  pub readonly inked: Tiles,
  points: [[u8; tile_count]; 4],
  splits: [u8; tile_count],

  // Some of the tiles that no gap can part from the next one to the right, or the next one down.
  tied_across: Tiles,
  tied_down: Tiles,
}
  claim every tile in 0..tile_count {
    (not has(@tied_across, tile) or (tile % tiles_per_patch < 3 and @are_close(tile, tile + 1)))
      and (not has(@tied_down, tile) or (tile < 12 and @are_close(tile, tile + tiles_per_patch)))
  }

// Says whether two pixels are too close for a gap to come between them. The second one's tile is
// some tiles across and down from the first's.
pub spec fn are_near(first: u8, second: u8, across: Int, down: Int, gap: Int) -> Bool {
  opaque

  x = across * tile_side + Int(second) % tile_side - Int(first) % tile_side
  y = down * tile_side + Int(second) / tile_side - Int(first) / tile_side
  x * x + y * y < (gap + 1) * (gap + 1)
}

// Returns one of the four pixels that are kept of a tile.
pub spec fn Outlines.point(self, tile: Int, i: Int) -> u8 {
  if 0 <= tile < tile_count and 0 <= i < 4 { @points[i][tile] } else { 0 }
}

// Says the same of two tiles. The other one's patch is some patches across and down from this one.
pub spec fn Outlines.touches(
  self,
  tile: Int,
  others: Outlines,
  other: Int,
  across: Int,
  down: Int,
  gap: Int,
) -> Bool {
  opaque

  x = across * tiles_per_patch + other % tiles_per_patch - tile % tiles_per_patch
  y = down * tiles_per_patch + other / tiles_per_patch - tile / tiles_per_patch
  any i in 0..4 {
    any j in 0..4 { are_near(@point(tile, i), others.point(other, j), x, y, gap) }
  }
}

// Says whether no gap, however narrow, comes between two of the patch's own tiles.
spec fn Outlines.are_close(self, tile: Int, other: Int) -> Bool {
  x = other % tiles_per_patch - tile % tiles_per_patch
  y = other / tiles_per_patch - tile / tiles_per_patch
  if y == 0 {
    are_near(@point(tile, 3), @point(other, 2), x, y, narrowest_gap)
  } else {
    are_near(@point(tile, 1), @point(other, 0), x, y, narrowest_gap)
  }
}

pub simd fn outlines(patch: Patch) -> Outlines {
  claim every tile in 0..tile_count {
    not has(result.inked, tile) or every i in 0..4 { is_ink_in(patch, tile, result.point(tile, i)) }
  }

  outlines_of(tiles.cut(patch.square()))
}

spec fn is_ink_in(patch: Patch, tile: Tile, point: u8) -> Bool {
  row = patch.row(tile / tiles_per_patch * tile_side + point / 16)
  has(u16.wrap(row >> (tile % tiles_per_patch * tile_side)), point % 16)
}

inline fn outlines_of(rows: TileRows) -> Outlines {
  // Just the tiles with ink are inked, and each pixel that's kept of one really is ink.
  claim every tile in 0..tile_count {
    has(result.inked, tile) == has_ink_in(rows, tile, u16.max_value(), 0, tile_side)
  }

  claim every tile in 0..tile_count {
    not has(result.inked, tile) or every i in 0..4 { is_ink(rows, tile, result.point(tile, i)) }
  }

  var upper: ByTile = [0; tile_count], lower = copy upper
  for y in 0..tile_side / 2 {
    invariant every i in 0..tile_count {
      upper[i] == inked_columns(rows, i, 0, y) and lower[i] == inked_columns(rows, i, 8, 8 + y)
    }

    for i in 0..tile_count { upper[i] |= rows[y][i] }
    for i in 0..tile_count { lower[i] |= rows[tile_side / 2 + y][i] }
  }

  var all = [u16.max_value(); tile_count], left = copy all, right = copy all
  for i in 0..tile_count { left[i] = lowest_bit(upper[i] | lower[i]) }
  for i in 0..tile_count { right[i] = highest_bit(upper[i] | lower[i]) }
  prove every i in 0..tile_count {
    (left[i] != 0) == has_ink_in(rows, i, all[i], 0, tile_side)
      and (left[i] == 0
        or (has_ink_in(rows, i, left[i], 0, tile_side)
          and has_ink_in(rows, i, right[i], 0, tile_side)))
  } by {
    sides_have_ink(rows, i, upper[i], lower[i], left[i], right[i])
  }

  points = [
    first_point(rows, all, is_from_top: true),
    first_point(rows, all, is_from_top: false),
    first_point(rows, left, is_from_top: true),
    first_point(rows, right, is_from_top: true),
  ]

  var splits = [u8(0); tile_count]
  for i in tiles.each_of(tiles_where(i => is_in_opposite_quarters(upper[i], lower[i]))) {
    splits[i] = u8(split_in(rows.map(row => row[i])))
  }

  inked = tiles_where(i => left[i] != 0)
  whole = inked & tiles_where(i => splits[i] <= narrowest_gap)
  across =
    facing<1>(points[3], points[2], 1, 0) & tiles.within(0, 0, tiles_per_patch - 1, tiles_per_patch)
  down = facing<tiles_per_patch>(points[1], points[0], 0, 1)
  Outlines {
    inked,
    points,
    splits,
    tied_across: across & whole & (whole >> 1),
    tied_down: down & whole & (whole >> tiles_per_patch),
  }
}

spec fn is_ink(rows: TileRows, tile: Tile, point: u8) -> Bool {
  has(rows[point / 16][tile], point % 16)
}

spec fn has_ink_in(rows: TileRows, tile: Tile, columns: u16, top: Int, bottom: Int) -> Bool {
  any y in max(top, 0)..min(bottom, tile_side) { rows[y][tile] & columns != 0 }
}

inline fn lowest_bit(bits: u16) -> u16 {
  claim (result != 0) == (bits != 0), (bits & result != 0) == (bits != 0) by bits

  bits & (0 -% bits)
}

inline fn highest_bit(bits: u16) -> u16 {
  claim (bits & result != 0) == (bits != 0) by bits

  var spread = bits | (bits >> 1)
  spread |= spread >> 2
  spread |= spread >> 4
  spread |= spread >> 8
  spread ^ (spread >> 1)
}

// Returns each tile's leftmost pixel in the first or the last row that has ink in some columns.
inline fn first_point(rows: TileRows, columns: ByTile, is_from_top: Bool) -> [u8; tile_count] {
  claim every i in 0..tile_count {
    not has_ink_in(rows, i, columns[i], 0, tile_side) or is_ink(rows, i, result[i])
  }

  var found: ByTile = [1; tile_count], found_y: ByTile = [0; tile_count]
  for step in 0..tile_side {
    invariant every i in 0..tile_count {
      top = if is_from_top { tile_side - step } else { 0 }
      found[i] != 0
        and found_y[i] < tile_side
        and (not has_ink_in(rows, i, columns[i], top, top + step)
          or found[i] == rows[found_y[i]][i] & columns[i])
    }

    y = if is_from_top { tile_side - 1 - step } else { step }
    for i in 0..tile_count {
      ink = rows[y][i] & columns[i]
      found[i] = if ink != 0 { ink } else { found[i] }
      found_y[i] = if ink != 0 { u16(y) } else { found_y[i] }
    }
  }

  var numbers = [u8(0); tile_count]
  for i in 0..tile_count {
    invariant every j in 0..i {
      not has_ink_in(rows, j, columns[j], 0, tile_side) or is_ink(rows, j, numbers[j])
    }

    proof leftmost_is_ink(rows[found_y[i]][i], columns[i])
    numbers[i] = u8(found_y[i] * tile_side + u16(leftmost(found[i])))
  }

  numbers
}

// Returns the tiles where a point is less than the narrowest gap from a point of the next tile.
inline fn facing<next>(
  points: [u8; tile_count],
  others: [u8; tile_count],
  across: Int,
  down: Int,
) -> Tiles {
  claim every i in 0..tile_count {
    has(result, i)
      == are_near(points[i], others[(i + next) % tile_count], across, down, narrowest_gap)
  }

  var moved = [u8(0); tile_count]
  for i in 0..tile_count { moved[i] = others[(i + next) % tile_count] }
  tiles_where(
    i => Point { number: points[i] }.is_near(
      Point { number: moved[i] },
      across,
      down,
      narrowest_gap,
    )
  )
}

// Returns the outline of a tile that has ink.
pub fn Outlines.of(self, tile: Tile) -> Outline {
  claim every i in 0..4 { result.point(i) == @point(tile, i) }

  var points = [Point { number: 0 }; 4]
  for i in 0..4 { points[i].number = @points[i][tile] }
  Outline { points, split: @splits[tile] }
}

pub spec fn Outline.point(self, i: Int) -> u8 {
  if 0 <= i < 4 { @points[i].number } else { 0 }
}

// Returns some of the neighbors that no gap can part from these tiles.
pub fn Outlines.tied_to(self, from: Tiles) -> Tiles {
  claim every tile in 0..tile_count { not has(result, tile) or @is_reached(from, tile) } by {
    tied_tile_is_reached(self, from, tile)
  }

  across = ((from & @tied_across) <<% 1) | ((from >> 1) & @tied_across)
  across | ((from & @tied_down) <<% tiles_per_patch) | ((from >> tiles_per_patch) & @tied_down)
}

// Says whether no gap, however narrow, comes between a tile and one of some others in its patch.
pub spec fn Outlines.is_reached(self, from: Tiles, tile: Int) -> Bool {
  any source in 0..tile_count {
    has(from, source) and @touches(source, self, tile, 0, 0, narrowest_gap)
  }
}

fn leftmost(row: u16) -> Int { row.trailing_zeros() }

fn rightmost(row: u16) -> Int { tile_side - 1 - row.leading_zeros() }

// A slanting gap can cross a tile, and leave ink in just two opposite quarters of it. This takes
// the columns that have ink in its upper and lower halves.
inline fn is_in_opposite_quarters(upper: u16, lower: u16) -> Bool {
  (0 < min(upper, lower)) & (min(upper, lower) < 256) & (max(upper, lower) % 256 == 0)
}

// Returns the distance between the ink in those quarters, rounded down.
fn split_in(rows: [u16]) -> Int {
  half = tile_side / 2
  var least = 2 * tile_side * tile_side
  for a in 0..half {
    for b in half..tile_side {
      if rows[a] == 0 or rows[b] == 0 { continue }
      across = leftmost(max(rows[a], rows[b])) - rightmost(min(rows[a], rows[b]))
      least = min(least, across * across + (b - a) * (b - a))
    }
  }

  least.isqrt()
}

// Says whether no gap crosses the tile's own ink.
pub fn Outline.is_whole(self, gap: Gap) -> Bool { @split <= gap }

// Says whether this ink is known to be less than a gap from that of a tile, which is some tiles
// across and down from it.
pub fn Outline.is_near(self, other: Outline, across: Int, down: Int, gap: Gap) -> Bool {
  // A gap is less than a patch wide. Saying so spares each pair of points its tests for overflow.
  require across.abs() <= tiles_per_patch, down.abs() <= tiles_per_patch
  claim result == any i in 0..4 {
    any j in 0..4 { are_near(@point(i), other.point(j), across, down, gap) }
  }

  @points.any(a => other.points.any(b => a.is_near(b, across, down, gap)))
}

inline fn Point.is_near(self, other: Point, across: Int, down: Int, gap: Gap) -> Bool {
  claim result == are_near(@number, other.number, across, down, gap)

  (x, y) = (across * tile_side + other.x() - @x(), down * tile_side + other.y() - @y())
  x * x + y * y < (gap + 1) * (gap + 1)
}
