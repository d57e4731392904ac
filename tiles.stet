// A patch's 16 tiles, which are numbered row by row and worked on side by side.

import masks
import ./patch { Square, patch_side }

pub const tile_side = 16
pub const tiles_per_patch = patch_side / tile_side
pub const tile_count = tiles_per_patch * tiles_per_patch

pub type Tile = Int where 0 <= it < tile_count

// Some of a patch's tiles, with a bit for each.
pub type Tiles = u16

pub fn only(tile: Tile) -> Tiles { u16(1) << tile }

pub spec fn has(tiles: Tiles, tile: Int) -> Bool {
  0 <= tile < tile_count and (tiles >> tile) & 1 == 1
}

pub inline fn tiles_where(is_included: fn(Tile) -> Bool) -> Tiles {
  claim every tile in 0..tile_count { has(result, tile) == is_included(tile) }

  masks.bitmask_x16(tile => is_included(tile))
}

// Goes through the tiles of a set in order.
pub data Each { rest: Tiles }

pub Each is Iterator {
  fn next(edit self) -> Tile? {
    claim (result is none) == (old @rest == 0)
    claim if result is some(tile) {
      has(old @rest, tile) and @rest == old @rest & ~only(tile) and @rest < old @rest
    }

    if @rest == 0 { return none }
    tile = @rest.trailing_zeros()
    @rest &= @rest - 1
    tile
  }
}

pub fn each_of(tiles: Tiles) -> Each { Each { rest: tiles } }

// Returns the tiles in a rectangle, which may reach outside the patch.
pub fn within(left: Int, top: Int, right: Int, bottom: Int) -> Tiles {
  columns = before(right, 1) & ~before(left, 1)
  rows = before(bottom, tiles_per_patch) & ~before(top, tiles_per_patch)
  u16((columns * 0x1111) & rows)
}

inline fn before(end: Int, step: Int) -> Int { (1 << (step * end.clamp(0, tiles_per_patch))) - 1 }

// Returns the tiles that are within a radius of a tile, which may be outside the patch.
pub fn around(x: Int, y: Int, radius: Int) -> Tiles {
  within(x - radius, y - radius, x + radius + 1, y + radius + 1)
}

// A number for each tile.
pub type ByTile = [u16; tile_count]

// A square's pixels, as each row of each tile.
pub type TileRows = [ByTile; tile_side]

pub inline fn cut(square: Square) -> TileRows {
  claim every y in 0..tile_side {
    every tile in 0..tile_count {
      row = square[tile / tiles_per_patch * tile_side + y]
      result[y][tile] == u16.wrap(row >> (tile % tiles_per_patch * tile_side))
    }
  }

  var bytes = [u8(0); 8 * patch_side], rows: TileRows = [[0; tile_count]; tile_side]
  for y in 0..tile_side {
    for down in 0..tiles_per_patch {
      bytes.store_le64(32 * y + 8 * down, square[down * tile_side + y])
    }
  }

  for y in 0..tile_side {
    for i in 0..tile_count { rows[y][i] = bytes.load_le16(32 * y + 2 * i) }
  }

  rows
}

// Counts each tile's pixels.
pub inline fn count_by_tile(square: Square) -> ByTile {
  var bytes = [u8(0); 8 * patch_side], counts: ByTile = [0; tile_count]
  for y in 0..patch_side { bytes.store_le64(8 * y, square[y]) }
  for down in 0..tiles_per_patch {
    var sums = [u16(0); 32], halves = [u16(0); 16], quarters = [u16(0); 8]
    for k in 0..32 {
      at = 128 * down + 2 * k
      sums[k] = u16(bytes.load_le16(at).count_ones() + bytes.load_le16(at + 64).count_ones())
    }

    for k in 0..16 { halves[k] = sums[k] + sums[k + 16] }
    for k in 0..8 { quarters[k] = halves[k] + halves[k + 8] }
    for k in 0..4 { counts[4 * down + k] = quarters[k] + quarters[k + 4] }
  }

  counts
}
