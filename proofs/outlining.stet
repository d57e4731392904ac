// Why an outline's pixels are ink, and why tiles that are tied touch.

part of gaps

// Returns the columns that have ink in some of a tile's rows.
spec fn inked_columns(rows: TileRows, tile: Tile, top: Int, bottom: Int) -> u16 {
  decreases bottom - top

  if 0 <= top < bottom <= tile_side {
    inked_columns(rows, tile, top, bottom - 1) | rows[bottom - 1][tile]
  } else {
    0
  }
}

proof fn tile_has_ink(rows: TileRows, tile: Tile, columns: u16) {
  claim ((inked_columns(rows, tile, 0, 8) | inked_columns(rows, tile, 8, 16)) & columns != 0)
    == has_ink_in(rows, tile, columns, 0, tile_side)
}

proof fn sides_have_ink(rows: TileRows, tile: Tile, upper: u16, lower: u16, left: u16, right: u16) {
  require upper == inked_columns(rows, tile, 0, 8), lower == inked_columns(rows, tile, 8, 16)
  require left == lowest_bit(upper | lower), right == highest_bit(upper | lower)

  claim (left != 0) == has_ink_in(rows, tile, u16.max_value(), 0, tile_side)
  claim left == 0
    or (has_ink_in(rows, tile, left, 0, tile_side) and has_ink_in(rows, tile, right, 0, tile_side))

  tile_has_ink(rows, tile, u16.max_value())
}

proof fn close_tiles_touch(outlines: Outlines, tile: Int, other: Int) {
  require outlines.are_close(tile, other)

  claim outlines.touches(tile, outlines, other, 0, 0, narrowest_gap),
    outlines.touches(other, outlines, tile, 0, 0, narrowest_gap)

  (x, y) = (
    other % tiles_per_patch - tile % tiles_per_patch,
    other / tiles_per_patch - tile / tiles_per_patch,
  )
  (i, j) = if y == 0 { (3, 2) } else { (1, 0) }
  unfold are_near(outlines.point(tile, i), outlines.point(other, j), x, y, narrowest_gap)
}

proof fn tied_tile_is_reached(outlines: Outlines, from: Tiles, tile: Tile) {
  spec across = outlines.tied_across
  spec down = outlines.tied_down
  spec tied =
    ((from & across) <<% 1) | ((from >> 1) & across) | ((from & down) <<% 4) | ((from >> 4) & down)
  claim not has(tied, tile) or outlines.is_reached(from, tile)

  if has(across, tile - 1) { close_tiles_touch(outlines, tile - 1, tile) }
}

// What's too close for one gap is too close for a wider one.
pub proof fn touching_widens(outlines: Outlines, tile: Int, other: Int, gap: Gap) {
  require outlines.touches(tile, outlines, other, 0, 0, narrowest_gap)

  claim outlines.touches(tile, outlines, other, 0, 0, gap)

  unfold outlines.touches(tile, outlines, other, 0, 0, narrowest_gap)
}

proof fn leftmost_is_ink(row: u16, columns: u16) {
  claim row & columns == 0 or has(row, (row & columns).trailing_zeros()) by bits
}
