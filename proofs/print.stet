// Why a pixel with no photograph under it has no share of one.

part of grayview

proof fn text_has_no_share(page: Page, scale: Scale, pitch: Int, x: Int, y: Int) {
  spec reduced = Reduced.of(page.rows(), scale)

  require page.shows(scale, x, y), page.is_text_under(scale, x, y)

  claim shares.share_at(page.photos, reduced, pitch, x, y) == 0

  prove every row in shares.first_row(reduced, y)..shares.end_row(reduced, y) {
    shares.length_of(page.photos.row(row), reduced, pitch, x) == 0
  } by {
    prove shares.shared(reduced, row, row + 1, y) > 0
    prove every span in page.photos.row(row) {
      shares.shared(reduced, span.left, span.right, x) == 0
    } by {
      pixel_is_in_tiles(reduced, page.width(), span.left, span.right, x)
      pixel_is_in_tiles(reduced, page.height(), row, row + 1, y)
      prove page.is_photo(first_under(reduced, span.left, x), first_under(reduced, row, y))
    }
  }

  shares.no_length_is_no_share(page.photos, reduced, pitch, x, y)
}

// Returns the first of the page's columns, from a tile on, that's under a column of the view.
spec fn first_under(reduced: Reduced, tile: Int, x: Int) -> Int {
  max(tile_side * tile, (x * reduced.source).floor_div(reduced.output))
}

proof fn pixel_is_in_tiles(reduced: Reduced, width: Side, from: Int, to: Int, x: Int) {
  spec column = first_under(reduced, from, x)

  require 0 <= from < to <= width.ceil_div(tile_side), shares.shared(reduced, from, to, x) > 0
  require 0 <= x * reduced.source < width * reduced.output

  claim 0 <= column < width, from <= column / tile_side < to, reduced.shared(column, x) > 0
}
