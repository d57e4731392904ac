// Why a pixel with no photograph under it has no share of one, and one with no mark under it is as
// it was found.

part of grayview

proof fn text_has_no_share(page: Page, scale: Scale, spacing: Int, x: Int, y: Int) {
  spec reduced = Reduced.of(page.rows(), scale)

  require page.shows(scale, x, y), page.is_text_under(scale, x, y)

  claim shares.share_at(page.photos, reduced, spacing, x, y) == 0

  prove every row in first_under(reduced, y)..end_under(reduced, y) {
    every column in first_under(reduced, x)..end_under(reduced, x) {
      page.photos.spacing_of(column, row) is none
    }
  } by {
    nearest_is_under(reduced, page.width(), x, column)
    nearest_is_under(reduced, page.height(), y, row)
    (near_x, near_y) = (min(column, page.width() - 1), min(row, page.height() - 1))
    prove not page.is_photo(near_x, near_y)
    pixel_follows_nearest(page, column, row)
  }

  shares.share_is_even(page.photos, reduced, spacing, x, y, false)
}

// A last pixel may be over what's beyond the page, and then it's over the page's edge too.
proof fn nearest_is_under(reduced: Reduced, width: Side, x: Int, column: Int) {
  require 0 <= x * reduced.source < width * reduced.output
  require first_under(reduced, x) <= column < end_under(reduced, x)

  claim 0 <= column, width > 0, reduced.shared(min(column, width - 1), x) > 0
}

// Beyond the page, a pixel is text unless the nearest one on the page is unmarked and was found.
proof fn pixel_follows_nearest(page: Page, x: Int, y: Int) {
  spec near_x = min(x, page.width() - 1)
  spec near_y = min(y, page.height() - 1)
  spec mark = marks.last_over(page.marks(), near_x, near_y)
  spec spacing = page.photos.spacing_of(x, y)

  require 0 <= near_x, 0 <= near_y

  claim if mark is some(last) {
    spacing is none or last.kind is :photo(_)
  } else {
    spacing == page.photos.found.spacing_of(x, y)
  }

  claim page.photos.found.spacing_of(x, y) is none or page.was_found(near_x, near_y)

  // Zones reach as far past the page as the found tiles can, and no farther.
  if x < page.width() + tile_side and y < page.height() + tile_side {
    marks.zones_follow_marks(page.photos.marks, x, y)
  }
}

proof fn unmarked_pixel_is_as_found(
  page: Page,
  scale: Scale,
  x: Int,
  y: Int,
  column: Int,
  row: Int,
) {
  spec reduced = Reduced.of(page.rows(), scale)

  require page.shows(scale, x, y), page.is_unmarked_under(scale, x, y)
  require first_under(reduced, x) <= column < end_under(reduced, x)
  require first_under(reduced, y) <= row < end_under(reduced, y)

  claim page.photos.spacing_of(column, row) == page.photos.found.spacing_of(column, row)

  nearest_is_under(reduced, page.width(), x, column)
  nearest_is_under(reduced, page.height(), y, row)

  // The nearest pixel on the page is under the view's too, so it has no mark.
  prove marks.last_over(page.marks(), min(column, page.width() - 1), min(row, page.height() - 1))
    is none
  pixel_follows_nearest(page, column, row)
}

// Rounding lightens print by less than the lift darkened it.
proof fn lift_outweighs_rounding(grays: Grays, level: tone.Level) {
  spec darkness = 255 - Int(grays.rounded(tone.gray(tone.lift(level))))

  claim (darkness + 1) * tone.solid >= 255 * (Int(level) + 1)
}
