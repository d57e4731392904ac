// What follows from the claims on `draw`, for the person who's looking at the page.

part of grayview

// Any two viewports agree wherever they overlap, and one of them may be the whole page.
pub proof fn panning_reveals_the_same_pixels(
  page: Page,
  scale: Scale,
  grays: Grays?,
  a: Viewport,
  b: Viewport,
  x: Int,
  y: Int,
) {
  spec in_a = (y - a.y) * a.width + x - a.x
  spec in_b = (y - b.y) * b.width + x - b.x

  require 0 <= x - a.x < a.width,
    0 <= y - a.y < a.height,
    0 <= x - b.x < b.width,
    0 <= y - b.y < b.height

  claim if page.draw(scale, a, grays) returns first and page.draw(scale, b, grays) returns second {
    first.pixels[in_a] == second.pixels[in_b]
  }
}

// Says whether some of pixel (x, y) of the reduced page is on the page.
pub spec fn Page.shows(self, scale: Scale, x: Int, y: Int) -> Bool {
  0 <= x * scale.source < @width() * scale.output
    and 0 <= y * scale.source < @height() * scale.output
}

pub proof fn beyond_the_page_is_paper(page: Page, scale: Scale, grays: Grays?, x: Int, y: Int) {
  require not page.shows(scale, x, y)

  claim page.shown_at(scale, grays, x, y) == 255
}

// Says whether `is_photo` is false of all the page's pixels that are under one of the view's.
pub spec fn Page.is_text_under(self, scale: Scale, x: Int, y: Int) -> Bool {
  reduced = Reduced.of(@rows(), scale)
  every row in 0..@height() {
    every column in 0..@width() {
      reduced.shared(row, y) == 0 or reduced.shared(column, x) == 0 or not @is_photo(column, row)
    }
  }
}

// Outside photographs, a pixel's gray comes from its own ink alone, so nothing is smoothed.
pub proof fn print_stays_legible(page: Page, scale: Scale, x: Int, y: Int) {
  spec area = Reduced.of(page.rows(), scale).area(x, y)
  spec full_area = scale.source * scale.source
  spec darkness = 255 - Int(page.gray_at(scale, x, y))

  require page.shows(scale, x, y), page.is_text_under(scale, x, y)

  claim page.gray_at(scale, x, y) == tone.gray(tone.lift(tone.level_of(area, full_area)))

  // It's never a whole gray fainter than its ink. Bare paper is white, and solid ink is black.
  claim (darkness + 1) * full_area > 255 * area
  claim if area == 0 { darkness == 0 }
  claim if area == full_area { darkness == 255 }

  reduced = Reduced.of(page.rows(), scale)
  prove every spacing in 1..max_spacing + 1 {
    shares.share_at(page.photos, reduced, spacing, x, y) == 0
  } by {
    text_has_no_share(page, scale, spacing, x, y)
  }

  drawing.text_is_lifted(page.photos, reduced, x, y)
  level = tone.level_of(area, full_area)
  mul_monotonic(255 * (level + 1), (darkness + 1) * tone.solid, full_area)
}

// Says whether no mark is over any of the page's pixels that are under one of the view's.
pub spec fn Page.is_unmarked_under(self, scale: Scale, x: Int, y: Int) -> Bool {
  reduced = Reduced.of(@rows(), scale)
  every row in 0..@height() {
    every column in 0..@width() {
      reduced.shared(row, y) == 0
        or reduced.shared(column, x) == 0
        or every mark in @marks() { not mark.has(column, row) }
    }
  }
}

// A pixel that has nothing marked beneath it is drawn as it would be with no marks at all.
pub proof fn marks_leave_the_rest_alone(
  page: Page,
  found: Page,
  scale: Scale,
  grays: Grays?,
  x: Int,
  y: Int,
) {
  require page.is_same_scan(found), found.marks().size == 0, page.is_unmarked_under(scale, x, y)

  claim page.shown_at(scale, grays, x, y) == found.shown_at(scale, grays, x, y)

  if page.shows(scale, x, y) {
    reduced = Reduced.of(page.rows(), scale)
    prove every row in first_under(reduced, y)..end_under(reduced, y) {
      every column in first_under(reduced, x)..end_under(reduced, x) {
        page.photos.spacing_of(column, row) == found.photos.spacing_of(column, row)
      }
    } by {
      unmarked_pixel_is_as_found(page, scale, x, y, column, row)
      unmarked_pixel_is_as_found(found, scale, x, y, column, row)
    }

    // The same pixels beneath it give it the same shares.
    prove every spacing in 1..max_spacing + 1 {
      shares.share_at(page.photos, reduced, spacing, x, y)
        == shares.share_at(found.photos, reduced, spacing, x, y)
    } by {
      shares.areas_agree(page.photos, found.photos, reduced, spacing, x, y, end_under(reduced, y))
    }

    drawing.grays_agree(page.photos, found.photos, reduced, x, y, max_spacing)
  }
}

// A pixel that's all over marks with one spacing is smoothed to suit that, whatever was found.
pub proof fn marked_photo_is_smoothed(page: Page, scale: Scale, x: Int, y: Int, spacing: Int) {
  spec reduced = Reduced.of(page.rows(), scale)
  spec radius = smoothing.radius_at(spacing, scale.source, scale.output)

  require 2 <= spacing <= 24, page.shows(scale, x, y)
  require end_under(reduced, x) <= page.width(), end_under(reduced, y) <= page.height()
  require every row in first_under(reduced, y)..end_under(reduced, y) {
    every column in first_under(reduced, x)..end_under(reduced, x) {
      marks.last_over(page.marks(), column, row) is some(mark)
        and mark.kind is :photo(some(own))
        and own == spacing
    }
  }

  claim page.gray_at(scale, x, y) == tone.gray(smoothing.smoothed_at(reduced, x, y, radius))

  prove every row in first_under(reduced, y)..end_under(reduced, y) {
    every column in first_under(reduced, x)..end_under(reduced, x) {
      page.photos.has(spacing, column, row)
    }
  } by {
    marks.zones_follow_marks(page.photos.marks, column, row)
  }

  shares.share_is_even(page.photos, reduced, spacing, x, y, true)
  drawing.photo_is_smoothed(page.photos, reduced, x, y, spacing)
}

// In fewer grays, each pixel has an allowed one that's less than a step from its full gray.
pub proof fn fewer_grays_stay_near(page: Page, scale: Scale, grays: Grays, x: Int, y: Int) {
  spec full = page.gray_at(scale, x, y)
  spec gray = page.shown_at(scale, grays, x, y)

  claim gray % grays.step == 0, (Int(gray) - full).abs() < grays.step
  claim if full % grays.step == 0 { gray == full }
}

// Print isn't mixed. It has the nearest allowed gray, unless that's white and it has some ink.
pub proof fn print_stays_legible_in_fewer_grays(
  page: Page,
  scale: Scale,
  grays: Grays,
  x: Int,
  y: Int,
) {
  spec area = Reduced.of(page.rows(), scale).area(x, y)
  spec full_area = scale.source * scale.source
  spec full = page.gray_at(scale, x, y)
  spec gray = page.shown_at(scale, grays, x, y)

  require page.shows(scale, x, y), page.is_text_under(scale, x, y)

  claim gray == grays.rounded(full)
  claim 2 * (Int(gray) - full).abs() < grays.step or (area > 0 and gray == 255 - grays.step < full)

  // As in full grays, it's never a whole gray fainter than its ink.
  claim (255 - Int(gray) + 1) * full_area > 255 * area

  reduced = Reduced.of(page.rows(), scale)
  prove every spacing in 1..max_spacing + 1 {
    shares.share_at(page.photos, reduced, spacing, x, y) == 0
  } by {
    text_has_no_share(page, scale, spacing, x, y)
  }

  print_stays_legible(page, scale, x, y)
  level = tone.level_of(area, full_area)
  lift_outweighs_rounding(grays, level)
  mul_monotonic(255 * (level + 1), (255 - Int(gray) + 1) * tone.solid, full_area)
}

// Says whether `is_photo` is true of all the pixels that are under one of the view's.
pub spec fn Page.is_photo_under(self, scale: Scale, x: Int, y: Int) -> Bool {
  reduced = Reduced.of(@rows(), scale)
  @shows(scale, x, y)
    and end_under(reduced, x) <= @width()
    and end_under(reduced, y) <= @height()
    and every row in first_under(reduced, y)..end_under(reduced, y) {
      every column in first_under(reduced, x)..end_under(reduced, x) { @is_photo(column, row) }
    }
}

// A pixel that's all over photographs is dithered, however many spacings share it.
pub proof fn photographs_are_dithered(page: Page, scale: Scale, grays: Grays, x: Int, y: Int) {
  require page.is_photo_under(scale, x, y)

  claim page.shown_at(scale, grays, x, y) == grays.dithered(page.gray_at(scale, x, y), x, y)

  // Each pixel beneath it has a spacing, so some spacing has a share of it.
  reduced = Reduced.of(page.rows(), scale)
  prove every row in first_under(reduced, y)..end_under(reduced, y) {
    every column in first_under(reduced, x)..end_under(reduced, x) {
      page.photos.spacing_of(column, row) is not none
    }
  } by {
    prove page.is_photo(column, row)
    marks.zones_follow_marks(page.photos.marks, column, row)
  }

  shares.photo_has_a_share(page.photos, reduced, x, y)
}
