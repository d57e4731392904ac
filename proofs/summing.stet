// What adding up the scan's pixels comes to, when they're even or are given as plots.

part of shares

// Returns the length that a range of the page's columns shares with one of the view, or of its
// rows.
spec fn shared(page: Reduced, from: Int, to: Int, pixel: Int) -> Int {
  max(
    min(to * page.output, (pixel + 1) * page.source) - max(from * page.output, pixel * page.source),
    0,
  )
}

// Returns the length of a pixel that comes before one of the page's columns, or rows.
spec fn length_before(page: Reduced, end: Int, pixel: Int) -> Int {
  max(min(end * page.output - pixel * page.source, page.source), 0)
}

pub proof fn pixel_is_covered(page: Reduced, pixel: Int, at: Int) {
  claim length_before(page, at, pixel)
    == length_before(page, at - 1, pixel) + page.shared(at - 1, pixel)
  claim (at <= first_under(page, pixel)) == (at * page.output <= pixel * page.source)
  claim (at >= end_under(page, pixel)) == (at * page.output >= (pixel + 1) * page.source)
}

proof fn lengths_fit(
  photos: PageMap,
  page: Reduced,
  a: Int,
  b: Int,
  x: Int,
  row: Int,
  column: Int,
) {
  require a != b or a == 0
  decreases max(column - first_under(page, x), 0)

  spec first = length_left_of(photos, page, a, x, row, column)
  spec second = length_left_of(photos, page, b, x, row, column)
  claim first >= 0, second >= 0, first + second <= length_before(page, column, x)

  if column > first_under(page, x) { lengths_fit(photos, page, a, b, x, row, column - 1) }
}

// The photographs of two spacings never cover more than a pixel between them.
pub proof fn areas_fit(photos: PageMap, page: Reduced, a: Int, b: Int, x: Int, y: Int, row: Int) {
  require a != b or a == 0
  decreases max(row - first_under(page, y), 0)

  spec first = area_above(photos, page, a, x, y, row)
  spec second = area_above(photos, page, b, x, y, row)
  claim first >= 0,
    second >= 0,
    first + second <= page.source * length_before(page, row, y) <= page.source * page.source

  if row > first_under(page, y) {
    areas_fit(photos, page, a, b, x, y, row - 1)
    lengths_fit(photos, page, a, b, x, row - 1, end_under(page, x))
    pixel_is_covered(page, y, row)
    both = row_length(photos, page, a, x, row - 1) + row_length(photos, page, b, x, row - 1)
    mul_monotonic(both, page.source, page.shared(row - 1, y))
  }
}

spec fn row_length(photos: PageMap, page: Reduced, spacing: Int, x: Int, row: Int) -> Int {
  length_left_of(photos, page, spacing, x, row, end_under(page, x))
}

proof fn row_is_even(
  photos: PageMap,
  page: Reduced,
  spacing: Int,
  x: Int,
  row: Int,
  end: Int,
  is_photo: Bool,
) {
  require every column in first_under(page, x)..end { photos.has(spacing, column, row) == is_photo }
  decreases max(end - first_under(page, x), 0)

  claim length_left_of(photos, page, spacing, x, row, end)
    == if is_photo { length_before(page, end, x) } else { 0 }

  if end > first_under(page, x) {
    row_is_even(photos, page, spacing, x, row, end - 1, is_photo)
  }
}

proof fn rows_are_even(
  photos: PageMap,
  page: Reduced,
  spacing: Int,
  x: Int,
  y: Int,
  end: Int,
  length: Int,
) {
  require every row in first_under(page, y)..end {
    row_length(photos, page, spacing, x, row) == length
  }

  decreases max(end - first_under(page, y), 0)

  claim area_above(photos, page, spacing, x, y, end) == length * length_before(page, end, y)

  pixel_is_covered(page, y, end)
  if end > first_under(page, y) { rows_are_even(photos, page, spacing, x, y, end - 1, length) }
}

// A pixel that's over nothing but one spacing has a whole share of it, and one that's over none of
// it has no share.
pub proof fn share_is_even(
  photos: PageMap,
  page: Reduced,
  spacing: Int,
  x: Int,
  y: Int,
  is_photo: Bool,
) {
  require every row in first_under(page, y)..end_under(page, y) {
    every column in first_under(page, x)..end_under(page, x) {
      photos.has(spacing, column, row) == is_photo
    }
  }

  claim share_at(photos, page, spacing, x, y) == if is_photo { tone.solid } else { 0 }

  length = if is_photo { page.source } else { 0 }
  prove every row in first_under(page, y)..end_under(page, y) {
    row_length(photos, page, spacing, x, row) == length
  } by {
    row_is_even(photos, page, spacing, x, row, end_under(page, x), is_photo)
  }

  rows_are_even(photos, page, spacing, x, y, end_under(page, y), length)
}

proof fn lengths_agree(
  a: PageMap,
  b: PageMap,
  page: Reduced,
  spacing: Int,
  x: Int,
  a_row: Int,
  b_row: Int,
  end: Int,
) {
  require every column in first_under(page, x)..end {
    a.spacing_of(column, a_row) == b.spacing_of(column, b_row)
  }

  decreases max(end - first_under(page, x), 0)

  claim length_left_of(a, page, spacing, x, a_row, end)
    == length_left_of(b, page, spacing, x, b_row, end)

  if end > first_under(page, x) { lengths_agree(a, b, page, spacing, x, a_row, b_row, end - 1) }
}

// A pixel's area only depends on the scan's pixels that are under it.
pub proof fn areas_agree(
  a: PageMap,
  b: PageMap,
  page: Reduced,
  spacing: Int,
  x: Int,
  y: Int,
  end: Int,
) {
  require every row in first_under(page, y)..end {
    every column in first_under(page, x)..end_under(page, x) {
      a.spacing_of(column, row) == b.spacing_of(column, row)
    }
  }

  decreases max(end - first_under(page, y), 0)

  claim area_above(a, page, spacing, x, y, end) == area_above(b, page, spacing, x, y, end)

  if end > first_under(page, y) { areas_agree(a, b, page, spacing, x, y, end - 1) }
}

// Returns the area that a plot has of a pixel, above a row of the page.
spec fn plot_area(plot: Plot, page: Reduced, spacing: Int, x: Int, y: Int, row: Int) -> Int {
  opaque

  Rect { left, top, right, bottom } = plot.rect
  if plot.spacing != spacing { return 0 }
  shared(page, top, min(bottom, row), y) * shared(page, left, min(right, end_under(page, x)), x)
}

spec fn plot_length(plot: Plot, page: Reduced, spacing: Int, x: Int, row: Int, column: Int) -> Int {
  opaque

  Rect { left, top, right, bottom } = plot.rect
  if plot.spacing == spacing and top <= row < bottom {
    shared(page, left, min(right, column), x)
  } else {
    0
  }
}

spec fn area_in(plots: [Plot], page: Reduced, spacing: Int, x: Int, y: Int, row: Int) -> Int {
  plots.sum(plot => plot_area(plot, page, spacing, x, y, row))
}

spec fn length_in(
  plots: [Plot],
  page: Reduced,
  spacing: Int,
  x: Int,
  row: Int,
  column: Int,
) -> Int {
  plots.sum(plot => plot_length(plot, page, spacing, x, row, column))
}

proof fn range_grows(page: Reduced, from: Int, to: Int, end: Int, pixel: Int) {
  claim shared(page, from, min(to, end), pixel)
    == shared(page, from, min(to, end - 1), pixel)
      + if from < end <= to { page.shared(end - 1, pixel) } else { 0 }
  claim if end <= first_under(page, pixel) { shared(page, from, min(to, end), pixel) == 0 }
  claim if end >= end_under(page, pixel) {
    shared(page, from, min(to, end), pixel) == shared(page, from, to, pixel)
  }
}

proof fn plots_gain_column(
  plots: [Plot],
  page: Reduced,
  spacing: Int,
  x: Int,
  row: Int,
  column: Int,
) {
  decreases plots.size

  claim length_in(plots, page, spacing, x, row, column)
    == if column <= first_under(page, x) {
      0
    } else {
      length_in(plots, page, spacing, x, row, column - 1)
        + page.shared(column - 1, x) * page_map.count_at(plots, spacing, column - 1, row)
    }

  if plots.size > 0 {
    (rest, last) = (plots[..plots.size - 1], plots[plots.size - 1])
    plots_gain_column(rest, page, spacing, x, row, column)
  }
}

proof fn plots_gain_row(plots: [Plot], page: Reduced, spacing: Int, x: Int, y: Int, row: Int) {
  decreases plots.size

  claim area_in(plots, page, spacing, x, y, row)
    == if row <= first_under(page, y) {
      0
    } else {
      area_in(plots, page, spacing, x, y, row - 1)
        + page.shared(row - 1, y) * length_in(plots, page, spacing, x, row - 1, end_under(page, x))
    }

  if plots.size > 0 {
    (rest, last) = (plots[..plots.size - 1], plots[plots.size - 1])
    plots_gain_row(rest, page, spacing, x, y, row)
    range_grows(page, last.rect.top, last.rect.bottom, row, y)
    prove plot_area(last, page, spacing, x, y, row)
      == plot_area(last, page, spacing, x, y, row - 1)
        + page.shared(row - 1, y) * plot_length(last, page, spacing, x, row - 1, end_under(page, x))
  }
}

proof fn plots_have_length(
  photos: PageMap,
  plots: [Plot],
  area: Rect,
  page: Reduced,
  spacing: Int,
  x: Int,
  row: Int,
  column: Int,
) {
  require photos.has_plots(plots, area), area.top <= row < area.bottom
  require area.left <= first_under(page, x), column <= area.right
  decreases max(column - first_under(page, x), 0)

  claim length_in(plots, page, spacing, x, row, column)
    == length_left_of(photos, page, spacing, x, row, column)

  plots_gain_column(plots, page, spacing, x, row, column)
  if column > first_under(page, x) {
    plots_have_length(photos, plots, area, page, spacing, x, row, column - 1)
  }
}

proof fn plots_have_area(
  photos: PageMap,
  plots: [Plot],
  area: Rect,
  page: Reduced,
  spacing: Int,
  x: Int,
  y: Int,
  row: Int,
) {
  require photos.has_plots(plots, area), area.top <= first_under(page, y), row <= area.bottom
  require area.left <= first_under(page, x), end_under(page, x) <= area.right
  decreases max(row - first_under(page, y), 0)

  claim area_in(plots, page, spacing, x, y, row) == area_above(photos, page, spacing, x, y, row)

  plots_gain_row(plots, page, spacing, x, y, row)
  if row > first_under(page, y) {
    plots_have_area(photos, plots, area, page, spacing, x, y, row - 1)
    plots_have_length(photos, plots, area, page, spacing, x, row - 1, end_under(page, x))
  }
}

// These add up a row's lengths, and a pixel's areas, for all the spacings up to one.
spec fn total_length(
  photos: PageMap,
  page: Reduced,
  spacing: Int,
  x: Int,
  row: Int,
  end: Int,
) -> Int {
  if spacing <= 0 { return 0 }
  total_length(photos, page, spacing - 1, x, row, end)
    + length_left_of(photos, page, spacing, x, row, end)
}

spec fn total_area(photos: PageMap, page: Reduced, spacing: Int, x: Int, y: Int, end: Int) -> Int {
  if spacing <= 0 { return 0 }
  total_area(photos, page, spacing - 1, x, y, end) + area_above(photos, page, spacing, x, y, end)
}

proof fn total_length_grows(
  photos: PageMap,
  page: Reduced,
  spacing: Int,
  x: Int,
  row: Int,
  end: Int,
) {
  decreases max(spacing, 0)

  claim total_length(photos, page, spacing, x, row, end)
    == if end <= first_under(page, x) {
      0
    } else {
      total_length(photos, page, spacing, x, row, end - 1)
        + if photos.spacing_of(end - 1, row) is some(own) and own <= spacing {
          page.shared(end - 1, x)
        } else {
          0
        }
    }

  if spacing > 0 { total_length_grows(photos, page, spacing - 1, x, row, end) }
}

proof fn total_area_grows(photos: PageMap, page: Reduced, spacing: Int, x: Int, y: Int, end: Int) {
  decreases max(spacing, 0)

  claim total_area(photos, page, spacing, x, y, end)
    == if end <= first_under(page, y) {
      0
    } else {
      total_area(photos, page, spacing, x, y, end - 1)
        + page.shared(end - 1, y) * total_length(
          photos,
          page,
          spacing,
          x,
          end - 1,
          end_under(page, x),
        )
    }

  if spacing > 0 { total_area_grows(photos, page, spacing - 1, x, y, end) }
}

proof fn row_is_all_photo(photos: PageMap, page: Reduced, x: Int, row: Int, end: Int) {
  require every column in first_under(page, x)..end { photos.spacing_of(column, row) is not none }
  decreases max(end - first_under(page, x), 0)

  claim total_length(photos, page, max_spacing, x, row, end) == length_before(page, end, x)

  total_length_grows(photos, page, max_spacing, x, row, end)
  if end > first_under(page, x) { row_is_all_photo(photos, page, x, row, end - 1) }
}

proof fn rows_are_all_photo(photos: PageMap, page: Reduced, x: Int, y: Int, end: Int) {
  require every row in first_under(page, y)..end {
    every column in first_under(page, x)..end_under(page, x) {
      photos.spacing_of(column, row) is not none
    }
  }

  decreases max(end - first_under(page, y), 0)

  claim total_area(photos, page, max_spacing, x, y, end)
    == page.source * length_before(page, end, y)

  pixel_is_covered(page, y, end)
  total_area_grows(photos, page, max_spacing, x, y, end)
  if end > first_under(page, y) {
    rows_are_all_photo(photos, page, x, y, end - 1)
    row_is_all_photo(photos, page, x, end - 1, end_under(page, x))
  }
}

proof fn no_share_is_little_area(photos: PageMap, page: Reduced, spacing: Int, x: Int, y: Int) {
  require spacing >= 0
  decreases spacing

  claim (any each in 1..spacing + 1 { share_at(photos, page, each, x, y) > 0 })
    or total_area(photos, page, spacing, x, y, end_under(page, y)) * tone.solid
      <= spacing * page.source * page.source

  if spacing > 0 {
    no_share_is_little_area(photos, page, spacing - 1, x, y)
    prove share_at(photos, page, spacing, x, y) > 0
      or photo_area(photos, page, spacing, x, y) * tone.solid <= page.source * page.source
  }
}

// There are too few spacings for all the shares of a pixel that they cover to round to nothing.
pub proof fn photo_has_a_share(photos: PageMap, page: Reduced, x: Int, y: Int) {
  require every row in first_under(page, y)..end_under(page, y) {
    every column in first_under(page, x)..end_under(page, x) {
      photos.spacing_of(column, row) is not none
    }
  }

  claim any spacing in 1..max_spacing + 1 { share_at(photos, page, spacing, x, y) > 0 }

  rows_are_all_photo(photos, page, x, y, end_under(page, y))
  no_share_is_little_area(photos, page, max_spacing, x, y)
}
