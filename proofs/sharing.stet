// Why going through the ends of the plots gives each pixel's exact shares.

part of shares

// Says whether an area is the scan's pixels that are beneath a range of the view's rows.
pub spec fn Columns.is_over(self, area: Rect, top: Int, bottom: Int) -> Bool {
  area.left == first_under(@page, @x)
    and area.right == end_under(@page, @x + @width - 1)
    and area.top == first_under(@page, top)
    and area.bottom == end_under(@page, bottom - 1)
}

proof fn pixels_are_in_order(page: Reduced, first: Int, pixel: Int, last: Int) {
  require first <= pixel <= last

  claim first_under(page, first)
    <= first_under(page, pixel)
    < end_under(page, pixel)
    <= end_under(page, last)
}

pub proof fn fine_rows_have_none(view: Columns, largest: Int, area: Rect, top: Int, bottom: Int) {
  require view.is_over(area, top, bottom), view.photos.is_as_fine_as(largest, area)

  claim every y in top..bottom { view.has_none_above(largest, y) }

  prove every y in top..bottom {
    every spacing in largest + 1..max_spacing + 1 {
      every x in 0..view.width { view.share(spacing, x, y) == 0 }
    }
  } by {
    pixels_are_in_order(view.page, top, y, bottom - 1)
    pixels_are_in_order(view.page, view.x, view.x + x, view.x + view.width - 1)
    share_is_even(view.photos, view.page, spacing, view.x + x, y, false)
  }
}

proof fn rows_are_alike(view: Columns, both: Rect, y: Int) {
  require view.is_over(both, y - 1, y + 1)
  require every x in both.left..both.right {
    every row in both.top..both.bottom {
      view.photos.spacing_of(x, row) == view.photos.spacing_of(x, both.top)
    }
  }

  claim every spacing in 1..max_spacing + 1 {
    every x in 0..view.width { view.share(spacing, x, y) == view.share(spacing, x, y - 1) }
  }

  (photos, page) = (view.photos, view.page)
  pixels_are_in_order(page, y - 1, y, y)
  pixel_is_covered(page, y - 1, end_under(page, y - 1))
  pixel_is_covered(page, y, end_under(page, y))
  prove every spacing in 1..max_spacing + 1 {
    every x in 0..view.width { view.share(spacing, x, y) == view.share(spacing, x, y - 1) }
  } by {
    pixels_are_in_order(page, view.x, view.x + x, view.x + view.width - 1)
    length = row_length(photos, page, spacing, view.x + x, both.top)
    prove every row in both.top..both.bottom {
      row_length(photos, page, spacing, view.x + x, row) == length
    } by {
      lengths_agree(
        photos,
        photos,
        page,
        spacing,
        view.x + x,
        row,
        both.top,
        end_under(page, view.x + x),
      )
    }

    rows_are_even(photos, page, spacing, view.x + x, y - 1, end_under(page, y - 1), length)
    rows_are_even(photos, page, spacing, view.x + x, y, end_under(page, y), length)
  }
}

spec fn Columns.area(self, spacing: Int, x: Int, y: Int) -> Int {
  if 0 <= x < @width { photo_area(@photos, @page, spacing, @x + x, y) } else { 0 }
}

// Returns the area that some ends give a pixel, if each counts from its position on.
spec fn area_of(ends: [End], side: Int, spacing: Int, x: Int) -> Int {
  ends.sum(end => end.area(side, spacing, x))
}

spec fn End.area(self, side: Int, spacing: Int, x: Int) -> Int {
  opaque

  if @spacing == spacing { @height * max(min((x + 1) * side - @position, side), 0) } else { 0 }
}

spec fn height_of(ends: [End], spacing: Int) -> Int {
  ends.sum(end => if end.spacing == spacing { end.height } else { 0 })
}

spec fn Columns.are_paired(self, ends: [End]) -> Bool {
  (every end in ends { 0 <= end.position <= @width * @page.source })
    and every spacing in 1..max_spacing + 1 { height_of(ends, spacing) == 0 }
}

// Says whether these are the ends of some plots.
spec fn Columns.has_ends_of(self, ends: [End], y: Int, plots: [Plot]) -> Bool {
  opaque

  @are_paired(ends) and every spacing in 1..max_spacing + 1 {
    every x in 0..@width {
      area_of(ends, @page.source, spacing, x)
        == area_in(plots, @page, spacing, @x + x, y, end_under(@page, y))
    }
  }
}

spec fn Columns.has_ends(self, ends: [End], y: Int) -> Bool {
  opaque

  @are_paired(ends)
    and (every j, end in ends {
      every i in 0..j {
        ends[i].spacing < end.spacing
          or (ends[i].spacing == end.spacing and ends[i].position <= end.position)
      }
    })
    and every spacing in 1..max_spacing + 1 {
      every x in 0..@width {
        area_of(ends, @page.source, spacing, x) == @area(spacing, x, y)
      }
    }
}

proof fn plot_has_ends(
  view: Columns,
  area: Rect,
  ends: [End],
  y: Int,
  plots: [Plot],
  plot: Plot,
  opening: End,
  closing: End,
) {
  spec page = view.page
  spec rect = plot.rect
  spec start = view.x * page.source
  spec height = min(rect.bottom * page.output, (y + 1) * page.source)
    - max(rect.top * page.output, y * page.source)

  require view.has_ends_of(ends, y, plots),
    view.is_over(area, y, y + 1),
    area.holds(rect),
    not rect.is_empty()
  require opening.spacing == plot.spacing,
    closing.spacing == plot.spacing,
    opening.height == height,
    closing.height == -height
  require opening.position == max(rect.left * page.output - start, 0)
  require closing.position == min(rect.right * page.output - start, view.width * page.source)

  claim view.has_ends_of(ends + [opening] + [closing], y, plots + [plot])

  unfold view.has_ends_of(ends, y, plots)
  pixel_is_covered(page, y, rect.top)
  pixel_is_covered(page, y, rect.bottom)
  pixel_is_covered(page, view.x, rect.right)
  pixel_is_covered(page, view.x + view.width - 1, rect.left)
  prove height == shared(page, rect.top, rect.bottom, y)
  prove rect.right * page.output > start
    and rect.left * page.output < start + view.width * page.source
  prove every spacing in 1..max_spacing + 1 {
    every x in 0..view.width {
      area_of(ends + [opening] + [closing], page.source, spacing, x)
        == area_in(plots + [plot], page, spacing, view.x + x, y, end_under(page, y))
    }
  } by {
    range_grows(page, rect.left, rect.right, end_under(page, view.x + x), view.x + x)
    length = if plot.spacing == spacing {
      shared(page, rect.left, rect.right, view.x + x)
    } else {
      0
    }

    after_opening = max(min((x + 1) * page.source - opening.position, page.source), 0)
    after_closing = max(min((x + 1) * page.source - closing.position, page.source), 0)
    prove after_opening - after_closing == shared(page, rect.left, rect.right, view.x + x)
    prove opening.area(page.source, spacing, x) + closing.area(page.source, spacing, x)
      == height * length
    prove plot_area(plot, page, spacing, view.x + x, y, end_under(page, y)) == height * length
  }
}

proof fn ends_are_sorted(
  view: Columns,
  area: Rect,
  plots: [Plot],
  unsorted: [End],
  ends: [End],
  y: Int,
) {
  require view.is_over(area, y, y + 1), view.photos.has_plots(plots, area)
  require view.has_ends_of(unsorted, y, plots), is_permutation(ends, unsorted)
  require every j, each in ends {
    every i in 0..j {
      (Int(ends[i].spacing) << 49) + ends[i].position <= (Int(each.spacing) << 49) + each.position
    }
  }

  claim view.has_ends(ends, y)

  unfold view.has_ends_of(unsorted, y, plots)
  prove every spacing in 1..max_spacing + 1 {
    every x in 0..view.width {
      area_of(ends, view.page.source, spacing, x) == view.area(spacing, x, y)
    }
  } by {
    plots_have_area(view.photos, plots, area, view.page, spacing, view.x + x, y, area.bottom)
  }
}

// Puts the spacings and pixels in the order that they're measured in.
spec fn place(spacing: Int, x: Int) -> Int { spacing * (1 << 25) + x }

// Returns the place after the pixel that the first few ends have come to.
spec fn place_after(ends: [End], count: Int, pixel: Int) -> Int {
  if 0 < count <= ends.size { place(ends[count - 1].spacing, pixel + 1) } else { 0 }
}

// Says whether some portions have all the shares that come before a place.
spec fn Columns.are_settled(self, portions: [Portion], y: Int, end: Int) -> Bool {
  opaque

  @are_true(portions, y) and every spacing in 1..max_spacing + 1 {
    every x in 0..@width {
      share_in(portions, spacing, x)
        == if place(spacing, x) < end { @share(spacing, x, y) } else { 0 }
    }
  }
}

spec fn Columns.has_no_area(self, y: Int, from: Int, to: Int) -> Bool {
  from <= to and every spacing in 1..max_spacing + 1 {
    every x in 0..@width {
      not from <= place(spacing, x) < to or @area(spacing, x, y) == 0
    }
  }
}

proof fn share_is_level(view: Columns, spacing: Int, x: Int, y: Int) {
  claim view.share(spacing, x, y)
    == level_of(view.area(spacing, x, y), view.page.source * view.page.source)
}

proof fn gap_is_settled(view: Columns, portions: [Portion], y: Int, from: Int, to: Int) {
  require view.are_settled(portions, y, from), view.has_no_area(y, from, to)

  claim view.are_settled(portions, y, to)
}

proof fn portion_is_settled(
  view: Columns,
  portions: [Portion],
  y: Int,
  portion: Portion,
  area: Int,
) {
  spec full_area = view.page.source * view.page.source

  require view.are_settled(portions, y, place(portion.spacing, portion.from)),
    0 <= portion.from < portion.to <= view.width + 1
  require every x in portion.from..portion.to { view.area(portion.spacing, x, y) == area }
  require 0 <= area <= full_area, portion.share == level_of(area, full_area)

  claim view.are_settled(
    if portion.share > 0 { portions + [portion] } else { portions },
    y,
    place(portion.spacing, portion.to),
  )

  prove every x in portion.from..portion.to {
    view.share(portion.spacing, x, y) == portion.share
  } by {
    share_is_level(view, portion.spacing, x, y)
  }

  prove view.share(portion.spacing, portion.to - 1, y) == portion.share
}

// Says whether the running height and area are those of the first few ends.
spec fn Columns.has_come_to(
  self,
  ends: [End],
  count: Int,
  pixel: Int,
  height: Int,
  area: Int,
) -> Bool {
  if not 0 < count <= ends.size { return pixel == 0 and height == 0 }
  (last, side) = (ends[count - 1], @page.source)
  0 <= pixel <= @width
    and pixel * side <= last.position < (pixel + 1) * side
    and height == height_of(ends[..count], last.spacing)
    and area == area_of(ends[..count], side, last.spacing, pixel)
}

// Ends that are left of a pixel cover its whole width, and those that are right of it none.
proof fn ends_beside_pixel(ends: [End], side: Term, spacing: Int, x: Int) {
  decreases ends.size

  claim if every end in ends { end.spacing != spacing or end.position <= x * side } {
    area_of(ends, side, spacing, x) == side * height_of(ends, spacing)
  }

  claim if every end in ends { end.spacing != spacing or end.position >= (x + 1) * side } {
    area_of(ends, side, spacing, x) == 0
  }

  if ends.size > 0 {
    (rest, last) = (ends[..ends.size - 1], ends[ends.size - 1])
    ends_beside_pixel(rest, side, spacing, x)
  }
}

// A pixel's area only depends on the ends that come before its right edge.
proof fn area_is_so_far(view: Columns, ends: [End], y: Int, count: Int, spacing: Spacing, x: Int) {
  spec side = view.page.source

  require view.has_ends(ends, y), 0 <= count <= ends.size, 0 <= x <= view.width
  require count == ends.size
    or ends[count].spacing > spacing
    or (ends[count].spacing == spacing and ends[count].position >= (x + 1) * side)

  claim view.area(spacing, x, y) == area_of(ends[..count], side, spacing, x)

  ends_beside_pixel(ends[count..], side, spacing, x)
  ends_beside_pixel(ends, side, spacing, x)
}

// The plots of a spacing have all ended, or none has started, wherever the ends pass to another
// spacing.
proof fn heights_cancel(view: Columns, ends: [End], y: Int, count: Int, spacing: Spacing) {
  require view.has_ends(ends, y), 0 <= count <= ends.size
  require count == 0
    or ends[count - 1].spacing < spacing
    or count == ends.size
    or ends[count].spacing > spacing

  claim height_of(ends[..count], spacing) == 0
}

proof fn area_is_even(view: Columns, ends: [End], y: Int, count: Int, spacing: Spacing, x: Int) {
  spec side = view.page.source

  require view.has_ends(ends, y), 0 <= count <= ends.size
  require count == 0
    or ends[count - 1].spacing < spacing
    or (ends[count - 1].spacing == spacing and ends[count - 1].position <= x * side)

  claim area_of(ends[..count], side, spacing, x) == side * height_of(ends[..count], spacing)

  ends_beside_pixel(ends[..count], side, spacing, x)
}

// Gives the areas from the pixel that the first few ends have come to, up to the next end's.
proof fn pixel_is_over(
  view: Columns,
  ends: [End],
  y: Int,
  i: Int,
  pixel: Int,
  height: Int,
  area: Int,
  next: Int,
) {
  spec side = view.page.source
  spec spacing = if i < ends.size { Int(ends[i].spacing) } else { max_spacing + 1 }

  require 0 <= i <= ends.size,
    view.has_ends(ends, y),
    view.has_come_to(ends, i, pixel, height, area)
  require if i < ends.size { next == ends[i].position / side } else { next == 0 }
  require i == 0 or spacing != ends[i - 1].spacing or ends[i].position >= (pixel + 1) * side

  claim 0 <= next <= view.width, i == 0 or view.area(ends[i - 1].spacing, pixel, y) == area
  claim view.has_no_area(y, place_after(ends, i, pixel), place(spacing, min(pixel + 1, next)))
  claim every x in pixel + 1..next { view.area(spacing, x, y) == height * side }

  last = if i > 0 { Int(ends[i - 1].spacing) } else { 0 }

  if i > 0 { area_is_so_far(view, ends, y, i, u8(last), pixel) }
  if i > 0 and last < spacing { heights_cancel(view, ends, y, i, u8(last)) }
  prove every each in 1..max_spacing + 1 {
    every x in 0..view.width {
      not place_after(ends, i, pixel) <= place(each, x) < place(spacing, next)
        or view.area(each, x, y) == height * side
    }
  } by {
    area_is_so_far(view, ends, y, i, u8(each), x)
    area_is_even(view, ends, y, i, u8(each), x)
  }
}

proof fn end_is_added(
  view: Columns,
  ends: [End],
  y: Int,
  i: Int,
  had_pixel: Int,
  height: Int,
  had_area: Int,
  pixel: Int,
  area: Int,
) {
  spec side = view.page.source

  require 0 <= i < ends.size,
    view.has_ends(ends, y),
    view.has_come_to(ends, i, had_pixel, height, had_area)
  require if i == 0
      or ends[i].spacing != ends[i - 1].spacing
      or ends[i].position >= (had_pixel + 1) * side {
    pixel == ends[i].position / side and area == height * side
  } else {
    pixel == had_pixel and area == had_area
  }

  claim view.has_come_to(
    ends,
    i + 1,
    pixel,
    height + ends[i].height,
    area + ends[i].height * ((pixel + 1) * side - ends[i].position),
  )

  end = ends[i]

  if i == 0 or end.spacing != ends[i - 1].spacing {
    if i > 0 { heights_cancel(view, ends, y, i, ends[i - 1].spacing) }
    heights_cancel(view, ends, y, i, end.spacing)
    area_is_even(view, ends, y, i, end.spacing, pixel)
  } else if end.position >= (had_pixel + 1) * side {
    area_is_even(view, ends, y, i, end.spacing, pixel)
  }
}
