// Why going through the ends of the spans gives each pixel's exact shares.

part of shares

proof fn lengths_fit(spans: [Span], page: Reduced, a: Int, b: Int, x: Int) {
  require photo_map.are_in_order(spans), a != b or a == 0
  decreases spans.size

  spec end = if spans.size == 0 { 0 } else { spans[spans.size - 1].right * tile_side * page.output }
  claim length_of(spans, page, a, x) >= 0, length_of(spans, page, b, x) >= 0
  claim length_of(spans, page, a, x) + length_of(spans, page, b, x)
    <= max(min(end - x * page.source, page.source), 0)

  if spans.size > 0 {
    (rest, last) = (spans[..spans.size - 1], spans[spans.size - 1])
    lengths_fit(rest, page, a, b, x)
  }
}

// The photographs of two pitches never cover more than a pixel between them.
pub proof fn areas_fit(photos: PhotoMap, page: Reduced, a: Int, b: Int, x: Int, y: Int, row: Int) {
  require a != b or a == 0
  decreases max(row - first_row(page, y), 0)

  spec height = max(min(row * tile_side * page.output - y * page.source, page.source), 0)
  spec first = area_above(photos, page, a, x, y, row)
  spec second = area_above(photos, page, b, x, y, row)
  claim first >= 0, second >= 0, first + second <= page.source * height <= page.source * page.source

  if row > first_row(page, y) {
    areas_fit(photos, page, a, b, x, y, row - 1)
    (spans, more) = (photos.row(row - 1), shared(page, row - 1, row, y))
    lengths_fit(spans, page, a, b, x)
    prove height
      == max(min((row - 1) * tile_side * page.output - y * page.source, page.source), 0) + more
    mul_monotonic(length_of(spans, page, a, x) + length_of(spans, page, b, x), page.source, more)
  }
}

// Rows of tiles with no length under a pixel add nothing to its area.
pub proof fn rows_add_nothing(
  photos: PhotoMap,
  page: Reduced,
  pitch: Int,
  x: Int,
  y: Int,
  from: Int,
  to: Int,
) {
  require from <= to,
    every row in from..min(to, end_row(page, y)) { length_of(photos.row(row), page, pitch, x) == 0 }
  decreases to - from

  claim area_above(photos, page, pitch, x, y, to) == area_above(photos, page, pitch, x, y, from)

  if from < to {
    rows_add_nothing(photos, page, pitch, x, y, from, to - 1)
    if to > end_row(page, y) {
      prove (to - 1) * (tile_side * page.output) >= (y + 1) * page.source
    }
  }
}

pub proof fn no_length_is_no_share(photos: PhotoMap, page: Reduced, pitch: Int, x: Int, y: Int) {
  require every row in first_row(page, y)..end_row(page, y) {
    length_of(photos.row(row), page, pitch, x) == 0
  }

  claim share_at(photos, page, pitch, x, y) == 0

  rows_add_nothing(photos, page, pitch, x, y, first_row(page, y), end_row(page, y))
}

// The tiles that are in view go from `left` up to `right`.
pub spec fn Columns.left(self) -> Int { (@x * @page.source).floor_div(tile_side * @page.output) }

pub spec fn Columns.right(self) -> Int {
  (@x * @page.source + @width * @page.source).ceil_div(tile_side * @page.output)
}

spec fn Columns.sees(self, span: Span) -> Bool { @left() < span.right and span.left < @right() }

proof fn unseen_span_has_no_length(view: Columns, span: Span, x: Int) {
  require not view.sees(span), 0 <= x < view.width

  claim shared(view.page, span.left, span.right, view.x + x) == 0

  (side, start) = (tile_side * view.page.output, view.x * view.page.source)
  prove span.right * side <= start or span.left * side >= start + view.width * view.page.source
}

spec fn Columns.is_as_fine_as(self, pitch: Int, row: Int) -> Bool {
  every span in @photos.row(row) { not @sees(span) or span.pitch <= pitch }
}

proof fn fine_rows_have_none(view: Columns, largest: Int, top: Int, bottom: Int, y: Int) {
  require every row in first_row(view.page, top)..end_row(view.page, bottom - 1) {
    view.is_as_fine_as(largest, row)
  }

  require top <= y < bottom

  claim view.has_none_above(largest, y)

  prove first_row(view.page, top) <= first_row(view.page, y)
    and end_row(view.page, y) <= end_row(view.page, bottom - 1)
  prove every pitch in largest + 1..max_shift + 1 {
    every x in 0..view.width { view.share(pitch, x, y) == 0 }
  } by {
    prove every row in first_row(view.page, y)..end_row(view.page, y) {
      length_of(view.photos.row(row), view.page, pitch, view.x + x) == 0
    } by {
      spans_have_no_length(view, view.photos.row(row), pitch, x)
    }

    no_length_is_no_share(view.photos, view.page, pitch, view.x + x, y)
  }
}

proof fn spans_have_no_length(view: Columns, spans: [Span], pitch: Int, x: Int) {
  require 0 <= x < view.width, every span in spans { span.pitch != pitch or not view.sees(span) }

  claim length_of(spans, view.page, pitch, view.x + x) == 0

  prove every span in spans {
    span.pitch != pitch or shared(view.page, span.left, span.right, view.x + x) == 0
  } by {
    unseen_span_has_no_length(view, span, x)
  }
}

proof fn rows_are_alike(view: Columns, y: Int) {
  spec page = view.page

  require first_row(page, y - 1) == ((y + 1) * page.source - 1).floor_div(tile_side * page.output)

  claim every pitch in 1..max_shift + 1 {
    every x in 0..view.width { view.share(pitch, x, y) == view.share(pitch, x, y - 1) }
  }

  (row, side) = (first_row(page, y - 1), tile_side * page.output)
  prove every pitch in 1..max_shift + 1 {
    every x in 0..view.width { view.share(pitch, x, y) == view.share(pitch, x, y - 1) }
  } by {
    pixel_is_on_one_row(view.photos, page, pitch, view.x + x, y, row)
    pixel_is_on_one_row(view.photos, page, pitch, view.x + x, y - 1, row)
  }
}

proof fn pixel_is_on_one_row(
  photos: PhotoMap,
  page: Reduced,
  pitch: Int,
  x: Int,
  y: Int,
  row: Int,
) {
  spec side = tile_side * page.output

  require row * side <= y * page.source, (y + 1) * page.source <= (row + 1) * side

  claim photo_area(photos, page, pitch, x, y)
    == page.source * length_of(photos.row(row), page, pitch, x)

  prove first_row(page, y) == row
  prove end_row(page, y) == row + 1
  prove shared(page, row, row + 1, y) == page.source
}

spec fn Columns.area(self, pitch: Int, x: Int, y: Int) -> Int {
  if 0 <= x < @width { photo_area(@photos, @page, pitch, @x + x, y) } else { 0 }
}

// Returns the area that some ends give a pixel, if each counts from its position on.
spec fn area_of(ends: [End], side: Int, pitch: Int, x: Int) -> Int {
  ends.sum(end => end.area(side, pitch, x))
}

spec fn End.area(self, side: Int, pitch: Int, x: Int) -> Int {
  opaque

  if @pitch == pitch { @height * max(min((x + 1) * side - @position, side), 0) } else { 0 }
}

spec fn height_of(ends: [End], pitch: Int) -> Int {
  ends.sum(end => if end.pitch == pitch { end.height } else { 0 })
}

spec fn Columns.are_paired(self, ends: [End]) -> Bool {
  (every end in ends { 0 <= end.position <= @width * @page.source })
    and every pitch in 1..max_shift + 1 { height_of(ends, pitch) == 0 }
}

// Says whether these are the ends of the spans above a row of tiles, and of some in that row.
spec fn Columns.has_ends_above(self, ends: [End], y: Int, row: Int, spans: [Span]) -> Bool {
  opaque

  @are_paired(ends) and every pitch in 1..max_shift + 1 {
    every x in 0..@width {
      area_of(ends, @page.source, pitch, x)
        == area_above(@photos, @page, pitch, @x + x, y, row)
          + shared(@page, row, row + 1, y) * length_of(spans, @page, pitch, @x + x)
    }
  }
}

spec fn Columns.has_ends(self, ends: [End], y: Int) -> Bool {
  opaque

  @are_paired(ends)
    and (every j, end in ends {
      every i in 0..j {
        ends[i].pitch < end.pitch
          or (ends[i].pitch == end.pitch and ends[i].position <= end.position)
      }
    })
    and every pitch in 1..max_shift + 1 {
      every x in 0..@width { area_of(ends, @page.source, pitch, x) == @area(pitch, x, y) }
    }
}

proof fn no_ends_yet(view: Columns, y: Int, first: Int) {
  require first_row(view.page, y) <= first
  require every row in first_row(view.page, y)..min(first, end_row(view.page, y)) {
    view.photos.row(row).size == 0
  }

  claim view.has_ends_above([], y, first, [])

  prove every pitch in 1..max_shift + 1 {
    every x in 0..view.width {
      area_above(view.photos, view.page, pitch, view.x + x, y, first) == 0
    }
  } by {
    rows_add_nothing(view.photos, view.page, pitch, view.x + x, y, first_row(view.page, y), first)
  }
}

proof fn row_is_under(page: Reduced, y: Int, row: Int) {
  spec side = tile_side * page.output

  require first_row(page, y) <= row < end_row(page, y)

  claim shared(page, row, row + 1, y)
    == min((row + 1) * side, (y + 1) * page.source) - max(row * side, y * page.source)

  prove (row + 1) * side > y * page.source and row * side < (y + 1) * page.source
}

proof fn span_has_ends(
  view: Columns,
  ends: [End],
  y: Int,
  row: Int,
  spans: [Span],
  span: Span,
  opening: End,
  closing: End,
) {
  spec page = view.page
  spec start = view.x * page.source
  spec height = shared(page, row, row + 1, y)

  require view.has_ends_above(ends, y, row, spans), view.sees(span), span.left < span.right
  require opening.pitch == span.pitch,
    closing.pitch == span.pitch,
    opening.height == height,
    closing.height == -height
  require opening.position == max(tile_side * page.output * span.left - start, 0)
  require closing.position
    == min(tile_side * page.output * span.right - start, view.width * page.source)

  claim view.has_ends_above(ends + [opening] + [closing], y, row, spans + [span])

  unfold view.has_ends_above(ends, y, row, spans)
  side = tile_side * page.output
  prove span.right * side > start and span.left * side < start + view.width * page.source
  prove every pitch in 1..max_shift + 1 {
    every x in 0..view.width {
      area_of(ends + [opening] + [closing], page.source, pitch, x)
        == area_above(view.photos, page, pitch, view.x + x, y, row)
          + height * length_of(spans + [span], page, pitch, view.x + x)
    }
  } by {
    length = if span.pitch == pitch { shared(page, span.left, span.right, view.x + x) } else { 0 }
    after_opening = max(min((x + 1) * page.source - opening.position, page.source), 0)
    after_closing = max(min((x + 1) * page.source - closing.position, page.source), 0)
    prove after_opening - after_closing == shared(page, span.left, span.right, view.x + x)
    prove opening.area(page.source, pitch, x) + closing.area(page.source, pitch, x)
      == height * length
  }
}

proof fn row_has_ends(view: Columns, ends: [End], y: Int, row: Int, spans: [Span]) {
  spec all = view.photos.row(row)

  require view.has_ends_above(ends, y, row, spans),
    photo_map.are_within(spans, all, view.left(), view.right())
  require first_row(view.page, y) <= row

  claim view.has_ends_above(ends, y, row + 1, [])

  from = photo_map.first_after(all, view.left())
  prove every pitch in 1..max_shift + 1 {
    every x in 0..view.width {
      area_of(ends, view.page.source, pitch, x)
        == area_above(view.photos, view.page, pitch, view.x + x, y, row + 1)
    }
  } by {
    spans_have_no_length(view, all[..from], pitch, x)
    spans_have_no_length(view, all[from + spans.size..], pitch, x)
  }
}

proof fn ends_are_sorted(view: Columns, unsorted: [End], ends: [End], y: Int, row: Int) {
  spec end = end_row(view.page, y)

  require view.has_ends_above(unsorted, y, row, []), is_permutation(ends, unsorted)
  require every below in row..end { view.photos.row(below).size == 0 }
  require every j, each in ends {
    every i in 0..j {
      (Int(ends[i].pitch) << 49) + ends[i].position <= (Int(each.pitch) << 49) + each.position
    }
  }

  claim view.has_ends(ends, y)

  unfold view.has_ends_above(unsorted, y, row, [])

  prove every pitch in 1..max_shift + 1 {
    every x in 0..view.width {
      area_of(ends, view.page.source, pitch, x) == view.area(pitch, x, y)
    }
  } by {
    rows_add_nothing(view.photos, view.page, pitch, view.x + x, y, min(row, end), max(row, end))
  }
}

// Puts the pitches and pixels in the order that they're measured in.
spec fn place(pitch: Int, x: Int) -> Int { pitch * (1 << 25) + x }

// Returns the place after the pixel that the first few ends have come to.
spec fn place_after(ends: [End], count: Int, pixel: Int) -> Int {
  if 0 < count <= ends.size { place(ends[count - 1].pitch, pixel + 1) } else { 0 }
}

// Says whether some portions have all the shares that come before a place.
spec fn Columns.are_settled(self, portions: [Portion], y: Int, end: Int) -> Bool {
  opaque

  @are_true(portions, y) and every pitch in 1..max_shift + 1 {
    every x in 0..@width {
      share_in(portions, pitch, x) == if place(pitch, x) < end { @share(pitch, x, y) } else { 0 }
    }
  }
}

spec fn Columns.has_no_area(self, y: Int, from: Int, to: Int) -> Bool {
  from <= to and every pitch in 1..max_shift + 1 {
    every x in 0..@width { not from <= place(pitch, x) < to or @area(pitch, x, y) == 0 }
  }
}

proof fn share_is_level(view: Columns, pitch: Int, x: Int, y: Int) {
  claim view.share(pitch, x, y)
    == level_of(view.area(pitch, x, y), view.page.source * view.page.source)
}

proof fn gap_is_settled(view: Columns, portions: [Portion], y: Int, from: Int, to: Int) {
  require view.are_settled(portions, y, from), view.has_no_area(y, from, to)

  claim view.are_settled(portions, y, to)
}

proof fn portion_is_settled(
  view: Columns,
  portions: [Portion],
  y: Int,
  portion: Portion,
  area: Int,
) {
  spec full_area = view.page.source * view.page.source

  require view.are_settled(portions, y, place(portion.pitch, portion.from)),
    0 <= portion.from < portion.to <= view.width + 1
  require every x in portion.from..portion.to { view.area(portion.pitch, x, y) == area }
  require 0 <= area <= full_area, portion.share == level_of(area, full_area)

  claim view.are_settled(
    if portion.share > 0 { portions + [portion] } else { portions },
    y,
    place(portion.pitch, portion.to),
  )

  prove every x in portion.from..portion.to {
    view.share(portion.pitch, x, y) == portion.share
  } by {
    share_is_level(view, portion.pitch, x, y)
  }

  prove view.share(portion.pitch, portion.to - 1, y) == portion.share
}

// Says whether the running height and area are those of the first few ends.
spec fn Columns.has_come_to(
  self,
  ends: [End],
  count: Int,
  pixel: Int,
  height: Int,
  area: Int,
) -> Bool {
  if not 0 < count <= ends.size { return pixel == 0 and height == 0 }
  (last, side) = (ends[count - 1], @page.source)
  0 <= pixel <= @width
    and pixel * side <= last.position < (pixel + 1) * side
    and height == height_of(ends[..count], last.pitch)
    and area == area_of(ends[..count], side, last.pitch, pixel)
}

// Ends that are left of a pixel cover its whole width, and those that are right of it none.
proof fn ends_beside_pixel(ends: [End], side: Term, pitch: Int, x: Int) {
  decreases ends.size

  claim if every end in ends { end.pitch != pitch or end.position <= x * side } {
    area_of(ends, side, pitch, x) == side * height_of(ends, pitch)
  }

  claim if every end in ends { end.pitch != pitch or end.position >= (x + 1) * side } {
    area_of(ends, side, pitch, x) == 0
  }

  if ends.size > 0 {
    (rest, last) = (ends[..ends.size - 1], ends[ends.size - 1])
    ends_beside_pixel(rest, side, pitch, x)
  }
}

// A pixel's area only depends on the ends that come before its right edge.
proof fn area_is_so_far(view: Columns, ends: [End], y: Int, count: Int, pitch: Pitch, x: Int) {
  spec side = view.page.source

  require view.has_ends(ends, y), 0 <= count <= ends.size, 0 <= x <= view.width
  require count == ends.size
    or ends[count].pitch > pitch
    or (ends[count].pitch == pitch and ends[count].position >= (x + 1) * side)

  claim view.area(pitch, x, y) == area_of(ends[..count], side, pitch, x)

  ends_beside_pixel(ends[count..], side, pitch, x)
  ends_beside_pixel(ends, side, pitch, x)
}

// The spans of a pitch have all ended, or none has started, wherever the ends pass to another
// pitch.
proof fn heights_cancel(view: Columns, ends: [End], y: Int, count: Int, pitch: Pitch) {
  require view.has_ends(ends, y), 0 <= count <= ends.size
  require count == 0
    or ends[count - 1].pitch < pitch
    or count == ends.size
    or ends[count].pitch > pitch

  claim height_of(ends[..count], pitch) == 0

  if count == 0 or ends[count - 1].pitch < pitch {} else {
    prove height_of(ends[count..], pitch) == 0
  }
}

proof fn area_is_even(view: Columns, ends: [End], y: Int, count: Int, pitch: Pitch, x: Int) {
  spec side = view.page.source

  require view.has_ends(ends, y), 0 <= count <= ends.size
  require count == 0
    or ends[count - 1].pitch < pitch
    or (ends[count - 1].pitch == pitch and ends[count - 1].position <= x * side)

  claim area_of(ends[..count], side, pitch, x) == side * height_of(ends[..count], pitch)

  ends_beside_pixel(ends[..count], side, pitch, x)
}

// Gives the areas from the pixel that the first few ends have come to, up to the next end's.
proof fn pixel_is_over(
  view: Columns,
  ends: [End],
  y: Int,
  i: Int,
  pixel: Int,
  height: Int,
  area: Int,
  next: Int,
) {
  spec side = view.page.source
  spec pitch = if i < ends.size { Int(ends[i].pitch) } else { max_shift + 1 }

  require 0 <= i <= ends.size,
    view.has_ends(ends, y),
    view.has_come_to(ends, i, pixel, height, area)
  require if i < ends.size { next == ends[i].position / side } else { next == 0 }
  require i == 0 or pitch != ends[i - 1].pitch or ends[i].position >= (pixel + 1) * side

  claim 0 <= next <= view.width, i == 0 or view.area(ends[i - 1].pitch, pixel, y) == area
  claim view.has_no_area(y, place_after(ends, i, pixel), place(pitch, min(pixel + 1, next)))
  claim every x in pixel + 1..next { view.area(pitch, x, y) == height * side }

  last = if i > 0 { Int(ends[i - 1].pitch) } else { 0 }

  if i > 0 { area_is_so_far(view, ends, y, i, u8(last), pixel) }
  if i > 0 and last < pitch { heights_cancel(view, ends, y, i, u8(last)) }
  prove every each in 1..max_shift + 1 {
    every x in 0..view.width {
      not place_after(ends, i, pixel) <= place(each, x) < place(pitch, next)
        or view.area(each, x, y) == height * side
    }
  } by {
    area_is_so_far(view, ends, y, i, u8(each), x)
    area_is_even(view, ends, y, i, u8(each), x)
  }
}

proof fn end_is_added(
  view: Columns,
  ends: [End],
  y: Int,
  i: Int,
  had_pixel: Int,
  height: Int,
  had_area: Int,
  pixel: Int,
  area: Int,
) {
  spec side = view.page.source

  require 0 <= i < ends.size,
    view.has_ends(ends, y),
    view.has_come_to(ends, i, had_pixel, height, had_area)
  require if i == 0
      or ends[i].pitch != ends[i - 1].pitch
      or ends[i].position >= (had_pixel + 1) * side {
    pixel == ends[i].position / side and area == height * side
  } else {
    pixel == had_pixel and area == had_area
  }

  claim view.has_come_to(
    ends,
    i + 1,
    pixel,
    height + ends[i].height,
    area + ends[i].height * ((pixel + 1) * side - ends[i].position),
  )

  end = ends[i]

  if i == 0 or end.pitch != ends[i - 1].pitch {
    if i > 0 { heights_cancel(view, ends, y, i, ends[i - 1].pitch) }
    heights_cancel(view, ends, y, i, end.pitch)
    area_is_even(view, ends, y, i, end.pitch, pixel)
  } else if end.position >= (had_pixel + 1) * side {
    area_is_even(view, ends, y, i, end.pitch, pixel)
  }
}
