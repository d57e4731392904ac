// Works out what share of each pixel in a row of a view is over photographs of each pitch.
//
// A share only changes at the end of a span of tiles, so this never visits the pixels in between.
// Lengths are in the units of coverage.stet.

part proofs/sharing

import ./geometry { Scale, Side, Term }
import ./ink { Reduced }
import ./patch { max_shift }
import ./photo_map { PhotoMap, Span }
import ./screens { Pitch }
import ./tiles { tile_side }
import ./tone { Level, Leveler, level_of }

// Returns the share of pixel (x, y) that's over photographs with a pitch.
pub spec fn share_at(photos: PhotoMap, page: Reduced, pitch: Int, x: Int, y: Int) -> Level {
  opaque

  level_of(photo_area(photos, page, pitch, x, y), page.source * page.source)
}

pub spec fn photo_area(photos: PhotoMap, page: Reduced, pitch: Int, x: Int, y: Int) -> Int {
  opaque

  claim 0 <= result <= page.source * page.source by {
    areas_fit(photos, page, pitch, 0, x, y, end_row(page, y))
  }

  area_above(photos, page, pitch, x, y, end_row(page, y))
}

// The rows of tiles under row y of the view go from its first row up to its end row.
pub spec fn first_row(page: Reduced, y: Int) -> Int {
  (y * page.source).floor_div(tile_side * page.output)
}

pub spec fn end_row(page: Reduced, y: Int) -> Int {
  ((y + 1) * page.source).ceil_div(tile_side * page.output)
}

// Returns the part of a pixel's area of photographs that's above a row of tiles.
pub spec fn area_above(
  photos: PhotoMap,
  page: Reduced,
  pitch: Int,
  x: Int,
  y: Int,
  row: Int,
) -> Int {
  opaque

  decreases row - first_row(page, y)

  if row <= first_row(page, y) { return 0 }
  area_above(photos, page, pitch, x, y, row - 1)
    + shared(page, row - 1, row, y) * length_of(photos.row(row - 1), page, pitch, x)
}

pub spec fn length_of(spans: [Span], page: Reduced, pitch: Int, x: Int) -> Int {
  spans.sum(span => if span.pitch == pitch { shared(page, span.left, span.right, x) } else { 0 })
}

// Returns the length that a range of tiles shares with a column of the view, or with a row.
pub spec fn shared(page: Reduced, from: Int, to: Int, pixel: Int) -> Int {
  side = tile_side * page.output
  max(min(to * side, (pixel + 1) * page.source) - max(from * side, pixel * page.source), 0)
}

// The pixels from `from` up to `to`, which all have the same share of photographs with a pitch.
pub data Portion { pitch: Pitch, from: Int, to: Int, share: Level }

// One end of a span. The height of its tiles within the row of pixels is negative at a right end.
data End { pitch: Pitch, position: Int, height: Int }

pub type Shares {
  photos: read PhotoMap,
  pixel_side: Int,
  tile_side: Int,
  start: Int,   // Where the view's left edge is.
  length: Int,  // How far that is from its right edge.
  left: Int,    // The first tile that's in view.
  right: Int,   // The tile after the last.
  leveler: Leveler,
  ends: List<End> = [],
  pub readonly portions: List<Portion> = [],  // In order of pitch, and then from left to right.
  pub readonly view: ProofOnly<Columns>,
}
  claim identical(@photos, @view.photos), @leveler.full_area == @pixel_side * @pixel_side
  claim @pixel_side == @view.page.source, @tile_side == tiles.tile_side * @view.page.output
  claim @start == @view.x * @pixel_side, @length == @view.width * @pixel_side
  claim @left == @view.left(), @right == @view.right()

// The columns of a reduced page that are in view.
pub spec data Columns { photos: PhotoMap, page: Reduced, x: Int, width: Side }

// Returns the share of the view's pixel x, which counts from its left edge.
pub spec fn Columns.share(self, pitch: Int, x: Int, y: Int) -> Level {
  if 0 <= x < @width { share_at(@photos, @page, pitch, @x + x, y) } else { 0 }
}

// Says whether some portions have all the shares of row y, and nothing else.
pub spec fn Columns.has_portions(self, portions: [Portion], y: Int) -> Bool {
  @are_true(portions, y) and every pitch in 1..max_shift + 1 {
    every x in 0..@width { share_in(portions, pitch, x) == @share(pitch, x, y) }
  }
}

pub spec fn Columns.are_true(self, portions: [Portion], y: Int) -> Bool {
  every portion in portions {
    0 <= portion.from < portion.to <= @width
      and portion.share > 0
      and every x in portion.from..portion.to { portion.share == @share(portion.pitch, x, y) }
  }
}

pub spec fn share_in(portions: [Portion], pitch: Int, x: Int) -> Int {
  portions.sum(portion => if portion.pitch == pitch and portion.from <= x < portion.to {
    portion.share
  } else {
    0
  })
}

// Says whether a row has no photographs that are coarser than a pitch.
pub spec fn Columns.has_none_above(self, largest: Int, y: Int) -> Bool {
  every pitch in largest + 1..max_shift + 1 {
    every x in 0..@width { @share(pitch, x, y) == 0 }
  }
}

// Lays out `width` pixels, from column x of the reduced page.
pub fn Shares.new(
  photos: PhotoMap,
  scale: Scale,
  x: Int,
  width: Side,
  page: ProofOnly<Reduced>,
) -> Shares {
  proved require page.source == scale.source, page.output == scale.output
  claim identical(result.view, Columns { photos, page, x, width }), result.portions.size == 0

  (start, length, side) = (x * scale.source, width * scale.source, tile_side * scale.output)
  Shares {
    photos,
    pixel_side: scale.source,
    tile_side: side,
    start,
    length,
    left: start.floor_div(side),
    right: (start + length).ceil_div(side),
    leveler: Leveler.new(scale.source * scale.source),
    view: proof_only(Columns { photos, page, x, width }),
  }
}

fn Shares.rows_under(self, top: Int, bottom: Int) -> (Int, Int) {
  spec from = first_row(@view.page, top)
  spec to = end_row(@view.page, bottom - 1)
  claim from <= result.0, result.1 <= to
  claim every row in from..to { result.0 <= row < result.1 or @photos.row(row).size == 0 }

  @photos.rows_within(
    (top * @pixel_side).floor_div(@tile_side),
    (bottom * @pixel_side).ceil_div(@tile_side),
  )
}

// Returns the largest pitch under a range of the view's rows, if there's a photograph there.
pub fn Shares.largest_pitch(self, top: Int, bottom: Int) -> Pitch? {
  claim every y in top..bottom { @view.has_none_above(result else 0, y) }
  claim (result else 0) <= @view.photos.largest_pitch

  (first, end) = @rows_under(top, bottom)
  var largest = u8(0)
  for row in first..end {
    invariant every above in first..row { @view.is_as_fine_as(largest, above) }

    spec had = largest
    spans = @photos.spans_within(row, @left, @right)
    for i, span in spans {
      invariant had <= largest <= @photos.largest_pitch,
        every each in spans[..i] { each.pitch <= largest }

      largest = max(largest, span.pitch)
    }
  }

  prove every y in top..bottom { @view.has_none_above(largest, y) } by {
    fine_rows_have_none(@view, largest, top, bottom, y)
  }

  Pitch.of(largest)
}

// Says whether row y is sure to have the shares of the one above it, as both are on one row of
// tiles.
pub fn Shares.repeats_row_above(self, y: Int) -> Bool {
  claim if result and @view.has_portions(@portions, y - 1) { @view.has_portions(@portions, y) }

  is_same = ((y - 1) * @pixel_side).floor_div(@tile_side)
    == ((y + 1) * @pixel_side - 1).floor_div(@tile_side)
  proof if is_same { rows_are_alike(@view, y) }
  is_same
}

// Sets `portions` to those in row y of the reduced page.
pub fn Shares.measure(edit self, y: Int) {
  spec view = old @view
  claim identical(@view, view), view.has_portions(@portions, y)

  @find_ends(y)
  @portions.clear()
  spec ends = @ends

  // The area so far counts each span that has started as going on to the end of the pixel.
  var pixel = 0, height = 0, area = 0
  for i in 0..@ends.size {
    // The height and area are those of the ends so far, and each earlier pixel has its portions.
    invariant view.has_come_to(ends, i, pixel, height, area)
    invariant view.are_settled(
      @portions,
      y,
      if i == 0 { 0 } else { place(ends[i - 1].pitch, pixel) },
    )

    end = @ends[i]
    spec had_pixel = pixel
    spec had_area = area
    if i == 0 or end.pitch != @ends[i - 1].pitch or end.position >= (pixel + 1) * @pixel_side {
      next = end.position / @pixel_side
      proof pixel_is_over(view, ends, y, i, pixel, height, area, next)
      if i > 0 {
        @add_portion(@ends[i - 1].pitch, pixel, pixel + 1, area, proof_only(y))
      }

      (pixel, area) = (pixel + 1, height * @pixel_side)
      if next > pixel { @add_portion(end.pitch, pixel, next, area, proof_only(y)) }
      pixel = next
    }

    proof end_is_added(view, ends, y, i, had_pixel, height, had_area, pixel, area)
    height += end.height
    area += end.height * ((pixel + 1) * @pixel_side - end.position)
  }

  proof pixel_is_over(view, ends, y, ends.size, pixel, height, area, 0)
  if @ends.last() is some(end) {
    @add_portion(end.pitch, pixel, pixel + 1, area, proof_only(y))
  }

  proof {
    gap_is_settled(view, @portions, y, place_after(ends, ends.size, pixel), place(max_shift + 1, 0))
  }
}

fn Shares.find_ends(edit self, y: Int) {
  spec view = old @view
  claim identical(@view, view), view.has_ends(@ends, y)

  @ends.clear()
  (first, end) = @rows_under(y, y + 1)
  proof no_ends_yet(view, y, first)
  for row in first..end {
    invariant identical(@view, view), view.has_ends_above(@ends, y, row, [])

    height =
      min((row + 1) * @tile_side, (y + 1) * @pixel_side) - max(row * @tile_side, y * @pixel_side)
    proof row_is_under(view.page, y, row)
    spans = @photos.spans_within(row, @left, @right)
    for i, span in spans {
      invariant identical(@view, view), view.has_ends_above(@ends, y, row, spans[..i])

      (from, to) = (@tile_side * span.left - @start, @tile_side * span.right - @start)
      opening = End { pitch: span.pitch, position: max(from, 0), height }
      closing = End { pitch: span.pitch, position: min(to, @length), height: -height }
      proof span_has_ends(view, @ends, y, row, spans[..i], span, opening, closing)
      @ends.push(opening)
      @ends.push(closing)
    }

    proof row_has_ends(view, @ends, y, row, spans)
  }

  // A position is under 2^49.
  spec unsorted = @ends
  @ends.sort_by(each => (Int(each.pitch) << 49) + each.position)
  proof ends_are_sorted(view, unsorted, @ends, y, max(first, end))
}

inline fn Shares.add_portion(
  edit self,
  pitch: Pitch,
  from: Int,
  to: Int,
  area: Int,
  y: ProofOnly<Int>,
) {
  spec view = old @view
  proved require view.are_settled(@portions, y, place(pitch, from)),
    0 <= from < to <= view.width + 1
  proved require every x in from..to { view.area(pitch, x, y) == area }
  claim identical(@view, view),
    identical(@ends, old @ends),
    view.are_settled(@portions, y, place(pitch, to))

  share = @leveler.level(u64(area))
  proof portion_is_settled(view, @portions, y, Portion { pitch, from, to, share }, area)
  if share > 0 { @portions.push(Portion { pitch, from, to, share }) }
}
