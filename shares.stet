// Works out what share of each pixel in a row of a view is over photographs of each spacing.
//
// A share only changes at the side of a plot, so this never visits the pixels in between.
// Lengths are in the units of coverage.stet.

part proofs/sharing, proofs/summing

import ./geometry { Scale, Side, Term }
import ./ink { Reduced }
import ./page_map { PageMap, Plot }
import ./rects { Rect }
import ./screens { Spacing, max_spacing }
import ./tiles { tile_side }
import ./tone { Level, Leveler, level_of }

// Returns the share of pixel (x, y) that's over photographs with a spacing.
pub spec fn share_at(photos: PageMap, page: Reduced, spacing: Int, x: Int, y: Int) -> Level {
  opaque

  level_of(photo_area(photos, page, spacing, x, y), page.source * page.source)
}

pub spec fn photo_area(photos: PageMap, page: Reduced, spacing: Int, x: Int, y: Int) -> Int {
  opaque

  claim 0 <= result <= page.source * page.source by {
    areas_fit(photos, page, spacing, 0, x, y, end_under(page, y))
  }

  area_above(photos, page, spacing, x, y, end_under(page, y))
}

// The page's columns under a column of the view go from its first up to its end. So do the rows.
pub spec fn first_under(page: Reduced, pixel: Int) -> Int {
  (pixel * page.source).floor_div(page.output)
}

pub spec fn end_under(page: Reduced, pixel: Int) -> Int {
  ((pixel + 1) * page.source).ceil_div(page.output)
}

// Returns the part of a pixel's area of photographs that's above a row of the page.
pub spec fn area_above(
  photos: PageMap,
  page: Reduced,
  spacing: Int,
  x: Int,
  y: Int,
  row: Int,
) -> Int {
  opaque

  decreases row - first_under(page, y)

  if row <= first_under(page, y) { return 0 }
  area_above(photos, page, spacing, x, y, row - 1)
    + page.shared(row - 1, y) * length_left_of(
      photos,
      page,
      spacing,
      x,
      row - 1,
      end_under(page, x),
    )
}

// Returns the length of a row's photographs that's under column x of the view, and left of a column
// of the page.
pub spec fn length_left_of(
  photos: PageMap,
  page: Reduced,
  spacing: Int,
  x: Int,
  row: Int,
  column: Int,
) -> Int {
  opaque

  decreases column - first_under(page, x)

  if column <= first_under(page, x) { return 0 }
  length_left_of(photos, page, spacing, x, row, column - 1)
    + if photos.has(spacing, column - 1, row) { page.shared(column - 1, x) } else { 0 }
}

// The pixels from `from` up to `to`, which all have the same share of photographs with a spacing.
pub data Portion { spacing: Spacing, from: Int, to: Int, share: Level }

// One end of a plot. Its height within the row of pixels is negative at a right end.
data End { spacing: Spacing, position: Int, height: Int }

pub type Shares {
  photos: read PageMap,
  scale: Scale,
  left: Int,  // The column of the reduced page that the view starts at.
  width: Side,
  leveler: Leveler,
  ends: List<End> = [],
  pub readonly portions: List<Portion> = [],  // In order of spacing, and then from left to right.
  pub readonly view: ProofOnly<Columns>,
}
  claim identical(@photos, @view.photos), @leveler.full_area == @scale.source * @scale.source
  claim @scale.source == @view.page.source, @scale.output == @view.page.output
  claim @left == @view.x, @width == @view.width

// The columns of a reduced page that are in view.
pub spec data Columns { photos: PageMap, page: Reduced, x: Int, width: Side }

// Returns the share of the view's pixel x, which counts from its left edge.
pub spec fn Columns.share(self, spacing: Int, x: Int, y: Int) -> Level {
  if 0 <= x < @width { share_at(@photos, @page, spacing, @x + x, y) } else { 0 }
}

// Says whether some portions have all the shares of row y, and nothing else.
pub spec fn Columns.has_portions(self, portions: [Portion], y: Int) -> Bool {
  @are_true(portions, y) and every spacing in 1..max_spacing + 1 {
    every x in 0..@width { share_in(portions, spacing, x) == @share(spacing, x, y) }
  }
}

pub spec fn Columns.are_true(self, portions: [Portion], y: Int) -> Bool {
  every portion in portions {
    0 <= portion.from < portion.to <= @width
      and portion.share > 0
      and every x in portion.from..portion.to { portion.share == @share(portion.spacing, x, y) }
  }
}

pub spec fn share_in(portions: [Portion], spacing: Int, x: Int) -> Int {
  portions.sum(portion => if portion.spacing == spacing and portion.from <= x < portion.to {
    portion.share
  } else {
    0
  })
}

// Says whether a row has no photographs that are coarser than a spacing.
pub spec fn Columns.has_none_above(self, largest: Int, y: Int) -> Bool {
  every spacing in largest + 1..max_spacing + 1 {
    every x in 0..@width { @share(spacing, x, y) == 0 }
  }
}

// Lays out `width` pixels, from column x of the reduced page.
pub fn Shares.new(
  photos: PageMap,
  scale: Scale,
  x: Int,
  width: Side,
  page: ProofOnly<Reduced>,
) -> Shares {
  proved require page.source == scale.source, page.output == scale.output
  claim identical(result.view, Columns { photos, page, x, width }), result.portions.size == 0

  Shares {
    photos,
    scale,
    left: x,
    width,
    leveler: Leveler.new(scale.source * scale.source),
    view: proof_only(Columns { photos, page, x, width }),
  }
}

// Returns the scan's pixels that are beneath a range of the view's rows.
fn Shares.beneath(self, top: Int, bottom: Int) -> Rect {
  claim @view.is_over(result, top, bottom)

  Rect.beneath(@scale, @left, top, @left + @width, bottom)
}

// Returns the largest spacing under a range of the view's rows, if there may be a photograph there.
pub fn Shares.largest_spacing(self, top: Int, bottom: Int) -> Spacing? {
  claim every y in top..bottom { @view.has_none_above(result else 0, y) }

  area = @beneath(top, bottom)
  largest = @photos.largest_spacing_in(area)
  proof fine_rows_have_none(@view, largest, area, top, bottom)
  Spacing.of(largest)
}

// Says whether row y is sure to have the shares of the one above it, as both are on one row of
// tiles and have no marks.
pub fn Shares.repeats_row_above(self, y: Int) -> Bool {
  claim if result and @view.has_portions(@portions, y - 1) { @view.has_portions(@portions, y) }

  both = @beneath(y - 1, y + 1)
  is_same = both.top.floor_div(tile_side) == (both.bottom - 1).floor_div(tile_side)
    and @photos.marks.last_in(both) is none
  proof if is_same { rows_are_alike(@view, both, y) }
  is_same
}

// Sets `portions` to those in row y of the reduced page.
pub fn Shares.measure(edit self, y: Int) {
  spec view = old @view
  claim identical(@view, view), view.has_portions(@portions, y)

  @find_ends(y)
  @portions.clear()
  spec ends = @ends
  side = @scale.source

  // The area so far counts each plot that has started as going on to the end of the pixel.
  var pixel = 0, height = 0, area = 0
  for i in 0..@ends.size {
    // The height and area are those of the ends so far, and each earlier pixel has its portions.
    invariant view.has_come_to(ends, i, pixel, height, area)
    invariant view.are_settled(
      @portions,
      y,
      if i == 0 { 0 } else { place(ends[i - 1].spacing, pixel) },
    )

    end = @ends[i]
    spec had_pixel = pixel
    spec had_area = area
    if i == 0 or end.spacing != @ends[i - 1].spacing or end.position >= (pixel + 1) * side {
      next = end.position / side
      proof pixel_is_over(view, ends, y, i, pixel, height, area, next)
      if i > 0 {
        @add_portion(@ends[i - 1].spacing, pixel, pixel + 1, area, proof_only(y))
      }

      (pixel, area) = (pixel + 1, height * side)
      if next > pixel { @add_portion(end.spacing, pixel, next, area, proof_only(y)) }
      pixel = next
    }

    proof end_is_added(view, ends, y, i, had_pixel, height, had_area, pixel, area)
    height += end.height
    area += end.height * ((pixel + 1) * side - end.position)
  }

  proof pixel_is_over(view, ends, y, ends.size, pixel, height, area, 0)
  if @ends.last() is some(end) {
    @add_portion(end.spacing, pixel, pixel + 1, area, proof_only(y))
  }

  proof {
    gap_is_settled(
      view,
      @portions,
      y,
      place_after(ends, ends.size, pixel),
      place(max_spacing + 1, 0),
    )
  }
}

fn Shares.find_ends(edit self, y: Int) {
  spec view = old @view
  claim identical(@view, view), view.has_ends(@ends, y)

  @ends.clear()
  Scale { source, output } = @scale
  (start, length) = (@left * source, @width * source)
  area = @beneath(y, y + 1)
  plots = @photos.plots_in(area)
  for i, plot in plots {
    // The ends so far give each pixel the area of the plots so far.
    invariant identical(@view, view), view.has_ends_of(@ends, y, plots[..i])

    Plot { rect, spacing } = plot
    height = min(rect.bottom * output, (y + 1) * source) - max(rect.top * output, y * source)
    opening = End { spacing, position: max(rect.left * output - start, 0), height }
    closing = End { spacing, position: min(rect.right * output - start, length), height: -height }
    proof plot_has_ends(view, area, @ends, y, plots[..i], plot, opening, closing)
    @ends.push(opening)
    @ends.push(closing)
  }

  // A position is under 2^49.
  spec unsorted = @ends
  @ends.sort_by(each => (Int(each.spacing) << 49) + each.position)
  proof ends_are_sorted(view, area, plots, unsorted, @ends, y)
}

inline fn Shares.add_portion(
  edit self,
  spacing: Spacing,
  from: Int,
  to: Int,
  area: Int,
  y: ProofOnly<Int>,
) {
  spec view = old @view
  proved require view.are_settled(@portions, y, place(spacing, from)),
    0 <= from < to <= view.width + 1
  proved require every x in from..to { view.area(spacing, x, y) == area }
  claim identical(@view, view),
    identical(@ends, old @ends),
    view.are_settled(@portions, y, place(spacing, to))

  share = @leveler.level(u64(area))
  proof portion_is_settled(view, @portions, y, Portion { spacing, from, to, share }, area)
  if share > 0 { @portions.push(Portion { spacing, from, to, share }) }
}
