// Draws reduced grayscale views straight from run-length scans of black-and-white pages.

pub module

part theorems, proofs/print

must terminate

import ./coverage { Grid, Meter }
import ./drawing
import ./geometry
import ./grays
import ./ink { Reduced, Rows }
import ./marks { Marks }
import ./page_map { PageMap }
import ./photos
import ./runs { Loader, Runs }
import ./screens { max_spacing }
import ./shares { end_under, first_under }
import ./smoothing
import ./tiles { tile_side }
import ./tone

pub const max_side = geometry.max_side

pub type Side = geometry.Side
pub type Term = geometry.Term
pub type Coordinate = geometry.Coordinate
pub type Scale = geometry.Scale
pub type ScaleError = geometry.ScaleError
pub type Viewport = geometry.Viewport
pub type Grays = grays.Grays
pub type GraysError = grays.GraysError
pub type RowError = runs.RowError
pub type Mark = marks.Mark
pub type MarkKind = marks.MarkKind
pub type MarkError = marks.MarkError
pub type MarkProblem = marks.MarkProblem

// Takes a page's rows, from the top down.
pub type PageBuilder { loader: Loader }

// Returns the rows that it has taken.
pub spec fn PageBuilder.rows(self) -> Rows { @loader.rows }

pub spec fn PageBuilder.width(self) -> Int { @loader.width }

pub fn PageBuilder.new(width: Side) -> PageBuilder {
  claim result.width() == width, result.rows().size == 0

  PageBuilder { loader: Loader.new(width) }
}

// Adds a row from the lengths of its paper, ink, paper and so on, which have to add up to the
// page's width. A row that starts with ink begins with a 0. A row that's refused changes nothing.
pub fn PageBuilder.add_row(edit self, lengths: [u32]) fails RowError {
  claim fails == (lengths.sum() != @width() or (old self).rows().size == max_side)
  claim if fails { identical(self, old self) } else { @rows() == (old self).rows() + [lengths] }
  claim @width() == (old self).width()

  @loader.add_row(lengths)
}

// Finds the page's photographs, which takes longer than drawing a view does.
pub fn PageBuilder.finish(take self) -> Page {
  claim result.rows() == @rows(), result.width() == @width(), result.height() == @rows().size
  claim result.marks().size == 0

  loaded = @loader.finish()
  found = photos.find(loaded)
  Page { photos: PageMap { found, marks: Marks.none(loaded) }, runs: loaded }
}

// A scanned page. Drawing never changes it, so any number of views can be drawn from it at once.
pub type Page { runs: Runs, photos: PageMap }
  claim @photos.found.fits(@runs.width.ceil_div(tile_side), @runs.height.ceil_div(tile_side))
  claim @photos.marks.are_on(@runs)

// Returns the rows that it was built from.
pub spec fn Page.rows(self) -> Rows { @runs.rows }

// Returns the last list of marks that it accepted.
pub spec fn Page.marks(self) -> List<Mark> { @photos.marks.given }

// Says whether a pixel of the page was found to be part of a photograph.
pub spec fn Page.was_found(self, x: Int, y: Int) -> Bool {
  @photos.found.has(x / tile_side, y / tile_side)
}

// Says whether two pages differ in nothing but their marks.
pub spec fn Page.is_same_scan(self, other: Page) -> Bool {
  identical(@runs, other.runs) and identical(@photos.found, other.photos.found)
}

pub fn Page.width(self) -> Side { @runs.width }

pub fn Page.height(self) -> Side { @runs.height }

// Returns about how many bytes of memory the page takes.
pub fn Page.stored_bytes(self) -> Int { @runs.stored_bytes() + @photos.stored_bytes() }

// Says what's text and what's a photograph, in place of any marks that the page had. The last mark
// over a pixel wins, and a pixel with none is as it was found. A list that's refused changes
// nothing.
pub fn Page.set_marks(edit self, list: [Mark]) fails MarkError {
  claim if fails { identical(self, old self) } else { @marks() == list }
  claim @is_same_scan(old self), @rows() == (old self).rows()
  claim if list.any(mark => mark.has_bad_spacing()) { fails }
  claim if fails MarkError { index, problem } {
    marks.is_fair(list, index, problem, @width(), @height())
  }

  @photos.marks = Marks.new(@runs, @photos.found, list)
}

// Says whether a pixel of the scan counts as part of a photograph. That only depends on what was
// found and on the marks, so it's the same for every viewport and scale.
pub fn Page.is_photo(self, x: Int, y: Int) -> Bool {
  claim result
    == (0 <= x < @width() and 0 <= y < @height() and match marks.last_over(@marks(), x, y) {
      some(mark) => mark.kind is :photo(_)
      none => @was_found(x, y)
    })

  if not (0 <= x < @width() and 0 <= y < @height()) { return false }
  proof marks.zones_follow_marks(@photos.marks, x, y)
  @photos.spacing_at(x, y) is not none
}

// Returns the smallest viewport that shows the whole page at a scale.
pub fn Page.bounds(self, scale: Scale) -> Viewport {
  claim result.x == 0,
    result.y == 0,
    result.width == scale.reduce(@width()),
    result.height == scale.reduce(@height())

  Viewport { width: scale.reduce(@width()), height: scale.reduce(@height()) }
}

// The ink under each pixel of a view, row by row. A pixel's share of ink is exactly its area
// divided by `full_area`, which is the square of the scale's `source`.
pub data InkAreas { width: Side, height: Side, full_area: Int, areas: List<Int> }

// Measures a view, with no smoothing or change of tone.
pub fn Page.ink_areas(self, scale: Scale, viewport: Viewport) -> InkAreas {
  spec page = Reduced.of(@rows(), scale)
  claim result.width == viewport.width, result.height == viewport.height
  claim result.full_area == scale.source * scale.source,
    result.areas.size == viewport.width * viewport.height
  claim every i, area in result.areas { area == page.area_in(viewport, i) }

  Viewport { width, height, .. } = viewport
  grid = Grid.new(@runs, scale, viewport.x, width)
  var areas = List.filled(width * height, 0)
  if width > 0 {
    areas.parallel_chunks(64 * width, (start, edit band) => {
      invariant every i in 0..min(start, areas.size) { areas[i] == page.area_in(viewport, i) }

      measure_band(grid, viewport, start, edit band)
    })
  }

  InkAreas { width, height, full_area: grid.full_area(), areas }
}

// Measures the whole rows of a view that start at one of its pixels.
fn measure_band(grid: Grid, viewport: Viewport, start: Int, edit band: [Int]) {
  spec page = grid.page()
  proved require grid.x == viewport.x, grid.width == viewport.width, viewport.width > 0
  proved require start >= 0, start % viewport.width == 0, band.size % viewport.width == 0
  claim every i, area in band { area == page.area_in(viewport, start + i) }

  width = viewport.width
  (top, count) = (viewport.y + start / width, band.size / width)
  var meter = Meter.new(grid, top, top + count), row = List.filled(grid.padded_width(), 0)
  for y in 0..count {
    meter.measure_row(edit row, area => Int(area))
    band.chunk(y, width).copy_from(row[..width])
    prove every i in y * width..(y + 1) * width {
      band[i] == page.area_in(viewport, start + i)
    } by {
      geometry.pixel_is_at(viewport, i - y * width, start / width + y, start + i)
    }
  }
}

// A view's pixels, row by row, where 255 is paper and 0 is solid ink.
pub data Picture { width: Side, height: Side, pixels: List<u8> }

// Draws a view, with photographs smoothed and a contrast lift for everything else. If it's given
// `grays`, it has only those, and photographs are dithered. A pixel's gray depends only on the
// page, the scale, the grays and where it is on the reduced page.
pub fn Page.draw(self, scale: Scale, viewport: Viewport, grays: Grays? = none) -> Picture {
  claim result.width == viewport.width, result.height == viewport.height
  claim result.pixels.size == viewport.width * viewport.height
  claim every i, gray in result.pixels {
    gray == @shown_at(scale, grays, viewport.column_of(i), viewport.row_of(i))
  }

  pixels = drawing.draw(@runs, @photos, scale, viewport, grays)
  Picture { width: viewport.width, height: viewport.height, pixels }
}

// Returns the full gray of pixel (x, y) of the reduced page.
pub spec fn Page.gray_at(self, scale: Scale, x: Int, y: Int) -> u8 { @shown_at(scale, none, x, y) }

// Returns its gray in a view that may have fewer.
pub spec fn Page.shown_at(self, scale: Scale, grays: Grays?, x: Int, y: Int) -> u8 {
  drawing.gray_at(@runs, @photos, scale, grays, x, y)
}
