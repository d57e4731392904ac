// Draws reduced grayscale views straight from run-length scans of black-and-white pages.

pub module

import ./coverage { Grid, Meter }
import ./drawing
import ./geometry
import ./photo_map { PhotoMap }
import ./photos
import ./runs { Loader, Runs }
import ./tiles { tile_side }

pub const max_side = geometry.max_side

pub type Side = geometry.Side
pub type Term = geometry.Term
pub type Coordinate = geometry.Coordinate
pub type Scale = geometry.Scale
pub type ScaleError = geometry.ScaleError
pub type Viewport = geometry.Viewport
pub type RowError = runs.RowError

// Takes a page's rows, from the top down.
pub type PageBuilder { loader: Loader }

pub fn PageBuilder.new(width: Side) -> PageBuilder { PageBuilder { loader: Loader.new(width) } }

// Adds a row from the lengths of its paper, ink, paper and so on, which have to add up to the
// page's width. A row that starts with ink begins with a 0. A row that's refused changes nothing.
pub fn PageBuilder.add_row(edit self, lengths: [u32]) fails RowError {
  claim fails == (lengths.sum() != @loader.width or old @loader.height == max_side)
  claim if fails { identical(self, old self) }

  @loader.add_row(lengths)
}

// Finds the page's photographs, which takes longer than drawing a view does.
pub fn PageBuilder.finish(take self) -> Page {
  loaded = @loader.finish()
  found = photos.find(loaded)
  Page { runs: loaded, photos: found }
}

// A scanned page. It never changes, so any number of views can be drawn from it at once.
pub type Page { runs: Runs, photos: PhotoMap }

pub fn Page.width(self) -> Side { @runs.width }

pub fn Page.height(self) -> Side { @runs.height }

// Returns about how many bytes of memory the page takes.
pub fn Page.stored_bytes(self) -> Int { @runs.stored_bytes() + @photos.stored_bytes() }

// Says whether a pixel of the scan is in an area that counts as a photograph. That was settled when
// the page was finished, so it's the same for every viewport and scale.
pub fn Page.is_photo(self, x: Int, y: Int) -> Bool {
  if not (0 <= x < @width() and 0 <= y < @height()) { return false }
  not @photos.spans_within(y / tile_side, x / tile_side, x / tile_side + 1).is_empty()
}

// Returns the smallest viewport that shows the whole page at a scale.
pub fn Page.bounds(self, scale: Scale) -> Viewport {
  Viewport { width: scale.reduce(@width()), height: scale.reduce(@height()) }
}

// The ink under each pixel of a view, row by row. A pixel's share of ink is exactly its area
// divided by `full_area`, which is the square of the scale's `source`.
pub data InkAreas { width: Side, height: Side, full_area: Int, areas: List<Int> }

// Measures a view, with no smoothing or change of tone.
pub fn Page.ink_areas(self, scale: Scale, viewport: Viewport) -> InkAreas {
  Viewport { width, height, .. } = viewport
  grid = Grid.new(@runs, scale, viewport.x, width)
  var areas = List.filled(width * height, 0)
  if width > 0 {
    areas.parallel_chunks(64 * width, (start, edit band) => {
      (top, count) = (viewport.y + start / width, band.size / width)
      var meter = Meter.new(grid, top, top + count), row = List.filled(grid.padded_width(), 0)
      for y in 0..count {
        meter.measure_row(edit row, area => Int(area))
        band.chunk(y, width).copy_from(row[..width])
      }
    })
  }

  InkAreas { width, height, full_area: grid.full_area(), areas }
}

// A view's pixels, row by row, where 255 is paper and 0 is solid ink.
pub data Picture { width: Side, height: Side, pixels: List<u8> }

// Draws a view, with photographs smoothed and a contrast lift for everything else. A pixel's gray
// depends only on the page, the scale and where it is on the reduced page.
pub fn Page.draw(self, scale: Scale, viewport: Viewport) -> Picture {
  pixels = drawing.draw(@runs, @photos, scale, viewport)
  Picture { width: viewport.width, height: viewport.height, pixels }
}
