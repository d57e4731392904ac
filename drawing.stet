// Draws a view in bands of rows, which are shared out among the cores.
//
// Smoothing reads the page beyond the band and the viewport, as far as it reaches, so it makes no
// difference to a pixel where their edges fall.

import ./coverage { Accumulators, Grid }
import ./geometry { Scale, Viewport }
import ./photos { Layer }
import ./runs { Runs }
import ./screens { tile_side }
import ./smoothing { Radius, Smoother }
import ./tone { Level, Leveler, solid }

// What all the bands of a view share.
type View {
  runs: read Runs,
  width: Size,
  margin: Size,  // `grid` has this many more pixels than the view on each side.
  grid: Grid,
  leveler: Leveler,
  photos: List<PhotoView>,
}

// A layer of photographs. Measuring its tiles as if they were ink gives their share of each pixel.
type PhotoView { tiles: read Runs, grid: Grid, radius: Radius }

// A layer's share of each pixel in a row, and the start and end of each span where that isn't 0.
type PhotoRow { photo: read PhotoView, shares: List<Level>, spans: List<(Int, Int)> }

// Returns a view's grays, row by row.
pub fn draw(runs: Runs, layers: [Layer], scale: Scale, viewport: Viewport) -> List<u8> {
  var pixels = List.filled(viewport.width * viewport.height, u8(255))
  (left, top) = (max(viewport.x, 0), max(viewport.y, 0))
  right = min(viewport.x + viewport.width, scale.reduce(runs.width))
  bottom = min(viewport.y + viewport.height, scale.reduce(runs.height()))
  if left >= right or top >= bottom { return pixels }

  view = View.new(runs, layers, scale, left, right - left)
  stride = viewport.width
  band_height = max(32, 4 * view.margin)
  edit on_page = pixels[(top - viewport.y) * stride..(bottom - viewport.y) * stride]
  on_page.parallel_chunks(band_height * stride, (start, edit band) => {
    view.draw_band(top + start / stride, stride, left - viewport.x, edit band)
  })

  pixels
}

fn View.new(runs: Runs, layers: [Layer], scale: Scale, left: Int, width: Size) -> View {
  var photos = List<PhotoView>(), margin = 0
  for layer in layers {
    radius = smoothing.radius_for(layer.pitch, scale)
    grid = Grid.new(layer.tiles, scale, left, width, tile_side)
    photos.push(PhotoView { tiles: layer.tiles, grid, radius })
    margin = max(margin, radius)
  }

  grid = Grid.new(runs, scale, left - margin, width + 2 * margin)
  View { runs, width, margin, grid, leveler: Leveler.new(grid.full_area()), photos }
}

// Returns the levels of ink in a range of rows, with the margins.
fn View.measure(self, top: Int, bottom: Int) -> List<Level> {
  stride = @width + 2 * @margin
  var levels = List<Level>.filled((bottom - top) * stride, 0), accumulators = @grid.accumulators()
  for y in top..bottom {
    edit row = levels.chunk(y - top, stride)
    @grid.measure_row(@runs, y, edit accumulators, edit row, area => @leveler.level(area))
  }

  levels
}

// Draws rows from `top` down. In each row of `out`, the view's pixels start at `indent`.
fn View.draw_band(self, top: Int, out_stride: Size, indent: Size, edit out: [u8]) {
  height = out.size / out_stride
  var photo_rows = List<PhotoRow>()
  for photo in @photos {
    if photo.grid.has_ink(photo.tiles, top, top + height) {
      photo_rows.push(PhotoRow { photo, shares: List.filled(@width, 0), spans: [] })
    }
  }

  extra_rows = if photo_rows.is_empty() { 0 } else { @margin }
  levels = @measure(top - extra_rows, top + height + extra_rows)

  stride = @width + 2 * @margin
  var accumulators = @grid.accumulators(), smoother = Smoother.new(stride)
  var smoothed = List<Level>.filled(@width, 0), changes = List.filled(@width, i32(0))
  for y in 0..height {
    start = (y + extra_rows) * stride + @margin
    row = levels[start..start + @width]
    changes.fill(0)
    for edit photo_row in photo_rows {
      if y == 0 or not photo_row.photo.grid.repeats_row_above(top + y) {
        photo_row.measure(top + y, @leveler, edit accumulators)
      }

      for (from, to) in photo_row.spans {
        smoother.smooth(
          levels,
          stride,
          start + from,
          photo_row.photo.radius,
          edit smoothed[from..to],
        )
        shares = photo_row.shares[from..to]
        add_changes(row[from..to], smoothed[from..to], shares, edit changes[from..to])
      }
    }

    shade(row, changes, edit out[y * out_stride + indent..][..@width])
  }
}

fn PhotoRow.measure(edit self, y: Int, leveler: Leveler, edit accumulators: Accumulators) {
  @photo.grid.measure_row(
    @photo.tiles,
    y,
    edit accumulators,
    edit @shares,
    area => leveler.level(area),
  )
  @spans.clear()
  var end = 0
  while @shares[end..].find_where(share => share > 0) is some(gap) {
    decreases @shares.size - end

    start = end + gap
    end = start + (@shares[start..].find_where(share => share == 0) else { @shares.size - start })
    @spans.push((start, end))
  }
}

// Records how a photograph's share of each pixel changes it from what it would be as text.
simd fn add_changes(levels: [Level], smoothed: [Level], shares: [Level], edit changes: [i32]) {
  require levels.size == changes.size, smoothed.size == changes.size, shares.size == changes.size

  for x in 0..changes.size {
    changes[x] += i32(shares[x]) * (i32(smoothed[x]) - i32(tone.lift(levels[x])))
  }
}

simd fn shade(levels: [Level], changes: [i32], edit out: [u8]) {
  require levels.size == out.size, changes.size == out.size

  for x in 0..out.size {
    // The shares of several layers are rounded separately, and can add up to a little over a pixel.
    level = (i32(tone.lift(levels[x])) + changes[x] / solid).clamp(0, solid)
    out[x] = tone.gray(u16(level))
  }
}
