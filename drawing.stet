// Draws a view in bands of rows, which are shared out among the cores.
//
// Smoothing reads the page beyond the band and the viewport, as far as it reaches, so it makes no
// difference to a pixel where their edges fall.

import ./coverage { Grid, Meter }
import ./geometry { Scale, Side, Viewport }
import ./photo_map { PhotoMap }
import ./runs { Runs }
import ./shares { Portion, Shares }
import ./smoothing { Smoother, Window }
import ./tone { Level, Leveler, solid }

// What all the bands of a view share.
type View {
  photos: read PhotoMap,
  scale: Scale,
  left: Int,
  width: Side,
  margin: Size,  // `grid` has this many more pixels than the view on each side.
  grid: Grid,
}
  claim @grid.width == @width + 2 * @margin,
    @grid.page().source == @scale.source,
    @grid.page().output == @scale.output

// Returns a view's grays, row by row.
pub fn draw(runs: Runs, photos: PhotoMap, scale: Scale, viewport: Viewport) -> List<u8> {
  var pixels = List.filled(viewport.width * viewport.height, u8(255))
  (left, top) = (max(viewport.x, 0), max(viewport.y, 0))
  right = min(viewport.x + viewport.width, scale.reduce(runs.width))
  bottom = min(viewport.y + viewport.height, scale.reduce(runs.height))
  if left >= right or top >= bottom { return pixels }

  margin = smoothing.radius_for(photos.largest_pitch, scale)
  grid = Grid.new(runs, scale, left - margin, right - left + 2 * margin)
  view = View { photos, scale, left, width: right - left, margin, grid }
  stride = viewport.width

  // Sixteen bands share out evenly, and a band measures its margins again, so it mustn't be thin.
  band_height = max((bottom - top).ceil_div(16).clamp(32, 128), 4 * margin)
  edit on_page = pixels[(top - viewport.y) * stride..(bottom - viewport.y) * stride]
  on_page.parallel_chunks(band_height * stride, (start, edit band) => {
    view.draw_band(top + start / stride, stride, left - viewport.x, edit band)
  })

  pixels
}

// Draws rows from `top` down. In each row of `out`, the view's pixels start at `indent`.
fn View.draw_band(self, top: Int, out_stride: Size, indent: Size, edit out: [u8]) {
  bottom = top + out.size / out_stride
  var shares = Shares.new(@photos, @scale, @left, @width, proof_only(@grid.page()))
  reach = shares.largest_pitch(top, bottom).map(pitch => smoothing.radius_for(pitch, @scale)) else 0

  leveler = Leveler.new(@grid.full_area())
  var meter = Meter.new(@grid, top - reach, bottom + reach)
  var window = Window.new(@width + 2 * @margin, reach, proof_only(@grid.page()), @grid.x)
  var mixer = Mixer.new(@width, @margin)
  for y in top - 2 * reach..bottom {
    invariant meter.next == @grid.line(y + reach)
    invariant window.page == @grid.page(), window.x == @grid.x, window.width == @grid.width

    window.add_row(y + reach, edit meter, leveler)
    if y < top { continue }

    if reach > 0 and (y == top or not shares.repeats_row_above(y)) { shares.measure(y) }
    edit grays = out[(y - top) * out_stride + indent..][..@width]
    shade(window.levels_of(y)[@margin..][..@width], edit grays, tone.lift)
    mixer.add_photos(window, y, @scale, shares.portions, edit grays)
  }
}

// The scratch space for putting the photographs in a row.
type Mixer {
  margin: Size,
  smoother: Smoother,
  changes: List<i32>,  // How photographs change each pixel from text. It's all zeros between rows.
}

fn Mixer.new(width: Size, margin: Size) -> Mixer {
  Mixer { margin, smoother: Smoother.new(width + 2 * margin), changes: List.filled(width, i32(0)) }
}

// Redraws the pixels of row y that are over photographs.
fn Mixer.add_photos(
  edit self,
  window: Window,
  y: Int,
  scale: Scale,
  portions: [Portion],
  edit grays: [u8],
) {
  levels = window.levels_of(y)[@margin..]
  var rest = portions
  while rest is [first, ..] {
    var count = 1
    while count < rest.size
        and rest[count].pitch == first.pitch
        and rest[count].from == rest[count - 1].to {
      count += 1
    }

    radius = smoothing.radius_for(first.pitch, scale)
    @smoother.smooth(window, @margin + first.from, y, rest[count - 1].to - first.from, radius)
    for Portion { from, to, share, .. } in rest[..count] {
      own = @smoother.smoothed[from - first.from..to - first.from]
      if share == solid {
        shade(own, edit grays[from..to], level => level)
      } else {
        add_changes(levels[from..to], own, share, edit @changes[from..to])
      }
    }

    rest = rest[count..]
  }

  for Portion { from, to, share, .. } in portions {
    if share < solid {
      mix(levels[from..to], @changes[from..to], edit grays[from..to])
    }
  }

  for Portion { from, to, share, .. } in portions {
    if share < solid { @changes[from..to].fill(0) }
  }
}

// Turns levels into grays, by way of a curve.
simd fn shade(levels: [Level], edit out: [u8], curve: fn(Level) -> Level) {
  require levels.size == out.size

  if out.size < 64 {
    for x in 0..out.size { out[x] = tone.gray(curve(levels[x])) }
    return
  }

  // Whole vectors are quickest, so the last one overlaps the one before it.
  for group in 0..out.size.ceil_div(64) {
    at = min(64 * group, out.size - 64)
    var grays = [u8(0); 64]
    for k in 0..64 { grays[k] = tone.gray(curve(levels[at + k])) }
    out[at..at + 64].copy_from(grays)
  }
}

// Records how a photograph's share of each pixel changes it from what it would be as text.
simd fn add_changes(levels: [Level], smoothed: [Level], share: Level, edit changes: [i32]) {
  require levels.size == changes.size, smoothed.size == changes.size

  for x in 0..changes.size {
    changes[x] += i32(share) * (i32(smoothed[x]) - i32(tone.lift(levels[x])))
  }
}

simd fn mix(levels: [Level], changes: [i32], edit out: [u8]) {
  require levels.size == out.size, changes.size == out.size

  for x in 0..out.size {
    // The shares of several pitches are rounded separately, and can add up to a little over a
    // pixel.
    level = (i32(tone.lift(levels[x])) + changes[x] / solid).clamp(0, solid)
    out[x] = tone.gray(u16(level))
  }
}
