// Draws a view in bands of rows, which are shared out among the cores.
//
// Smoothing reads the page beyond the band and the viewport, as far as it reaches, so it makes no
// difference to a pixel where their edges fall.

part proofs/mixing

import ./coverage { Grid, Meter }
import ./geometry { Scale, Side, Viewport }
import ./grays { Grays }
import ./ink { Reduced }
import ./page_map { PageMap }
import ./rects { Rect }
import ./runs { Runs }
import ./screens { max_spacing }
import ./shares { Columns, Portion, Shares, share_at }
import ./smoothing { Smoother, Window, radius_at, smoothed_at }
import ./tone { Level, Leveler, level_at, solid }

// Returns the gray of pixel (x, y) of the reduced page. No viewport comes into it.
pub spec fn gray_at(
  runs: Runs,
  photos: PageMap,
  scale: Scale,
  grays: Grays?,
  x: Int,
  y: Int,
) -> u8 {
  opaque

  is_on_page = 0 <= x * scale.source < runs.width * scale.output
    and 0 <= y * scale.source < runs.height * scale.output
  if is_on_page { shown_at(photos, Reduced.of(runs.rows, scale), grays, x, y) } else { 255 }
}

// In a view with fewer grays, a pixel's full gray is dithered or rounded.
pub spec fn shown_at(photos: PageMap, page: Reduced, grays: Grays?, x: Int, y: Int) -> u8 {
  opaque

  full = mixed_at(photos, page, x, y)
  few = grays else return full
  if has_photo(photos, page, x, y) { few.dithered(full, x, y) } else { few.rounded(full) }
}

// Says whether any share of a pixel is over a photograph.
pub spec fn has_photo(photos: PageMap, page: Reduced, x: Int, y: Int) -> Bool {
  any spacing in 1..max_spacing + 1 { share_at(photos, page, spacing, x, y) > 0 }
}

// A pixel is lifted as text, and then each photograph's share of it is smoothed instead.
pub spec fn mixed_at(photos: PageMap, page: Reduced, x: Int, y: Int) -> u8 {
  opaque

  level = lifted_at(page, x, y) + change_at(photos, page, x, y, max_spacing) / solid
  tone.gray(u16(level.clamp(0, solid)))
}

pub spec fn lifted_at(page: Reduced, x: Int, y: Int) -> Int { tone.lift(level_at(page, x, y)) }

// Returns how the photographs up to a spacing change a pixel from text.
pub spec fn change_at(photos: PageMap, page: Reduced, x: Int, y: Int, spacing: Int) -> Int {
  if spacing <= 0 { return 0 }
  change_at(photos, page, x, y, spacing - 1)
    + share_at(photos, page, spacing, x, y) * effect_at(page, x, y, spacing)
}

pub spec fn effect_at(page: Reduced, x: Int, y: Int, spacing: Int) -> Int {
  opaque

  smoothed_at(page, x, y, radius_at(spacing, page.source, page.output)) - lifted_at(page, x, y)
}

// What all the bands of a view share.
type View {
  photos: read PageMap,
  scale: Scale,
  grays: Grays?,
  left: Int,
  width: Side,
  margin: Size,  // `grid` has this many more pixels than the view on each side.
  grid: Grid,
  largest: ProofOnly<Int>,  // The spacing that the margin is for.
}
  claim @grid.page().source == @scale.source, @grid.page().output == @scale.output
  claim @grid.x == @left - @margin, @grid.width == @width + 2 * @margin
  claim @margin == radius_at(@largest, @scale.source, @scale.output)

// Returns a view's grays, row by row.
pub fn draw(
  runs: Runs,
  photos: PageMap,
  scale: Scale,
  viewport: Viewport,
  grays: Grays? = none,
) -> List<u8> {
  claim result.size == viewport.width * viewport.height
  claim every i, gray in result {
    gray == gray_at(runs, photos, scale, grays, viewport.column_of(i), viewport.row_of(i))
  }

  var pixels = List.filled(viewport.width * viewport.height, u8(255))
  (left, top) = (max(viewport.x, 0), max(viewport.y, 0))
  (page_width, page_height) = (scale.reduce(runs.width), scale.reduce(runs.height))
  right = min(viewport.x + viewport.width, page_width)
  bottom = min(viewport.y + viewport.height, page_height)
  if left < right and top < bottom {
    beneath = Rect.beneath(scale, left, top, right, bottom)
    largest = photos.largest_spacing_near(beneath)
    margin = smoothing.radius_for(largest, scale)
    grid = Grid.new(runs, scale, left - margin, right - left + 2 * margin)
    view = View {
      photos,
      scale,
      grays,
      left,
      width: right - left,
      margin,
      grid,
      largest: proof_only(largest),
    }

    proof shares.fine_rows_have_none(view.columns(), largest, beneath, top, bottom)
    (first, end) = ((top - viewport.y) * viewport.width, (bottom - viewport.y) * viewport.width)
    view.draw_rows(top, bottom - top, viewport.width, left - viewport.x, edit pixels[first..end])
    prove every i, gray in pixels {
      gray == gray_at(runs, photos, scale, grays, viewport.column_of(i), viewport.row_of(i))
    } by {
      pixel_is_placed(runs, photos, scale, grays, viewport, page_width, page_height, i)
      pixel_is_in_rows(view, viewport, top, bottom, i)
    }
  } else {
    prove every i, gray in pixels {
      gray == gray_at(runs, photos, scale, grays, viewport.column_of(i), viewport.row_of(i))
    }
  }

  pixels
}

// Draws `count` rows from `top` down. In each row of `out`, the view's pixels start at `indent`.
fn View.draw_rows(self, top: Int, count: Size, stride: Side, indent: Size, edit out: [u8]) {
  proved require stride > 0,
    indent + @width <= stride,
    out.size == count * stride,
    every gray in out { gray == 255 }
  proved require @has_margin_for(top, top + count)
  claim every i, gray in out { gray == @gray_in_rows(top, stride, indent, i) }

  // Sixteen bands share out evenly, and a band measures its margins again, so it mustn't be thin.
  band_height = max(count.ceil_div(16).clamp(32, 128), 4 * @margin)
  out.parallel_chunks(band_height * stride, (start, edit band) => {
    invariant every i, gray in out {
      gray == if i < start { @gray_in_rows(top, stride, indent, i) } else { 255 }
    }

    prove start % stride == 0 and band.size % stride == 0
    prove start / stride + band.size / stride <= count
    @draw_band(top + start / stride, stride, indent, edit band)
    prove every i, gray in band { gray == @gray_in_rows(top, stride, indent, start + i) } by {
      band_is_in_rows(self, top, stride, indent, start, i)
    }
  })
}

// Draws some of those rows.
fn View.draw_band(self, top: Int, out_stride: Side, indent: Size, edit out: [u8]) {
  spec view = @columns()
  spec is_paper = every gray in old out { gray == 255 }
  proved require out_stride > 0, indent + @width <= out_stride, out.size % out_stride == 0
  proved require @has_margin_for(top, top + out.size / out_stride)
  claim if is_paper {
    every i, gray in out { gray == @gray_in_rows(top, out_stride, indent, i) }
  }

  bottom = top + out.size / out_stride
  var shares = Shares.new(@photos, @scale, @left, @width, proof_only(@grid.page()))
  largest = shares.largest_spacing(top, bottom)
  reach = largest.map(spacing => smoothing.radius_for(spacing, @scale)) else 0

  leveler = Leveler.new(@grid.full_area())
  var meter = Meter.new(@grid, top - reach, bottom + reach)
  var window = Window.new(@width + 2 * @margin, reach, proof_only(@grid.page()), @grid.x)
  var mixer = Mixer.new(@width, @margin)
  for y in top - 2 * reach..bottom {
    invariant window.has_rows(max(y - reach, top - reach), y + reach), identical(shares.view, view)
    invariant if reach > 0 {
      y <= top or view.has_portions(shares.portions, y - 1)
    } else {
      shares.portions.size == 0
    }

    invariant not is_paper or @has_drawn(top, out_stride, indent, max(y - top, 0), out)

    window.add_row(y + reach, edit meter, leveler)
    if y < top { continue }

    if reach > 0 and (y == top or not shares.repeats_row_above(y)) { shares.measure(y) }
    proof portions_are_in_reach(self, shares.portions, y, largest else 0, reach)
    spec before = out
    edit row = out[(y - top) * out_stride + indent..][..@width]
    mixer.draw_row(window, y, @scale, shares.portions, edit row, proof_only(view))
    spec full = row
    if @grays is some(grays) { limit_grays(grays, shares.portions, @left, y, edit row) }
    proof row_is_limited(Row { view, y }, @grays, shares.portions, full, row)
    proof if is_paper {
      row_is_drawn(self, top, out_stride, indent, y - top, before, out)
    }
  }
}

// Dithers the photographs in a row that starts at (left, y), and rounds the rest. A gray that's
// allowed is never changed, so a pixel that's been dithered can be gone over again.
fn limit_grays(grays: Grays, portions: [Portion], left: Int, y: Int, edit row: [u8]) {
  claim are_limited(grays, portions, left, y, old row, row)

  for i, portion in portions {
    invariant every x, gray in row {
      gray
        == if is_covered(portions[..i], x) {
          grays.dithered(old row[x], left + x, y)
        } else {
          old row[x]
        }
    }

    grays.dither_row(edit row[portion.from..portion.to], left + portion.from, y)
  }

  grays.round_row(edit row)
}

// The scratch space for putting the photographs in a row.
type Mixer {
  margin: Size,
  smoother: Smoother,
  changes: List<i32>,  // How photographs change each pixel from text. It's all zeros between rows.
}

fn Mixer.new(width: Size, margin: Size) -> Mixer {
  claim result.is_ready(width, margin)

  Mixer { margin, smoother: Smoother.new(width + 2 * margin), changes: List.filled(width, i32(0)) }
}

// Draws row y as text, and then redraws the pixels that are over photographs.
fn Mixer.draw_row(
  edit self,
  window: Window,
  y: Int,
  scale: Scale,
  portions: [Portion],
  edit grays: [u8],
  view: ProofOnly<Columns>,
) {
  spec row = Row { view, y }
  proved require @is_ready(view.width, @margin),
    grays.size == view.width,
    view.has_portions(portions, y)
  proved require row.is_in(window, @margin, portions),
    view.page.source == scale.source,
    view.page.output == scale.output
  claim @is_ready(view.width, old @margin), every x, gray in grays { gray == row.gray(x) }

  levels = window.levels_of(y)[@margin..][..grays.size]
  shade(levels, edit grays, tone.lift)
  proof text_is_drawn(row, portions, levels, grays)

  var done: Size = 0
  while done < portions.size {
    // A pixel that isn't right yet has a portion still to come, or is waiting to be mixed.
    invariant done <= portions.size, row.has_added(portions, done, @changes, grays)

    // Portions that follow on from each other, with one spacing, are smoothed together.
    first = portions[done]
    var end = done + 1
    while end < portions.size
        and portions[end].spacing == first.spacing
        and portions[end].from == portions[end - 1].to {
      invariant done < end <= portions.size, follow_on(portions, done, end)

      end += 1
    }

    radius = smoothing.radius_for(first.spacing, scale)
    count = portions[end - 1].to - first.from
    prove window.surrounds(@margin + first.from, y, count, radius)
    @smoother.smooth(window, @margin + first.from, y, count, radius)
    for i in done..end {
      invariant row.has_added(portions, i, @changes, grays)

      portion = portions[i]
      own = @smoother.smoothed[portion.from - first.from..portion.to - first.from]
      spec (had_changes, had_grays) = (@changes, grays)
      add_portion(portion, levels, own, edit @changes, edit grays, proof_only(row))
      proof portion_is_added(row, portions, i, had_changes, had_grays, @changes, grays)
    }

    done = end
  }

  mix_portions(portions, levels, @changes, edit grays, proof_only(row))
  clear_changes(portions, edit @changes)
}

// Draws a portion that's all photograph, or else notes how it changes its pixels.
inline fn add_portion(
  portion: Portion,
  levels: [Level],
  smoothed: [Level],
  edit changes: [i32],
  edit grays: [u8],
  row: ProofOnly<Row>,
) {
  proved require row.has_levels(levels),
    every i, level in smoothed { level == row.smoothed(portion.spacing, portion.from + i) }
  claim row.adds(portion, old changes, old grays, changes, grays)

  Portion { from, to, share, .. } = portion
  if share == solid {
    shade(smoothed, edit grays[from..to], level => level)
  } else {
    add_changes(levels[from..to], smoothed, share, edit changes[from..to])
    prove every x in from..to {
      changes[x] == old changes[x] + share * row.effect(portion.spacing, x)
    }
  }
}

// Redraws the pixels that are only partly over a photograph.
inline fn mix_portions(
  portions: [Portion],
  levels: [Level],
  changes: [i32],
  edit grays: [u8],
  row: ProofOnly<Row>,
) {
  proved require row.view.has_portions(portions, row.y), row.has_levels(levels)
  proved require row.has_added(portions, portions.size, changes, grays)
  claim every x, gray in grays { gray == row.gray(x) }

  for i, portion in portions {
    invariant every x, gray in grays {
      gray == row.gray(x) or (gray == old grays[x] and not is_mixed(portions[..i], x))
    }

    Portion { from, to, share, .. } = portion
    if share < solid {
      mix(levels[from..to], changes[from..to], edit grays[from..to])
      prove every x in from..to { grays[x] == row.gray(x) } by {
        part_is_mixed(row, portions, portion, x)
      }
    }
  }
}

inline fn clear_changes(portions: [Portion], edit changes: [i32]) {
  claim every x, change in changes {
    change == 0 or (change == old changes[x] and not is_mixed(portions, x))
  }

  for portion in portions {
    if portion.share < solid { changes[portion.from..portion.to].fill(0) }
  }
}

// Turns levels into grays, by way of a curve.
simd fn shade(levels: [Level], edit out: [u8], curve: fn(Level) -> Level) {
  require levels.size == out.size
  claim every x, gray in out { gray == tone.gray(curve(levels[x])) }

  if out.size < 64 {
    for x in 0..out.size { out[x] = tone.gray(curve(levels[x])) }
    return
  }

  // Whole vectors are quickest, so the last one overlaps the one before it.
  for group in 0..out.size.ceil_div(64) {
    at = min(64 * group, out.size - 64)
    var grays = [u8(0); 64]
    for k in 0..64 { grays[k] = tone.gray(curve(levels[at + k])) }
    out[at..at + 64].copy_from(grays)
  }
}

// Records how a photograph's share of each pixel changes it from what it would be as text.
simd fn add_changes(levels: [Level], smoothed: [Level], share: Level, edit changes: [i32]) {
  require levels.size == changes.size, smoothed.size == changes.size
  claim every x, change in changes {
    change == old changes[x] + share * (Int(smoothed[x]) - tone.lift(levels[x]))
  }

  for x in 0..changes.size {
    changes[x] += i32(share) * (i32(smoothed[x]) - i32(tone.lift(levels[x])))
  }
}

simd fn mix(levels: [Level], changes: [i32], edit out: [u8]) {
  require levels.size == out.size, changes.size == out.size
  claim every x, gray in out {
    gray == tone.gray(u16((Int(tone.lift(levels[x])) + changes[x] / solid).clamp(0, solid)))
  }

  for x in 0..out.size {
    // The shares of several spacings are rounded separately, and can add up to a little over a
    // pixel.
    level = (i32(tone.lift(levels[x])) + changes[x] / solid).clamp(0, solid)
    out[x] = tone.gray(u16(level))
  }
}
