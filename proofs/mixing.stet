// Why each pixel that's drawn has the gray that belongs to its place on the reduced page.

part of drawing

spec fn View.columns(self) -> Columns {
  Columns { photos: @photos, page: @grid.page(), x: @left, width: @width }
}

// Says whether its margin is wide enough for the photographs in a range of rows.
spec fn View.has_margin_for(self, top: Int, bottom: Int) -> Bool {
  every y in top..bottom { @columns().has_none_above(@largest, y) }
}

// Returns the ith gray in rows that start at `top`, where there's paper beside the view.
spec fn View.gray_in_rows(self, top: Int, stride: Int, indent: Int, i: Int) -> u8 {
  opaque

  (x, y) = (i % max(stride, 1) - indent, top + i / max(stride, 1))
  if 0 <= x < @width { shown_at(@photos, @grid.page(), @grays, @left + x, y) } else { 255 }
}

proof fn pixel_is_placed(
  runs: Runs,
  photos: PageMap,
  scale: Scale,
  grays: Grays?,
  viewport: Viewport,
  width: Int,
  height: Int,
  i: Int,
) {
  require (width - 1) * scale.source < runs.width * scale.output <= width * scale.source
  require (height - 1) * scale.source < runs.height * scale.output <= height * scale.source
  require 0 <= i < viewport.width * viewport.height

  spec x = viewport.column_of(i)
  spec y = viewport.row_of(i)
  claim 0 <= x - viewport.x < viewport.width, 0 <= y - viewport.y < viewport.height
  claim gray_at(runs, photos, scale, grays, x, y)
    == if 0 <= x < width and 0 <= y < height {
      shown_at(photos, Reduced.of(runs.rows, scale), grays, x, y)
    } else {
      255
    }
}

proof fn pixel_is_in_rows(view: View, viewport: Viewport, top: Int, bottom: Int, i: Int) {
  require 0 <= i, viewport.width > 0, viewport.y <= top

  spec x = viewport.column_of(i)
  spec y = viewport.row_of(i)
  spec first = (top - viewport.y) * viewport.width
  claim (first <= i < (bottom - viewport.y) * viewport.width) == (top <= y < bottom)
  claim if top <= y {
    view.gray_in_rows(top, viewport.width, view.left - viewport.x, i - first)
      == if 0 <= x - view.left < view.width {
        shown_at(view.photos, view.grid.page(), view.grays, x, y)
      } else {
        255
      }
  }
}

proof fn index_splits(stride: Int, across: Int, down: Int, i: Int) {
  require 0 <= across < stride, 0 <= down, i == down * stride + across

  claim i / stride == down, i % stride == across
}

proof fn band_is_in_rows(view: View, top: Int, stride: Int, indent: Int, start: Int, i: Int) {
  require stride > 0, start >= 0, start % stride == 0, i >= 0

  claim view.gray_in_rows(top + start / stride, stride, indent, i)
    == view.gray_in_rows(top, stride, indent, start + i)

  index_splits(stride, i % stride, start / stride + i / stride, start + i)
}

spec fn View.has_drawn(self, top: Int, stride: Int, indent: Int, count: Int, out: [u8]) -> Bool {
  every i, gray in out {
    gray == if i < count * stride { @gray_in_rows(top, stride, indent, i) } else { 255 }
  }
}

proof fn row_is_drawn(
  view: View,
  top: Int,
  stride: Int,
  indent: Int,
  count: Int,
  before: [u8],
  out: [u8],
) {
  spec row = Row { view: view.columns(), y: top + count }
  spec first = count * stride + indent

  require view.has_drawn(top, stride, indent, count, before),
    0 <= count,
    0 <= indent,
    indent + view.width <= stride
  require out.size == before.size
  require every i, gray in out {
    gray == if 0 <= i - first < view.width { row.shown(view.grays, i - first) } else { before[i] }
  }

  claim view.has_drawn(top, stride, indent, count + 1, out)
}

spec fn Mixer.is_ready(self, width: Int, margin: Int) -> Bool {
  @margin == margin and @changes.size == width and every change in @changes { change == 0 }
}

// A row of a view. Its pixels count from the view's left edge.
spec data Row { view: Columns, y: Int }

spec fn Row.gray(self, x: Int) -> u8 { mixed_at(@view.photos, @view.page, @view.x + x, @y) }

spec fn Row.shown(self, grays: Grays?, x: Int) -> u8 {
  shown_at(@view.photos, @view.page, grays, @view.x + x, @y)
}

spec fn Row.radius(self, spacing: Int) -> smoothing.Radius {
  radius_at(spacing, @view.page.source, @view.page.output)
}

spec fn Row.smoothed(self, spacing: Int, x: Int) -> Level {
  smoothed_at(@view.page, @view.x + x, @y, @radius(spacing))
}

spec fn Row.effect(self, spacing: Int, x: Int) -> Int {
  effect_at(@view.page, @view.x + x, @y, spacing)
}

spec fn Row.has_levels(self, levels: [Level]) -> Bool {
  levels.size == @view.width
    and every x, level in levels { level == level_at(@view.page, @view.x + x, @y) }
}

// Says whether a window has all that it takes to smooth the row's portions.
spec fn Row.is_in(self, window: Window, margin: Int, portions: [Portion]) -> Bool {
  window.page == @view.page
    and window.x == @view.x - margin
    and window.width == @view.width + 2 * margin
    and window.has_rows(@y - window.reach, @y + window.reach + 1)
    and every portion in portions { @radius(portion.spacing) <= min(window.reach, margin) }
}

proof fn portions_are_in_reach(view: View, portions: [Portion], y: Int, largest: Int, reach: Int) {
  spec row = Row { view: view.columns(), y }

  require view.columns().has_none_above(largest, y), 0 <= largest
  require view.columns().has_none_above(view.largest, y)
  require if largest == 0 {
    portions.size == 0
  } else {
    reach == row.radius(largest) and view.columns().has_portions(portions, y)
  }

  claim view.columns().has_portions(portions, y)
  claim every portion in portions { row.radius(portion.spacing) <= min(reach, view.margin) }

  prove every portion in portions { row.radius(portion.spacing) <= min(reach, view.margin) } by {
    prove view.columns().share(portion.spacing, portion.from, y) > 0
    smoothing.coarser_dots_are_smoothed_more(
      portion.spacing, largest, view.scale.source, view.scale.output,
    )
    smoothing.coarser_dots_are_smoothed_more(
      portion.spacing, view.largest, view.scale.source, view.scale.output,
    )
  }
}

spec fn follow_on(portions: [Portion], from: Int, to: Int) -> Bool {
  0 <= from < to <= portions.size and every i in from..to {
    portions[i].spacing == portions[from].spacing
      and portions[from].from <= portions[i].from
      and portions[i].to <= portions[to - 1].to
  }
}

spec fn mixes(portion: Portion, x: Int) -> Bool {
  portion.share < solid and portion.from <= x < portion.to
}

spec fn is_mixed(portions: [Portion], x: Int) -> Bool {
  any portion in portions { mixes(portion, x) }
}

// Returns how the portions that are only partly photograph change a pixel.
spec fn Row.change(self, portions: [Portion], x: Int) -> Int {
  portions.sum(portion => if mixes(portion, x) {
    portion.share * @effect(portion.spacing, x)
  } else {
    0
  })
}

// Says whether the first few portions are drawn or noted. Any pixel that isn't right yet has a
// portion still to come, or is waiting to be mixed.
spec fn Row.has_added(self, portions: [Portion], count: Int, changes: [i32], grays: [u8]) -> Bool {
  0 <= count <= portions.size
    and changes.size == @view.width
    and grays.size == @view.width
    and (every x, change in changes { change == @change(portions[..count], x) })
    and every x, gray in grays {
      gray == @gray(x)
        or is_mixed(portions, x)
        or any i in count..portions.size { portions[i].from <= x < portions[i].to }
    }
}

spec fn Row.adds(
  self,
  portion: Portion,
  had_changes: [i32],
  had_grays: [u8],
  changes: [i32],
  grays: [u8],
) -> Bool {
  changes.size == had_changes.size
    and grays.size == had_grays.size
    and (every x, change in changes {
      change
        == had_changes[x]
          + if mixes(portion, x) { portion.share * @effect(portion.spacing, x) } else { 0 }
    })
    and every x, gray in grays {
      gray
        == if portion.share == solid and portion.from <= x < portion.to {
          tone.gray(@smoothed(portion.spacing, x))
        } else {
          had_grays[x]
        }
    }
}

// With at most one spacing under a pixel, that's all that changes it.
pub proof fn change_has_one_spacing(
  photos: PageMap,
  page: Reduced,
  x: Int,
  y: Int,
  only: Int,
  spacing: Int,
) {
  require every other in 1..spacing + 1 {
    other == only or share_at(photos, page, other, x, y) == 0
  }

  decreases max(spacing, 0)

  claim change_at(photos, page, x, y, spacing)
    == if 1 <= only <= spacing {
      share_at(photos, page, only, x, y) * effect_at(page, x, y, only)
    } else {
      0
    }

  if spacing > 0 {
    change_has_one_spacing(photos, page, x, y, only, spacing - 1)
  }
}

pub proof fn text_is_lifted(photos: PageMap, page: Reduced, x: Int, y: Int) {
  require every spacing in 1..max_spacing + 1 { share_at(photos, page, spacing, x, y) == 0 }

  claim mixed_at(photos, page, x, y) == tone.gray(tone.lift(level_at(page, x, y)))

  change_has_one_spacing(photos, page, x, y, 0, max_spacing)
}

pub proof fn grays_agree(a: PageMap, b: PageMap, page: Reduced, x: Int, y: Int, spacing: Int) {
  require every each in 1..spacing + 1 {
    share_at(a, page, each, x, y) == share_at(b, page, each, x, y)
  }

  decreases max(spacing, 0)

  claim change_at(a, page, x, y, spacing) == change_at(b, page, x, y, spacing)
  claim if spacing == max_spacing { mixed_at(a, page, x, y) == mixed_at(b, page, x, y) }

  if spacing > 0 { grays_agree(a, b, page, x, y, spacing - 1) }
}

// A share that rounds to a whole pixel leaves too little for any other.
proof fn whole_share_is_alone(
  photos: PageMap,
  page: Reduced,
  x: Int,
  y: Int,
  spacing: Int,
  other: Int,
) {
  require share_at(photos, page, spacing, x, y) == solid, other != spacing

  claim share_at(photos, page, other, x, y) == 0

  (own, rest) =
    (shares.photo_area(photos, page, spacing, x, y), shares.photo_area(photos, page, other, x, y))
  full_area = page.source * page.source
  prove own + rest <= full_area by {
    shares.areas_fit(photos, page, spacing, other, x, y, shares.end_under(page, y))
  }

  tone.product_is_near(own + rest, full_area)
}

pub proof fn photo_is_smoothed(photos: PageMap, page: Reduced, x: Int, y: Int, spacing: Int) {
  require 1 <= spacing <= max_spacing, share_at(photos, page, spacing, x, y) == solid

  claim mixed_at(photos, page, x, y)
    == tone.gray(smoothed_at(page, x, y, radius_at(spacing, page.source, page.output)))

  prove every other in 1..max_spacing + 1 {
    other == spacing or share_at(photos, page, other, x, y) == 0
  } by {
    whole_share_is_alone(photos, page, x, y, spacing, other)
  }

  change_has_one_spacing(photos, page, x, y, spacing, max_spacing)
}

proof fn text_is_drawn(row: Row, portions: [Portion], levels: [Level], grays: [u8]) {
  require row.view.has_portions(portions, row.y), row.has_levels(levels), grays.size == levels.size
  require every x, gray in grays { gray == tone.gray(tone.lift(levels[x])) }

  claim every x, gray in grays {
    gray == row.gray(x) or any i in 0..portions.size { portions[i].from <= x < portions[i].to }
  }

  prove every x, gray in grays {
    gray == row.gray(x) or any i in 0..portions.size { portions[i].from <= x < portions[i].to }
  } by {
    text_is_lifted(row.view.photos, row.view.page, row.view.x + x, row.y)
  }
}

proof fn portion_is_added(
  row: Row,
  portions: [Portion],
  i: Int,
  had_changes: [i32],
  had_grays: [u8],
  changes: [i32],
  grays: [u8],
) {
  require row.view.are_true(portions, row.y),
    0 <= i < portions.size,
    row.has_added(portions, i, had_changes, had_grays)
  require row.adds(portions[i], had_changes, had_grays, changes, grays)

  claim row.has_added(portions, i + 1, changes, grays)

  portion = portions[i]
  prove every x in portion.from..portion.to {
    grays[x] == row.gray(x) or is_mixed(portions, x)
  } by {
    photo_is_smoothed(row.view.photos, row.view.page, row.view.x + x, row.y, portion.spacing)
  }
}

// Returns how the portions up to a spacing change a pixel, taken a spacing at a time.
spec fn Row.change_by_spacing(self, portions: [Portion], x: Int, spacing: Int) -> Int {
  if spacing <= 0 { return 0 }
  @change_by_spacing(portions, x, spacing - 1)
    + shares.share_in(portions, spacing, x) * @effect(spacing, x)
}

proof fn one_more_portion(row: Row, portions: [Portion], last: Portion, x: Int, spacing: Int) {
  decreases max(spacing, 0)

  claim row.change_by_spacing([], x, spacing) == 0
  claim row.change_by_spacing(portions + [last], x, spacing)
    == row.change_by_spacing(portions, x, spacing)
      + if last.spacing <= spacing and last.from <= x < last.to {
        last.share * row.effect(last.spacing, x)
      } else {
        0
      }

  if spacing > 0 { one_more_portion(row, portions, last, x, spacing - 1) }
}

proof fn change_goes_by_spacing(row: Row, portions: [Portion], x: Int) {
  require every portion in portions { portion.share < solid or not portion.from <= x < portion.to }
  decreases portions.size

  claim row.change(portions, x) == row.change_by_spacing(portions, x, max_spacing)

  if portions.size == 0 {} else {
    (rest, last) = (portions[..portions.size - 1], portions[portions.size - 1])
    change_goes_by_spacing(row, rest, x)
    one_more_portion(row, rest, last, x, max_spacing)
  }
}

proof fn change_is_by_shares(row: Row, portions: [Portion], x: Int, spacing: Int) {
  require row.view.has_portions(portions, row.y),
    0 <= x < row.view.width,
    0 <= spacing <= max_spacing
  decreases spacing

  claim row.change_by_spacing(portions, x, spacing)
    == change_at(row.view.photos, row.view.page, row.view.x + x, row.y, spacing)

  if spacing > 0 {
    change_is_by_shares(row, portions, x, spacing - 1)
    prove shares.share_in(portions, spacing, x) == row.view.share(spacing, x, row.y)
  }
}

proof fn part_is_mixed(row: Row, portions: [Portion], portion: Portion, x: Int) {
  require row.view.has_portions(portions, row.y), portions.has(portion), mixes(portion, x)

  claim row.gray(x) == tone.gray(
    u16(
      (lifted_at(row.view.page, row.view.x + x, row.y) + row.change(portions, x) / solid).clamp(
        0,
        solid,
      )
    )
  )

  prove every other in portions { other.share < solid or not other.from <= x < other.to } by {
    whole_share_is_alone(
      row.view.photos,
      row.view.page,
      row.view.x + x,
      row.y,
      other.spacing,
      portion.spacing,
    )
  }

  change_goes_by_spacing(row, portions, x)
  change_is_by_shares(row, portions, x, max_spacing)
}

spec fn is_covered(portions: [Portion], x: Int) -> Bool {
  any portion in portions { portion.from <= x < portion.to }
}

// Says whether a row's full grays have been dithered under some portions, and rounded elsewhere.
spec fn are_limited(
  grays: Grays,
  portions: [Portion],
  left: Int,
  y: Int,
  full: [u8],
  out: [u8],
) -> Bool {
  out.size == full.size and every x, gray in out {
    gray
      == if is_covered(portions, x) {
        grays.dithered(full[x], left + x, y)
      } else {
        grays.rounded(full[x])
      }
  }
}

proof fn portions_cover_photos(row: Row, portions: [Portion], x: Int) {
  require row.view.has_portions(portions, row.y), 0 <= x < row.view.width

  claim is_covered(portions, x) == has_photo(row.view.photos, row.view.page, row.view.x + x, row.y)
}

proof fn row_is_limited(row: Row, grays: Grays?, portions: [Portion], full: [u8], out: [u8]) {
  require row.view.has_portions(portions, row.y), full.size == row.view.width
  require every x, gray in full { gray == row.gray(x) }
  require if grays is some(few) {
    are_limited(few, portions, row.view.x, row.y, full, out)
  } else {
    out == full
  }

  claim every x, gray in out { gray == row.shown(grays, x) }

  prove every x, gray in out { gray == row.shown(grays, x) } by {
    portions_cover_photos(row, portions, x)
  }
}
