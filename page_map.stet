// Where a page's photographs are, to the pixel, once its marks have had their say.
//
// The marks are kept apart from what was found, and from each other, and are only laid over the
// area that's asked about. Cutting them all up beforehand would take a part for each crossing.

part proofs/plotting

import ./marks { Marks }
import ./photo_map { PhotoMap, Span }
import ./rects { Rect }
import ./screens { Spacing, max_spacing }
import ./tiles { tile_side }

pub data PageMap { found: PhotoMap, marks: Marks }

// Returns the spacing that a pixel is smoothed with, or none if it's text.
pub spec fn PageMap.spacing_of(self, x: Int, y: Int) -> Spacing? {
  opaque

  zone = @marks.over(x, y) else return @found.spacing_of(x, y)
  if @marks.page.has(x, y) { zone.spacing } else { none }
}

pub spec fn PageMap.has(self, spacing: Int, x: Int, y: Int) -> Bool {
  @spacing_of(x, y) is some(own) and own == spacing
}

// Says whether no pixel in an area has a spacing that's above some limit.
pub spec fn PageMap.is_as_fine_as(self, limit: Int, area: Rect) -> Bool {
  every x in area.left..area.right {
    every y in area.top..area.bottom { (@spacing_of(x, y) else 0) <= limit }
  }
}

pub fn PageMap.spacing_at(self, x: Int, y: Int) -> Spacing? {
  claim result == @spacing_of(x, y)

  pixel = Rect.of_pixel(x, y)
  zone = @marks.last_in(pixel) else return @found.spacing_at(x, y)
  if pixel.meets(@marks.page) { zone.spacing } else { none }
}

// Returns a spacing that no pixel in an area is above. It's 0 only if they're all text.
pub fn PageMap.largest_spacing_in(self, area: Rect) -> u8 {
  claim result <= max_spacing, @is_as_fine_as(result, area)

  max(@marks.largest_spacing_in(area), largest_found(@found, area))
}

// Returns a limit that's quicker to find, since it takes in all that was found on the page.
pub fn PageMap.largest_spacing_near(self, area: Rect) -> Spacing {
  claim @is_as_fine_as(result, area)

  max(@marks.largest_spacing_in(area), @found.largest_spacing)
}

fn largest_found(found: PhotoMap, area: Rect) -> u8 {
  claim result <= max_spacing, was_as_fine_as(found, result, area, area.bottom)

  var largest = u8(0)
  (first, end) = found.rows_meeting(area)
  for row in first..end {
    invariant largest <= max_spacing, was_as_fine_as(found, largest, area, row * tile_side)

    spec had = largest
    spans = found.spans_meeting(row, area)
    for i, span in spans {
      invariant had <= largest <= max_spacing, every each in spans[..i] { each.spacing <= largest }

      largest = max(largest, span.spacing)
    }
  }

  largest
}

// A rectangle that's all photograph, with one spacing.
pub data Plot { rect: Rect, spacing: Spacing }

// Counts the plots of a spacing that have a pixel.
pub spec fn count_at(plots: [Plot], spacing: Int, x: Int, y: Int) -> Int {
  plots.sum(plot => Int(plot.spacing == spacing and plot.rect.has(x, y)))
}

// Says whether each pixel of a photograph in an area is in just one plot, and no other pixel is in
// any.
pub spec fn PageMap.has_plots(self, plots: [Plot], area: Rect) -> Bool {
  opaque

  are_inside(plots, area) and every spacing: Int {
    every x: Int {
      every y: Int {
        count_at(plots, spacing, x, y) == Int(area.has(x, y) and @has(spacing, x, y))
      }
    }
  }
}

pub spec fn are_inside(plots: [Plot], area: Rect) -> Bool {
  every plot in plots { area.holds(plot.rect) and not plot.rect.is_empty() }
}

// Returns the photographs in an area, as plots that don't overlap.
pub fn PageMap.plots_in(self, area: Rect) -> List<Plot> {
  claim @has_plots(result, area)

  var plots = List<Plot>(), waiting: List<Rect> = [area]
  while waiting.pop() is some(cell) {
    decreases work_in(waiting)
    invariant @has_plots_but(plots, waiting, area)

    spec (had_plots, others) = (plots, waiting)
    if @marks.last_in(cell) is some(zone) {
      // Nothing is over the last mark, so its part of the cell is settled.
      own = zone.rect.within(cell)
      if zone.spacing is some(spacing) { add_plot(edit plots, own.within(@marks.page), spacing) }
      add_rest(edit waiting, cell, own)
      proof zone_is_plotted(self, area, cell, zone, had_plots, others, plots, waiting)
    } else {
      add_found(edit plots, @found, cell)
      proof found_is_plotted(self, area, cell, had_plots, others, plots)
    }
  }

  plots
}

// Adds what's left of a cell around a hole.
fn add_rest(edit waiting: List<Rect>, cell: Rect, hole: Rect) {
  proved require cell.holds(hole), not hole.is_empty()
  claim has_rest(old waiting, waiting, cell, hole)
  claim work_in(waiting) < work_in(old waiting) + work_for(cell)

  parts = cell.without(hole)
  proof parts_are_less_work(cell, hole)
  for k in 0..4 {
    if not parts[k].is_empty() { waiting.push(parts[k]) }
  }
}

fn add_found(edit plots: List<Plot>, found: PhotoMap, cell: Rect) {
  claim adds_found(old plots, plots, found, cell, cell.bottom, [])

  (first, end) = found.rows_meeting(cell)
  for row in first..end {
    invariant adds_found(old plots, plots, found, cell, row * tile_side, [])

    spans = found.spans_meeting(row, cell)
    for i, span in spans {
      invariant adds_found(old plots, plots, found, cell, row * tile_side, spans[..i])

      spec before = plots
      rect = span.rect(row)
      add_plot(edit plots, rect.within(cell), span.spacing)
      proof span_is_plotted(old plots, before, plots, found, cell, row, spans, i, rect)
    }
  }
}

inline fn add_plot(edit plots: List<Plot>, rect: Rect, spacing: Spacing) {
  claim plots == with_plot(old plots, rect, spacing)

  if not rect.is_empty() { plots.push(Plot { rect, spacing }) }
}

pub fn PageMap.stored_bytes(self) -> Int { @found.stored_bytes() + @marks.stored_bytes() }
