// Why cutting an area up around its last mark gives each pixel the right plot, and comes to an end.

part of page_map

// Says whether nothing that was found in an area's rows above `bottom` is coarser than a limit.
spec fn was_as_fine_as(found: PhotoMap, limit: Int, area: Rect, bottom: Int) -> Bool {
  every x in area.left..area.right {
    every y in area.top..min(area.bottom, bottom) { (found.spacing_of(x, y) else 0) <= limit }
  }
}

spec fn cells_at(cells: [Rect], x: Int, y: Int) -> Int { cells.sum(cell => Int(cell.has(x, y))) }

// Says whether each pixel of a photograph in an area is in just one plot or waiting cell.
spec fn PageMap.has_plots_but(self, plots: [Plot], waiting: [Rect], area: Rect) -> Bool {
  are_inside(plots, area) and (every cell in waiting { area.holds(cell) }) and every spacing: Int {
    every x: Int {
      every y: Int {
        count_at(plots, spacing, x, y)
          == if @has(spacing, x, y) { Int(area.has(x, y)) - cells_at(waiting, x, y) } else { 0 }
      }
    }
  }
}

spec fn with_plot(plots: [Plot], rect: Rect, spacing: Spacing) -> [Plot] {
  if rect.is_empty() { plots } else { plots + [Plot { rect, spacing }] }
}

spec fn has_rest(others: [Rect], waiting: [Rect], cell: Rect, hole: Rect) -> Bool {
  (every each in waiting { others.has(each) or cell.holds(each) }) and every x: Int {
    every y: Int {
      cells_at(waiting, x, y) == cells_at(others, x, y) + Int(cell.has(x, y) and not hole.has(x, y))
    }
  }
}

proof fn zone_is_plotted(
  photos: PageMap,
  area: Rect,
  cell: Rect,
  zone: marks.Zone,
  had_plots: [Plot],
  others: [Rect],
  plots: [Plot],
  waiting: [Rect],
) {
  spec own = zone.rect.within(cell)

  require photos.has_plots_but(had_plots, others + [cell], area),
    has_rest(others, waiting, cell, own)
  require every x in own.left..own.right {
    every y in own.top..own.bottom { photos.marks.over(x, y) == zone }
  }

  require plots
    == if zone.spacing is some(spacing) {
      with_plot(had_plots, own.within(photos.marks.page), spacing)
    } else {
      had_plots
    }

  claim photos.has_plots_but(plots, waiting, area)
}

// Says whether the plots have gained what was found in a cell's rows above `top`, and some spans of
// the row of tiles that starts there.
spec fn adds_found(
  had_plots: [Plot],
  plots: [Plot],
  found: PhotoMap,
  cell: Rect,
  top: Int,
  spans: [Span],
) -> Bool {
  (every plot in plots {
    had_plots.has(plot) or (cell.holds(plot.rect) and not plot.rect.is_empty())
  })
    and every spacing: Int {
      every x: Int {
        every y: Int {
          count_at(plots, spacing, x, y)
            == count_at(had_plots, spacing, x, y) + Int(
              cell.has(x, y)
                and spacing_so_far(found, top, spans, x, y) is some(own)
                and own == spacing
            )
        }
      }
    }
}

spec fn spacing_so_far(found: PhotoMap, top: Int, spans: [Span], x: Int, y: Int) -> Spacing? {
  if y < top { return found.spacing_of(x, y) }
  if y < top + tile_side { photo_map.spacing_among(spans, x) } else { none }
}

proof fn span_is_plotted(
  had_plots: [Plot],
  before: [Plot],
  plots: [Plot],
  found: PhotoMap,
  cell: Rect,
  row: Int,
  spans: [Span],
  i: Int,
  rect: Rect,
) {
  require photo_map.are_in_order(spans), 0 <= i < spans.size
  require rect.left == tile_side * Int(spans[i].left), rect.right == tile_side * Int(spans[i].right)
  require rect.top == tile_side * row, rect.bottom == tile_side * (row + 1)
  require adds_found(had_plots, before, found, cell, row * tile_side, spans[..i])
  require plots == with_plot(before, rect.within(cell), spans[i].spacing)

  claim adds_found(had_plots, plots, found, cell, row * tile_side, spans[..i + 1])
}

proof fn found_is_plotted(
  photos: PageMap,
  area: Rect,
  cell: Rect,
  had_plots: [Plot],
  waiting: [Rect],
  plots: [Plot],
) {
  require photos.has_plots_but(had_plots, waiting + [cell], area)
  require adds_found(had_plots, plots, photos.found, cell, cell.bottom, [])
  require every x in cell.left..cell.right {
    every y in cell.top..cell.bottom { photos.marks.over(x, y) is none }
  }

  claim photos.has_plots_but(plots, waiting, area)
}

spec fn pixels_in(cell: Rect) -> Int {
  opaque

  claim result >= 0, (result == 0) == cell.is_empty()

  max(cell.right - cell.left, 0) * max(cell.bottom - cell.top, 0)
}

// Even an empty cell takes a step.
spec fn work_for(cell: Rect) -> Int { max(pixels_in(cell), 1) }

spec fn work_in(cells: [Rect]) -> Int { cells.sum(cell => work_for(cell)) }

proof fn parts_are_less_work(cell: Rect, hole: Rect) {
  spec parts = cell.without(hole)

  require cell.holds(hole), not hole.is_empty()

  claim pixels_in(parts[0]) + pixels_in(parts[1]) + pixels_in(parts[2]) + pixels_in(parts[3])
    == pixels_in(cell) - pixels_in(hole)
}
