// Where a page's photographs are, to the pixel, once its marks have had their say.
//
// The marks are kept apart from what was found, and from each other, and are only laid over the
// area that's asked about. Cutting them all up beforehand would take a part for each crossing.

import ./marks { Marks }
import ./photo_map { PhotoMap }
import ./rects { Rect }
import ./screens { Pitch }

pub data PageMap { found: PhotoMap, marks: Marks }

// Returns the pitch that a pixel is smoothed with, or none if it's text.
pub spec fn PageMap.pitch_of(self, x: Int, y: Int) -> Pitch? {
  opaque

  zone = @marks.over(x, y) else return @found.pitch_of(x, y)
  if @marks.page.has(x, y) { zone.pitch } else { none }
}

pub spec fn PageMap.has(self, pitch: Int, x: Int, y: Int) -> Bool {
  @pitch_of(x, y) is some(own) and own == pitch
}

pub fn PageMap.pitch_at(self, x: Int, y: Int) -> Pitch? {
  pixel = Rect.of_pixel(x, y)
  zone = @marks.last_in(pixel) else return @found.pitch_at(x, y)
  if pixel.meets(@marks.page) { zone.pitch } else { none }
}

// Returns a pitch that no pixel in an area is above. It's 0 only if they're all text.
pub fn PageMap.largest_pitch_in(self, area: Rect) -> u8 {
  var largest = @marks.largest_pitch_in(area)
  (first, end) = @found.rows_meeting(area)
  for row in first..end {
    for span in @found.spans_meeting(row, area) { largest = max(largest, span.pitch) }
  }

  largest
}

// A rectangle that's all photograph, with one pitch.
pub data Plot { rect: Rect, pitch: Pitch }

// Returns the photographs in an area, as plots that don't overlap.
pub fn PageMap.plots_in(self, area: Rect) -> List<Plot> {
  var plots = List<Plot>(), waiting: List<Rect> = [area]
  while waiting.pop() is some(cell) {
    if @marks.last_in(cell) is some(zone) {
      // Nothing is over the last mark, so its part of the cell is settled.
      own = zone.rect.within(cell)
      if zone.pitch is some(pitch) { add_plot(edit plots, own.within(@marks.page), pitch) }
      waiting.extend(cell.without(own).filter(rest => not rest.is_empty()))
    } else {
      add_found(edit plots, @found, cell)
    }
  }

  plots
}

fn add_found(edit plots: List<Plot>, found: PhotoMap, cell: Rect) {
  (first, end) = found.rows_meeting(cell)
  for row in first..end {
    for span in found.spans_meeting(row, cell) {
      add_plot(edit plots, span.rect(row).within(cell), span.pitch)
    }
  }
}

inline fn add_plot(edit plots: List<Plot>, rect: Rect, pitch: Pitch) {
  if not rect.is_empty() { plots.push(Plot { rect, pitch }) }
}

pub fn PageMap.stored_bytes(self) -> Int { @found.stored_bytes() + @marks.stored_bytes() }
