// Works out what share of each pixel in a row of a view is over photographs of each pitch.
//
// A share only changes at the end of a span of tiles, so this never visits the pixels in between.
// Lengths are in the units of coverage.stet.

import ./geometry { Scale }
import ./photo_map { PhotoMap }
import ./screens { Pitch }
import ./tiles { tile_side }
import ./tone { Level, Leveler }

// The pixels from `from` up to `to`, which all have the same share of photographs with a pitch.
pub data Portion { pitch: Pitch, from: Int, to: Int, share: Level }

// One end of a span. The height of its tiles within the row of pixels is negative at a right end.
data End { pitch: Pitch, position: Int, height: Int }

pub type Shares {
  photos: read PhotoMap,
  pixel_side: Int,
  tile_side: Int,
  start: Int,   // Where the view's left edge is.
  length: Int,  // How far that is from its right edge.
  left: Int,    // The first tile that's in view.
  right: Int,   // The tile after the last.
  leveler: Leveler,
  ends: List<End> = [],
  pub readonly portions: List<Portion> = [],  // In order of pitch, and then from left to right.
}

// Lays out `width` pixels, from column x of the reduced page.
pub fn Shares.new(photos: PhotoMap, scale: Scale, x: Int, width: Size) -> Shares {
  (start, length, side) = (x * scale.source, width * scale.source, tile_side * scale.output)
  Shares {
    photos,
    pixel_side: scale.source,
    tile_side: side,
    start,
    length,
    left: start.floor_div(side),
    right: (start + length).ceil_div(side),
    leveler: Leveler.new(scale.source * scale.source),
  }
}

fn Shares.rows_under(self, top: Int, bottom: Int) -> (Int, Int) {
  @photos.rows_within(
    (top * @pixel_side).floor_div(@tile_side),
    (bottom * @pixel_side).ceil_div(@tile_side),
  )
}

// Returns the largest pitch under a range of the view's rows, if there's a photograph there.
pub fn Shares.largest_pitch(self, top: Int, bottom: Int) -> Pitch? {
  (first_row, end_row) = @rows_under(top, bottom)
  var largest = u8(0)
  for row in first_row..end_row {
    for span in @photos.spans_within(row, @left, @right) { largest = max(largest, span.pitch) }
  }

  Pitch.of(largest)
}

// Says whether row y is sure to have the shares of the one above it, as both are on one row of
// tiles.
pub fn Shares.repeats_row_above(self, y: Int) -> Bool {
  ((y - 1) * @pixel_side).floor_div(@tile_side) == ((y + 1) * @pixel_side - 1).floor_div(@tile_side)
}

// Sets `portions` to those in row y of the reduced page.
pub fn Shares.measure(edit self, y: Int) {
  @find_ends(y)
  @portions.clear()

  // The area so far counts each span that has started as going on to the end of the pixel.
  var pixel = 0, height = 0, area = 0
  for i in 0..@ends.size {
    end = @ends[i]
    if i == 0 or end.pitch != @ends[i - 1].pitch or end.position >= (pixel + 1) * @pixel_side {
      next = end.position / @pixel_side
      if i > 0 { @add_portion(@ends[i - 1].pitch, pixel, pixel + 1, area) }
      (pixel, area) = (pixel + 1, height * @pixel_side)
      if next > pixel { @add_portion(end.pitch, pixel, next, area) }
      pixel = next
    }

    height += end.height
    area += end.height * ((pixel + 1) * @pixel_side - end.position)
  }

  if @ends.last() is some(end) { @add_portion(end.pitch, pixel, pixel + 1, area) }
}

fn Shares.find_ends(edit self, y: Int) {
  @ends.clear()
  (first_row, end_row) = @rows_under(y, y + 1)
  for row in first_row..end_row {
    height =
      min((row + 1) * @tile_side, (y + 1) * @pixel_side) - max(row * @tile_side, y * @pixel_side)
    for span in @photos.spans_within(row, @left, @right) {
      (from, to) = (@tile_side * span.left - @start, @tile_side * span.right - @start)
      @ends.push(End { pitch: span.pitch, position: max(from, 0), height })
      @ends.push(End { pitch: span.pitch, position: min(to, @length), height: -height })
    }
  }

  // A position is under 2^49.
  @ends.sort_by(end => (Int(end.pitch) << 49) + end.position)
}

inline fn Shares.add_portion(edit self, pitch: Pitch, from: Int, to: Int, area: Int) {
  share = @leveler.level(u64(area))
  if share > 0 { @portions.push(Portion { pitch, from, to, share }) }
}
