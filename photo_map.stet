// Where a page's photographs are, as spans of tiles.

import ./rects { Rect }
import ./screens { Spacing }
import ./tiles { tile_side }

// The tiles from `left` up to `right` in a row, which are all photographs with one spacing.
pub data Span { left: u32, right: u32, spacing: Spacing }

// Returns the scan's pixels that a span has, in a row of tiles.
pub fn Span.rect(self, row: Int) -> Rect {
  Rect {
    left: tile_side * Int(@left),
    top: tile_side * row,
    right: tile_side * Int(@right),
    bottom: tile_side * (row + 1),
  }
}

// Rows above the first photograph and below the last take no room.
pub type PhotoMap {
  top: Int = 0,
  row_starts: List<Size> = [0],  // Where each row's spans start, and then where the last row's end.
  spans: List<Span> = [],
  pub readonly largest_spacing: Spacing = 1,
}
  claim @row_starts.size > 0, @row_starts[@row_starts.size - 1] == @spans.size
  claim @spans.size > 0 or @row_starts.size == 1,
    every span in @spans { span.spacing <= @largest_spacing }
  claim every i in 0..@row_starts.size - 1 {
    @row_starts[i] <= @row_starts[i + 1] <= @spans.size
      and are_in_order(@spans[@row_starts[i]..@row_starts[i + 1]])
  }

// Says whether some spans go from left to right, and don't overlap.
pub spec fn are_in_order(spans: [Span]) -> Bool {
  every j, span in spans {
    span.left < span.right and every i in 0..j { spans[i].right <= span.left }
  }
}

// Returns the spans of a row of tiles.
pub spec fn PhotoMap.row(self, y: Int) -> [Span] {
  opaque

  claim are_in_order(result), every span in result { span.spacing <= @largest_spacing }
  claim result.size == 0 or @top <= y < @bottom()

  if not @top <= y < @bottom() { return [] }
  @spans[@row_starts[y - @top]..@row_starts[y - @top + 1]]
}

// Returns the row after the last that has photographs.
pub spec fn PhotoMap.bottom(self) -> Int { @top + @row_starts.size - 1 }

// Says whether a tile is part of a photograph.
pub spec fn PhotoMap.has(self, x: Int, y: Int) -> Bool {
  any span in @row(y) { span.left <= x < span.right }
}

// This is what the claims mean by the spacing that was found at a pixel.
pub spec fn PhotoMap.spacing_of(self, x: Int, y: Int) -> Spacing? {
  opaque

  claim (result is not none) == @has(x.floor_div(tile_side), y.floor_div(tile_side))
  claim (result else 0) <= @largest_spacing

  spacing_among(@row(y.floor_div(tile_side)), x)
}

// Returns the spacing of the span that has a column of the scan.
pub spec fn spacing_among(spans: [Span], x: Int) -> Spacing? {
  spans
    .find_where(span => span.left <= x.floor_div(tile_side) < span.right)
    .map(i => spans[i].spacing)
}

// Says whether all its tiles are on a page that's so many tiles wide and tall.
pub spec fn PhotoMap.fits(self, width: Int, height: Int) -> Bool {
  every y: Int {
    every span in @row(y) { span.right <= width and 0 <= y < height }
  }
}

pub fn PhotoMap.new() -> PhotoMap {
  claim result.bottom() == 0, every y: Int { result.row(y).size == 0 }

  PhotoMap {}
}

// Returns the spans in a row, from the spacing of each tile in it that's a photograph.
pub fn spans_in(left: Int, right: Int, spacing_at: fn(Int) -> Spacing?) -> List<Span> {
  claim are_in_order(result), every span in result { span.right <= right }
  claim every span in result {
    every x in span.left..span.right { spacing_at(x) == span.spacing }
  }

  var spans = List<Span>()
  for x in left..right {
    invariant are_in_order(spans), every span in spans { span.right <= x and span.right <= right }

    spacing = spacing_at(x) else continue
    if edit spans.last() is some(last) and last.right == x and last.spacing == spacing {
      last.right += 1
    } else {
      spans.push(Span { left: u32(x), right: u32(x + 1), spacing })
    }
  }

  spans
}

// Adds row y, which has to be below the rows so far.
pub fn PhotoMap.add_row(edit self, y: Int, spans: [Span]) {
  proved require are_in_order(spans), y >= @bottom()
  claim @bottom() <= y + 1,
    every row: Int {
      @row(row) == if row == y { spans } else { (old self).row(row) }
    }

  if spans.is_empty() { return }
  if @spans.is_empty() { @top = y }
  @row_starts.grow_to(y - @top + 1, @spans.size)
  @spans.extend(spans)
  @row_starts.push(@spans.size)
  for span in spans { @largest_spacing = max(@largest_spacing, span.spacing) }
}

// Returns the part of a range of rows that may have photographs.
pub fn PhotoMap.rows_within(self, top: Int, bottom: Int) -> (Int, Int) {
  claim top <= result.0, result.1 <= bottom
  claim every y in top..bottom { result.0 <= y < result.1 or @row(y).size == 0 }

  (max(top, @top), min(bottom, @top + @row_starts.size - 1))
}

// Returns the spans of row y that have some of the tiles from `left` up to `right`.
pub fn PhotoMap.spans_within(self, y: Int, left: Int, right: Int) -> [Span] {
  claim are_within(result, @row(y), left, right)

  if not 0 <= y - @top < @row_starts.size - 1 { return @spans[..0] }
  row = @spans[@row_starts[y - @top]..@row_starts[y - @top + 1]]
  rest = row[row.partition_point(span => span.right <= left)..]
  rest[..rest.partition_point(span => span.left < right)]
}

// Returns the rows of tiles that an area of the scan has some of, and that may have photographs.
pub fn PhotoMap.rows_meeting(self, area: Rect) -> (Int, Int) {
  claim every y in area.top..area.bottom {
    result.0 * tile_side <= y < result.1 * tile_side or @row(y.floor_div(tile_side)).size == 0
  }

  @rows_within(area.top.floor_div(tile_side), area.bottom.ceil_div(tile_side))
}

// Returns the spans of a row that have some of an area's columns.
pub fn PhotoMap.spans_meeting(self, row: Int, area: Rect) -> [Span] {
  claim are_in_order(result)
  claim every x in area.left..area.right {
    every y in row * tile_side..(row + 1) * tile_side {
      @spacing_of(x, y) == spacing_among(result, x)
    }
  }

  @spans_within(row, area.left.floor_div(tile_side), area.right.ceil_div(tile_side))
}

// Returns the spacing of the photograph that a pixel of the scan is in.
pub fn PhotoMap.spacing_at(self, x: Int, y: Int) -> Spacing? {
  claim result == @spacing_of(x, y)

  column = x.floor_div(tile_side)
  @spans_within(y.floor_div(tile_side), column, column + 1).first().map(span => span.spacing)
}

pub spec fn are_within(spans: [Span], row: [Span], left: Int, right: Int) -> Bool {
  from = first_after(row, left)
  from + spans.size <= row.size and spans == row[from..from + spans.size] and every i, span in row {
    (from <= i < from + spans.size) == (left < span.right and span.left < right)
  }
}

pub spec fn first_after(row: [Span], x: Int) -> Int {
  row.find_where(span => span.right > x) else row.size
}

pub fn PhotoMap.stored_bytes(self) -> Int { 8 * @row_starts.size + 12 * @spans.size }
