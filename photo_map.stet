// Where a page's photographs are, as spans of tiles.

import ./screens { Pitch }

// The tiles from `left` up to `right` in a row, which are all photographs with one pitch.
pub data Span { left: u32, right: u32, pitch: Pitch }

// Rows above the first photograph and below the last take no room.
pub type PhotoMap {
  top: Int = 0,
  row_starts: List<Size> = [0],  // Where each row's spans start, and then where the last row's end.
  spans: List<Span> = [],
  pub readonly largest_pitch: Pitch = 1,
}

pub fn PhotoMap.new() -> PhotoMap { PhotoMap {} }

// Returns the spans in a row, from the pitch of each tile in it that's a photograph.
pub fn spans_in(left: Int, right: Int, pitch_at: fn(Int) -> Pitch?) -> List<Span> {
  var spans = List<Span>()
  for x in left..right {
    pitch = pitch_at(x) else continue
    if edit spans.last() is some(last) and last.right == x and last.pitch == pitch {
      last.right += 1
    } else {
      spans.push(Span { left: u32(x), right: u32(x + 1), pitch })
    }
  }

  spans
}

// Adds row y, which has to be below the rows so far.
pub fn PhotoMap.add_row(edit self, y: Int, spans: [Span]) {
  if spans.is_empty() { return }
  if @spans.is_empty() { @top = y }
  @row_starts.grow_to(y - @top + 1, @spans.size)
  @spans.extend(spans)
  @row_starts.push(@spans.size)
  for span in spans { @largest_pitch = max(@largest_pitch, span.pitch) }
}

// Returns the part of a range of rows that may have photographs.
pub fn PhotoMap.rows_within(self, top: Int, bottom: Int) -> (Int, Int) {
  (max(top, @top), min(bottom, @top + @row_starts.size - 1))
}

// Returns the spans of row y that have some of the tiles from `left` up to `right`.
pub fn PhotoMap.spans_within(self, y: Int, left: Int, right: Int) -> [Span] {
  if not 0 <= y - @top < @row_starts.size - 1 { return @spans[..0] }
  row = @spans[@row_starts[y - @top]..@row_starts[y - @top + 1]]
  rest = row[row.partition_point(span => span.right <= left)..]
  rest[..rest.partition_point(span => span.left < right)]
}

pub fn PhotoMap.stored_bytes(self) -> Int { 8 * @row_starts.size + 12 * @spans.size }
