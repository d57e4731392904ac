// What an archive says is text or a photograph, whatever was found there.

import parallel
import ./geometry { Coordinate, Side }
import ./patch { max_shift }
import ./photo_map { PhotoMap }
import ./rect_index { Entry, RectIndex }
import ./rects { Rect }
import ./runs { Runs }
import ./screens { Pitch }
import ./spacing
import ./tiles { tile_side }

const least_spacing = 2

// A photograph's spacing is how many pixels apart its dots are. It's measured if it's left out.
pub type MarkKind = text | photo(spacing: Int?)

// A rectangle of the scan's pixels, which may hang over the page's edges.
pub data Mark { left: Coordinate, top: Coordinate, width: Side, height: Side, kind: MarkKind }

pub type MarkProblem = spacing_out_of_range | no_screen

// Says which is the first bad mark in a list, counting from 0.
pub data MarkError { index: Size, problem: MarkProblem }

MarkError is Shown {
  fn text(self) -> Text {
    reason = match @problem {
      :spacing_out_of_range => "has a spacing that isn't from {least_spacing} to {max_shift}"
      :no_screen => "has no spacing, and no screen can be seen there"
    }

    "the mark at index {@index} {reason}"
  }
}

fn Mark.rect(self) -> Rect {
  Rect { left: @left, top: @top, right: @left + @width, bottom: @top + @height }
}

fn rect_of(runs: Runs) -> Rect {
  Rect { left: 0, top: 0, right: runs.width, bottom: runs.height }
}

// What a mark comes to on a page. It has no pitch if it's text.
pub data Zone { rect: Rect, pitch: Pitch? }

type Outcome = accepted(Zone) | refused(MarkProblem)

fn Mark.place(self, runs: Runs, found: PhotoMap) -> Outcome {
  page = rect_of(runs)
  var rect = @rect().within(page)
  if @kind is :photo(some(given)) and not least_spacing <= given <= max_shift {
    return :refused(:spacing_out_of_range)
  }

  if rect.is_empty() { return :accepted(Zone { rect, pitch: none }) }
  pitch: Pitch? = match @kind {
    :text => none
    :photo(some(given)) => u8(given)
    :photo(none) => spacing.measure(runs, found, rect) else return :refused(:no_screen)
  }

  // A tile that was found may overhang the page, and mustn't show from behind a mark at the edge.
  if rect.right == page.right { rect.right += tile_side }
  if rect.bottom == page.bottom { rect.bottom += tile_side }
  :accepted(Zone { rect, pitch })
}

// A list of marks that has been accepted.
pub type Marks {
  pub readonly page: Rect,
  zones: List<Zone>,
  by_order: RectIndex,  // Its values are the zones' positions, from 1.
  by_pitch: RectIndex,
}

// Marks are measured this many at a time, so that little is wasted on those after a bad one.
const batch_size = 128

pub fn Marks.none(runs: Runs) -> Marks { Marks.of(rect_of(runs), []) }

pub fn Marks.new(runs: Runs, found: PhotoMap, marks: [Mark]) -> Marks fails MarkError {
  var zones = List<Zone>()
  while zones.size < marks.size {
    batch = marks[zones.size..].first_items(batch_size)
    for outcome in parallel.map(batch, mark => mark.place(runs, found)) {
      match outcome {
        :accepted(zone) => zones.push(zone)
        :refused(problem) => fail MarkError { index: zones.size, problem }
      }
    }
  }

  Marks.of(rect_of(runs), zones)
}

fn Marks.of(page: Rect, take zones: List<Zone>) -> Marks {
  by_order = index_by(zones, i => i + 1)
  by_pitch = index_by(zones, i => Int(zones[i].pitch else 0))
  Marks { page, zones, by_order, by_pitch }
}

fn index_by(zones: [Zone], value_of: fn(Size) -> Size) -> RectIndex {
  var entries = List<Entry>()
  for i, zone in zones {
    value = value_of(i)
    if value > 0 and not zone.rect.is_empty() { entries.push(Entry { rect: zone.rect, value }) }
  }

  RectIndex.new(entries)
}

// Returns the last zone over a pixel.
pub spec fn Marks.over(self, x: Int, y: Int) -> Zone? {
  opaque

  @zones.find_last_where(zone => zone.rect.has(x, y)).map(i => @zones[i])
}

// Returns the last zone that has some of an area.
pub fn Marks.last_in(self, area: Rect) -> Zone? {
  number = @by_order.greatest_in(area)
  if number == 0 { none } else { @zones[number - 1] }
}

// Returns the largest pitch of the zones that have some of an area, or 0 if they're all text.
pub fn Marks.largest_pitch_in(self, area: Rect) -> u8 { u8(@by_pitch.greatest_in(area)) }

pub fn Marks.stored_bytes(self) -> Int {
  40 * @zones.size + @by_order.stored_bytes() + @by_pitch.stored_bytes()
}
