// What an archive says is text or a photograph, whatever was found there.

import parallel
import ./geometry { Coordinate, Side }
import ./photo_map { PhotoMap }
import ./rect_index { Entry, RectIndex }
import ./rects { Rect }
import ./runs { Runs }
import ./screens { Spacing, max_spacing }
import ./spacing
import ./tiles { tile_side }

const min_spacing = 2

// A photograph's spacing is how many pixels apart its dots are. It's measured if it's left out.
pub type MarkKind = text | photo(spacing: Int?)

// A rectangle of the scan's pixels, which may hang over the page's edges.
pub data Mark { left: Coordinate, top: Coordinate, width: Side, height: Side, kind: MarkKind }

pub type MarkProblem = spacing_out_of_range | no_screen

// Says which is the first bad mark in a list, counting from 0.
pub data MarkError { index: Size, problem: MarkProblem }

MarkError is Shown {
  fn text(self) -> Text {
    reason = match @problem {
      :spacing_out_of_range => "has a spacing that isn't from {min_spacing} to {max_spacing}"
      :no_screen => "has no spacing, and no screen can be seen there"
    }

    "the mark at index {@index} {reason}"
  }
}

pub spec fn Mark.has(self, x: Int, y: Int) -> Bool {
  0 <= x - @left < @width and 0 <= y - @top < @height
}

pub spec fn Mark.has_bad_spacing(self) -> Bool {
  @kind is :photo(some(given)) and not 2 <= given <= 24
}

// Says whether it's a photograph's mark with no spacing, and covers some of a page.
pub spec fn Mark.needs_screen(self, width: Int, height: Int) -> Bool {
  @kind is :photo(none)
    and max(@left, 0) < min(@left + @width, width)
    and max(@top, 0) < min(@top + @height, height)
}

// Says whether a pixel that's smoothed with a spacing, or with none, is treated as a mark says.
pub spec fn obeys(spacing: Spacing?, mark: Mark) -> Bool {
  match mark.kind {
    :text => spacing is none
    :photo(given) => spacing is some(own) and (given else Int(own)) == own
  }
}

fn Mark.rect(self) -> Rect {
  Rect { left: @left, top: @top, right: @left + @width, bottom: @top + @height }
}

fn rect_of(runs: Runs) -> Rect {
  Rect { left: 0, top: 0, right: runs.width, bottom: runs.height }
}

// What a mark comes to on a page. It has no spacing if it's text.
pub data Zone { rect: Rect, spacing: Spacing? }

spec fn Zone.is_for(self, mark: Mark, page: Rect) -> Bool {
  (left, top) = (max(mark.left, 0), max(mark.top, 0))
  (right, bottom) = (mark.left + mark.width, mark.top + mark.height)
  if left >= min(right, page.right) or top >= min(bottom, page.bottom) { return @rect.is_empty() }
  obeys(@spacing, mark)
    and @rect.left == left
    and @rect.top == top
    and @rect.right == (if right < page.right { right } else { page.right + tile_side })
    and @rect.bottom == (if bottom < page.bottom { bottom } else { page.bottom + tile_side })
}

type Outcome = accepted(Zone) | refused(MarkProblem)

fn Mark.place(self, runs: Runs, found: PhotoMap) -> Outcome {
  claim match result {
    :accepted(zone) => zone.is_for(self, rect_of(runs)) and not @has_bad_spacing()
    :refused(:spacing_out_of_range) => @has_bad_spacing()
    :refused(:no_screen) => @needs_screen(runs.width, runs.height)
  }

  page = rect_of(runs)
  var rect = @rect().within(page)
  if @kind is :photo(some(given)) and not min_spacing <= given <= max_spacing {
    return :refused(:spacing_out_of_range)
  }

  if rect.is_empty() { return :accepted(Zone { rect, spacing: none }) }
  spacing: Spacing? = match @kind {
    :text => none
    :photo(some(given)) => u8(given)
    :photo(none) => spacing.measure(runs, found, rect) else return :refused(:no_screen)
  }

  // A tile that was found may overhang the page, and mustn't show from behind a mark at the edge.
  if rect.right == page.right { rect.right += tile_side }
  if rect.bottom == page.bottom { rect.bottom += tile_side }
  :accepted(Zone { rect, spacing })
}

// A list of marks that has been accepted.
pub type Marks {
  pub readonly page: Rect,
  zones: List<Zone>,
  by_order: RectIndex,  // Its values are the zones' positions, from 1.
  by_spacing: RectIndex,
  pub readonly given: ProofOnly<List<Mark>>,
}
  claim @page.left == 0, @page.top == 0, are_for(@zones, @given, @page)
  claim every i, zone in @zones {
    zone.rect.is_empty() or @by_order.entries.has(Entry { rect: zone.rect, value: i + 1 })
  }
  claim every entry in @by_order.entries {
    1 <= entry.value <= @zones.size and @zones[entry.value - 1].rect == entry.rect
  }
  claim every zone in @zones {
    zone.rect.is_empty()
      or zone.spacing is none
      or @by_spacing.entries.has(Entry { rect: zone.rect, value: Int(zone.spacing else 0) })
  }
  claim every entry in @by_spacing.entries { entry.value <= max_spacing }

spec fn are_for(zones: [Zone], marks: [Mark], page: Rect) -> Bool {
  zones.size == marks.size and every i, zone in zones { zone.is_for(marks[i], page) }
}

pub spec fn Marks.are_on(self, runs: Runs) -> Bool {
  @page.right == runs.width and @page.bottom == runs.height
}

// Marks are measured this many at a time, so that little is wasted on those after a bad one.
const batch_size = 128

pub fn Marks.none(runs: Runs) -> Marks {
  claim result.are_on(runs), result.given.size == 0

  Marks.of(rect_of(runs), [], proof_only([]))
}

pub fn Marks.new(runs: Runs, found: PhotoMap, marks: [Mark]) -> Marks fails MarkError {
  claim if succeeds {
    result.are_on(runs)
      and result.given == marks
      and every mark in marks { not mark.has_bad_spacing() }
  }

  claim if fails MarkError { index, problem } {
    is_fair(marks, index, problem, runs.width, runs.height)
  }

  var zones = List<Zone>()
  while zones.size < marks.size {
    decreases marks.size - zones.size

    spec first = zones.size
    batch = marks[zones.size..].first_items(batch_size)
    for i, outcome in parallel.map(batch, mark => mark.place(runs, found)) {
      invariant zones.size == first + i, have_passed(marks, zones, rect_of(runs))

      match outcome {
        :accepted(zone) => zones.push(zone)
        :refused(problem) => fail MarkError { index: zones.size, problem }
      }
    }
  }

  Marks.of(rect_of(runs), zones, proof_only(marks.list()))
}

spec fn have_passed(marks: [Mark], zones: [Zone], page: Rect) -> Bool {
  zones.size <= marks.size and every i, zone in zones {
    zone.is_for(marks[i], page) and not marks[i].has_bad_spacing()
  }
}

// Says whether a mark can have a problem, and none before it has a spacing that's out of range.
pub spec fn is_fair(
  marks: [Mark],
  index: Int,
  problem: MarkProblem,
  width: Int,
  height: Int,
) -> Bool {
  0 <= index < marks.size
    and (every i in 0..index { not marks[i].has_bad_spacing() })
    and match problem {
      :spacing_out_of_range => marks[index].has_bad_spacing()
      :no_screen => marks[index].needs_screen(width, height)
    }
}

fn Marks.of(page: Rect, take zones: List<Zone>, given: ProofOnly<List<Mark>>) -> Marks {
  proved require page.left == 0, page.top == 0, are_for(zones, given, page)
  claim result.page == page, result.given == given

  by_order = index_by(zones, i => i + 1)
  by_spacing = index_by(zones, i => Int(zones[i].spacing else 0))
  Marks { page, zones, by_order, by_spacing, given }
}

fn index_by(zones: [Zone], value_of: fn(Size) -> Size) -> RectIndex {
  claim every i, zone in zones {
    value_of(i) == 0
      or zone.rect.is_empty()
      or result.entries.has(Entry { rect: zone.rect, value: value_of(i) })
  }

  claim every entry in result.entries {
    any i in 0..zones.size { entry == Entry { rect: zones[i].rect, value: value_of(i) } }
  }

  var entries = List<Entry>()
  for i, zone in zones {
    value = value_of(i)
    if value > 0 and not zone.rect.is_empty() { entries.push(Entry { rect: zone.rect, value }) }
  }

  RectIndex.new(entries)
}

// Returns the last zone over a pixel.
pub spec fn Marks.over(self, x: Int, y: Int) -> Zone? {
  opaque

  @zones.find_last_where(zone => zone.rect.has(x, y)).map(i => @zones[i])
}

// Returns the last mark over a pixel.
pub spec fn last_over(marks: [Mark], x: Int, y: Int) -> Mark? {
  opaque

  marks.find_last_where(mark => mark.has(x, y)).map(i => marks[i])
}

// A pixel of the page is in its last mark's zone. One in a tile's overhang has a zone just if the
// nearest pixel of the page does.
pub proof fn zones_follow_marks(marks: Marks, x: Int, y: Int) {
  spec page = marks.page
  spec mark = last_over(marks.given, min(x, page.right - 1), min(y, page.bottom - 1))

  require 0 <= x < page.right + tile_side, 0 <= y < page.bottom + tile_side, not page.is_empty()

  claim (marks.over(x, y) is none) == (mark is none)
  claim if marks.over(x, y) is some(zone) and mark is some(last) { obeys(zone.spacing, last) }
}

// Returns the last zone that has some of an area.
pub fn Marks.last_in(self, area: Rect) -> Zone? {
  claim if result is some(zone) { zone.rect.meets(area) }
  claim every x in area.left..area.right {
    every y in area.top..area.bottom {
      (result is some(zone) and not zone.rect.has(x, y)) or @over(x, y) == result
    }
  }

  number = @by_order.greatest_in(area)
  if number == 0 { none } else { @zones[number - 1] }
}

// Returns the largest spacing of the zones that have some of an area, or 0 if they're all text.
pub fn Marks.largest_spacing_in(self, area: Rect) -> u8 {
  claim result <= max_spacing
  claim every x in area.left..area.right {
    every y in area.top..area.bottom {
      if @over(x, y) is some(zone) { (zone.spacing else 0) <= result }
    }
  }

  u8(@by_spacing.greatest_in(area))
}

pub fn Marks.stored_bytes(self) -> Int {
  40 * @zones.size + @by_order.stored_bytes() + @by_spacing.stored_bytes()
}
