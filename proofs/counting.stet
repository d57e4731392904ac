// Areas in terms of running counts of ink, which is how the code works them out.

part of ink

// Every other length is ink, starting with the second.
pub proof fn lengths_alternate(lengths: [u32], i: Int) {
  require 0 <= i < lengths.size
  decreases lengths.size

  claim every x in lengths[..i].sum()..lengths[..i + 1].sum() { row_ink(lengths, x) == i % 2 }

  if i < lengths.size - 1 { lengths_alternate(lengths[..lengths.size - 1], i) }
}

// Counts a row's pixels of ink that are left of a column.
pub spec fn ink_left_of(row: [u32], column: Int) -> Int {
  opaque

  if column <= 0 { 0 } else { ink_left_of(row, column - 1) + row_ink(row, column - 1) }
}

// Counts those of the rows from `top` up to `bottom`.
pub spec fn ink_count(rows: Rows, top: Int, bottom: Int, column: Int) -> Int {
  opaque

  decreases bottom - top

  if bottom <= top { return 0 }
  ink_count(rows, top, bottom - 1, column) + ink_left_of(row_at(rows, bottom - 1), column)
}

pub proof fn counts_add_up(rows: Rows, top: Int, middle: Int, bottom: Int, column: Int) {
  require top <= middle <= bottom
  decreases bottom - middle

  claim ink_count(rows, top, bottom, column)
    == ink_count(rows, top, middle, column) + ink_count(rows, middle, bottom, column)

  if middle < bottom { counts_add_up(rows, top, middle, bottom - 1, column) }
}

proof fn row_count_is_bounded(row: [u32], left: Int, right: Int) {
  require left <= right
  decreases right - left

  claim 0 <= ink_left_of(row, right) - ink_left_of(row, left) <= right - left
  claim if every x in left..right { row_ink(row, x) == 0 } {
    ink_left_of(row, right) == ink_left_of(row, left)
  }

  if left < right { row_count_is_bounded(row, left, right - 1) }
}

// A rectangle has no more ink than pixels.
pub proof fn count_is_bounded(rows: Rows, top: Int, bottom: Int, left: Int, right: Int) {
  require top <= bottom, left <= right
  decreases bottom - top

  claim 0
    <= ink_count(rows, top, bottom, right) - ink_count(rows, top, bottom, left)
    <= (bottom - top) * (right - left)

  if top < bottom {
    count_is_bounded(rows, top, bottom - 1, left, right)
    row_count_is_bounded(row_at(rows, bottom - 1), left, right)
  }
}

pub spec fn is_blank(rows: Rows, top: Int, bottom: Int, left: Int, right: Int) -> Bool {
  opaque

  every y in top..bottom {
    every x in left..right { row_ink(row_at(rows, y), x) == 0 }
  }
}

pub proof fn blank_adds_nothing(
  rows: Rows,
  top: Int,
  bottom: Int,
  left: Int,
  right: Int,
  column: Int,
) {
  require is_blank(rows, top, bottom, left, right), left <= column <= right
  decreases bottom - top

  claim ink_count(rows, top, bottom, column) == ink_count(rows, top, bottom, left)

  if top < bottom {
    blank_adds_nothing(rows, top, bottom - 1, left, right, column)
  }
}

pub proof fn nothing_is_off_the_page(rows: Rows, top: Int, bottom: Int, column: Int) {
  require bottom <= 0 or top >= rows.size
  decreases bottom - top

  claim ink_count(rows, top, bottom, column) == 0

  if top < bottom { nothing_is_off_the_page(rows, top, bottom - 1, column) }
}

// Returns the length of some rows' ink that's left of a position, summed over those rows.
pub spec fn Reduced.length_before(self, top: Int, bottom: Int, position: Int) -> Int {
  opaque

  column = position.floor_div(@output)
  before = ink_count(@rows, top, bottom, column)
  @output * before
    + position.floor_mod(@output) * (ink_count(@rows, top, bottom, column + 1) - before)
}

// Returns the same for what's under column x of the view.
pub spec fn Reduced.length(self, top: Int, bottom: Int, x: Int) -> Int {
  @length_before(top, bottom, (x + 1) * @source) - @length_before(top, bottom, x * @source)
}

pub proof fn position_splits(page: Reduced, top: Int, bottom: Int, column: Int, offset: Int) {
  require 0 <= offset < page.output

  spec before = ink_count(page.rows, top, bottom, column)
  claim page.length_before(top, bottom, column * page.output + offset)
    == page.output * before + offset * (ink_count(page.rows, top, bottom, column + 1) - before)
}

proof fn lengths_before_add_up(page: Reduced, top: Int, middle: Int, bottom: Int, position: Int) {
  require top <= middle <= bottom

  claim page.length_before(top, bottom, position)
    == page.length_before(top, middle, position) + page.length_before(middle, bottom, position)

  (column, offset) = (position.floor_div(page.output), position.floor_mod(page.output))
  counts_add_up(page.rows, top, middle, bottom, column)
  counts_add_up(page.rows, top, middle, bottom, column + 1)
}

pub proof fn lengths_add_up(page: Reduced, top: Int, middle: Int, bottom: Int, x: Int) {
  require top <= middle <= bottom

  claim page.length(top, bottom, x) == page.length(top, middle, x) + page.length(middle, bottom, x)

  lengths_before_add_up(page, top, middle, bottom, x * page.source)
  lengths_before_add_up(page, top, middle, bottom, (x + 1) * page.source)
}

// Within one of a row's pixels, the length before a position grows evenly or not at all.
proof fn length_in_pixel(page: Reduced, y: Int, column: Int, offset: Int) {
  require 0 <= offset <= page.output

  spec row = row_at(page.rows, y)
  claim page.length_before(y, y + 1, column * page.output + offset)
    == page.output * ink_left_of(row, column) + if row_ink(row, column) == 1 { offset } else { 0 }

  prove ink_count(page.rows, y, y + 1, column) == ink_left_of(row, column)
  prove ink_count(page.rows, y, y + 1, column + 1)
    == ink_left_of(row, column) + row_ink(row, column)
}

// No length is added where a row has no ink: left of the page, or beyond the row's end.
proof fn length_beyond_row(page: Reduced, y: Int, position: Int) {
  spec row = row_at(page.rows, y)
  claim if position <= 0 { page.length_before(y, y + 1, position) == 0 }
  claim if position >= row.sum() * page.output {
    page.length_before(y, y + 1, position) == page.length_before(y, y + 1, row.sum() * page.output)
  }

  (column, offset) = (position.floor_div(page.output), position.floor_mod(page.output))
  if position >= row.sum() * page.output { row_count_is_bounded(row, row.sum(), column) }
}

proof fn length_is_by_pixels(page: Reduced, y: Int, x: Int, count: Int) {
  require count >= 0
  decreases count

  spec end = count * page.output
  claim page.length_left_of(row_at(page.rows, y), x, count)
    == page.length_before(y, y + 1, min((x + 1) * page.source, end))
      - page.length_before(y, y + 1, min(x * page.source, end))

  (left, right, start) = (x * page.source, (x + 1) * page.source, end - page.output)
  if count == 0 {} else {
    length_is_by_pixels(page, y, x, count - 1)
    length_in_pixel(page, y, count - 1, max(min(left, end) - start, 0))
    length_in_pixel(page, y, count - 1, max(min(right, end) - start, 0))
  }
}

proof fn row_length(page: Reduced, y: Int, x: Int) {
  spec row = row_at(page.rows, y)
  claim page.length(y, y + 1, x) == page.length_left_of(row, x, row.sum())

  length_is_by_pixels(page, y, x, row.sum())
  length_beyond_row(page, y, x * page.source)
  length_beyond_row(page, y, (x + 1) * page.source)
}

// A slab has no more ink under a pixel than it would if it were solid.
pub proof fn length_is_bounded(page: Reduced, top: Int, bottom: Int, x: Int) {
  require top <= bottom
  decreases bottom - top

  claim 0 <= page.length(top, bottom, x) <= (bottom - top) * page.source

  if top == bottom {} else {
    length_is_bounded(page, top, bottom - 1, x)
    lengths_add_up(page, top, bottom - 1, bottom, x)
    row_length(page, bottom - 1, x)
  }
}

// Rows that are equally far inside a row of pixels can be added together.
pub proof fn slab_adds_area(page: Reduced, x: Int, y: Int, top: Int, bottom: Int, height: Int) {
  require top <= bottom, every row in top..bottom { page.shared(row, y) == height }
  decreases bottom - top

  claim page.area_above(x, y, bottom)
    == page.area_above(x, y, top) + height * page.length(top, bottom, x)

  if top == bottom {} else {
    slab_adds_area(page, x, y, top, bottom - 1, height)
    lengths_add_up(page, top, bottom - 1, bottom, x)
    row_length(page, bottom - 1, x)
  }
}

// Rows that are below a pixel or below the page add nothing to it.
pub proof fn area_is_complete(page: Reduced, x: Int, y: Int, count: Int) {
  require count >= page.rows.size or count * page.output >= (y + 1) * page.source
  decreases (count - page.rows.size).abs()

  claim page.area_above(x, y, count) == page.area(x, y)

  if count > page.rows.size {
    area_is_complete(page, x, y, count - 1)
  } else if count < page.rows.size {
    area_is_complete(page, x, y, count + 1)
  }
}

// Some rows have no more ink under a pixel than they would if they were solid.
pub proof fn area_is_bounded(page: Reduced, x: Int, y: Int, count: Int) {
  decreases max(count, 0)

  spec height = max(min(count * page.output - y * page.source, page.source), 0)
  claim 0 <= page.area_above(x, y, count) <= page.source * height

  if count > 0 {
    area_is_bounded(page, x, y, count - 1)
    (row, shared) = (row_at(page.rows, count - 1), page.shared(count - 1, y))
    prove height == max(min((count - 1) * page.output - y * page.source, page.source), 0) + shared
  }
}
