// A black-and-white picture as rows of run lengths, with an index for starting partway along a row.

import ./geometry { Side, max_side }

// A run of paper, and the run of ink after it. Nearly all the runs in print fit in a byte, and a
// longer one is spread over several pairs, with runs of length 0 between its parts.
pub data Pair { paper: u8, ink: u8 }

const longest_run = 255

// The index has one entry for each cache line of pairs, which adds a sixteenth to their size.
const pairs_per_mark = 32

pub type Runs {
  pub readonly width: Side,
  pairs: List<Pair>,       // Every row's, leaving out the paper at the end of a row.
  row_starts: List<Size>,  // Where each row's pairs start, and then where the last row's end.
  marks: List<u32>,        // marks[i] is the column at which pairs[i * pairs_per_mark] starts.
} where 1 <= row_starts.size <= max_side + 1

// Some consecutive pairs of a row, and the column at which the first starts.
pub data Stretch { column: Int, pairs: [Pair] }

pub type RowError = too_short(row: Int, missing: Int) | too_long(row: Int) | too_many_rows

RowError is Shown {
  fn text(self) -> Text {
    match self {
      :too_short(row, missing) => "row {row} is {missing.with_noun("pixel")} short of the width"
      :too_long(row) => "row {row} is longer than the width"
      :too_many_rows => "a page can't have more than {max_side} rows"
    }
  }
}

pub fn Runs.new(width: Side) -> Runs { Runs { width, pairs: [], row_starts: [0], marks: [] } }

pub fn Runs.height(self) -> Side { @row_starts.size - 1 }

// Adds a row at the bottom, from the lengths of its paper, ink, paper and so on.
pub fn Runs.add_row(edit self, lengths: [u32]) fails RowError {
  claim fails == (lengths.sum() != @width or (old self).height() == max_side)
  claim if fails { identical(self, old self) } else { @height() == (old self).height() + 1 }

  if @height() == max_side { fail :too_many_rows }
  check_row(lengths, @width, @height())

  // Runs of one color that only a 0 divides are joined, so a picture is always stored in one way.
  var column = 0, paper = 0, ink = 0
  for at in 0..lengths.size / 2 {
    if lengths[2 * at] > 0 and ink > 0 {
      @add_run(column, paper, ink)
      (column, paper, ink) = (column + paper + ink, 0, 0)
    }

    paper += lengths[2 * at]
    ink += lengths[2 * at + 1]
  }

  if ink > 0 { @add_run(column, paper, ink) }
  @row_starts.push(@pairs.size)
}

fn check_row(lengths: [u32], width: Side, row: Int) fails RowError {
  claim fails == (lengths.sum() != width)

  var total = 0
  for length in lengths {
    total += length
    if total > width { fail :too_long(row) }
  }

  if total < width { fail :too_short(row, width - total) }
}

inline fn Runs.add_run(edit self, start: Int, paper_length: Int, ink_length: Int) {
  var column = start, paper = paper_length, ink = ink_length
  while ink > 0 {
    decreases paper + ink

    paper_part = min(paper, longest_run)
    ink_part = if paper_part == paper { min(ink, longest_run) } else { 0 }
    if @pairs.size % pairs_per_mark == 0 { @marks.push(u32(column)) }
    @pairs.push(Pair { paper: u8(paper_part), ink: u8(ink_part) })
    column += paper_part + ink_part
    paper -= paper_part
    ink -= ink_part
  }
}

// Returns a column that all of a row's ink is to the left of, without reading the row.
pub fn Runs.reach(self, y: Int) -> Int {
  min((@row_starts[y + 1] - @row_starts[y]) * 2 * longest_run, @width)
}

// Returns the rest of a row from a column on. The first pair is the one that ends after that
// column, so it may start before it. The search reads the index, and then at most one mark's pairs.
pub fn Runs.row_from(self, y: Int, left: Int) -> Stretch {
  var at: Int = @row_starts[y], column = 0
  end = @row_starts[y + 1]
  first_mark = at.ceil_div(pairs_per_mark)
  marks = @marks[first_mark..end.ceil_div(pairs_per_mark)]
  passed = marks.partition_point(mark => mark <= left)
  if passed > 0 {
    at = (first_mark + passed - 1) * pairs_per_mark
    column = marks[passed - 1]
  }

  for pair in @pairs[at..end] {
    next = column + pair.paper + pair.ink
    if next > left { break }
    column = next
    at += 1
  }

  Stretch { column, pairs: @pairs[at..end] }
}

pub fn Runs.is_ink(self, x: Int, y: Int) -> Bool {
  if x < 0 or not 0 <= y < @height() { return false }
  rest = @row_from(y, x)
  rest.pairs.first() is some(pair) and rest.column + pair.paper <= x
}

// Returns how many bytes the runs and their index take.
pub fn Runs.stored_bytes(self) -> Int { 2 * @pairs.size + 8 * @row_starts.size + 4 * @marks.size }
