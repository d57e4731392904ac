// Makes up the pages of an issue: columns of fine print with ragged edges, headlines, rules, and
// photographs on about a fifth of the area.

import grayview { Page, PageBuilder }
import math { tau }
import parallel
import random { Rng }
import ../demo/netpbm
import ../demo/sample

pub const width = 14_400
pub const height = 21_600

// A page is a grid of cells, which each hold print or a part of a photograph.
const columns = 6
const tiers = 10
const cell_width = width / columns
const cell_height = height / tiers
const gutter = 60
const headline_height = 400

// The steps are in 65,536ths of the distance between dots.
data Halftone { cosine: Int, sine: Int, darkness: Int }

type Cell = print(top: Int, has_headline: Bool) | photo(Halftone)

pub type Broadsheet {
  number: Int,
  type_size: Int,  // The story is enlarged this many times, as a finer scan would be.
  story: List<List<u32>>,
  cells: List<Cell>,
}

const wave: List<Int> = List.filled_by(256, i => fixed((F64(i) * tau / 256.0).cos() / 256.0))

fn fixed(x: F64) -> Int { (65_536.0 * x).round().to_int() else panic("a small number") }

pub fn Broadsheet.new(number: Int) -> Broadsheet {
  var rng = random.new(number)
  scan = sample.story()
  story = List.filled_by(scan.height, y => netpbm.run_lengths(scan.width, x => scan.is_ink(x, y)))
  var cells = List.filled_by(columns * tiers, _ => Cell.print(rng.below(1000), rng.chance(0.3)))
  for tier in 0..tiers by 2 {
    (spacing, angle) = (5.0 + 11.0 * rng.float(), [45.7, 15.0, 0.4, 75.0][rng.below(4)])
    halftone = Halftone {
      cosine: fixed(angle.to_radians().cos() / spacing),
      sine: fixed(angle.to_radians().sin() / spacing),
      darkness: rng.between(-90, 90),
    }

    (across, down) = [(2, 1), (3, 1), (1, 2), (2, 2), (2, 1)][tier / 2]
    left = rng.between(0, columns - across)
    for i in 0..across * down {
      cells[(tier + i / across) * columns + left + i % across] = :photo(halftone)
    }
  }

  Broadsheet { number, type_size: 1 + number % 3, story, cells }
}

// A row's lengths so far, which end with ink at `column`.
type Row { lengths: List<u32> = [], column: Int = 0 }

fn Row.add_ink(edit self, start: Int, end: Int) {
  if end <= max(start, @column) { return }
  if start > @column or @lengths.is_empty() {
    @lengths.extend([u32(start - @column), u32(end - start)])
  } else {
    @lengths[@lengths.size - 1] += u32(end - @column)
  }

  @column = end
}

// Returns the lengths of a row's paper, ink, paper and so on.
pub fn Broadsheet.row(self, y: Int) -> List<u32> {
  var row = Row {}, rng = random.new(@number * height + y)
  down = y % cell_height - gutter
  for column in 0..columns {
    (left, right) = (column * cell_width + gutter, (column + 1) * cell_width - gutter)
    match @cells[y / cell_height * columns + column] {
      :photo(halftone) => if down >= 0 { halftone.print(y, left, right, edit row) }
      :print(top, has_headline) => {
        if down < 0 {
          if -34 <= down < -28 { row.add_ink(left, right) }
        } else if has_headline and down < headline_height {
          @print(70 + down / 10, 10, left, right, edit rng, edit row)
        } else {
          @print(top + down / @type_size, @type_size, left, right, edit rng, edit row)
        }
      }
    }

    if column < columns - 1 { row.add_ink(right + gutter - 2, right + gutter + 2) }
  }

  row.lengths.push(u32(width - row.column))
  row.lengths
}

// Prints a row of the story across a column. Half of the strokes' edges are a pixel out of place.
fn Broadsheet.print(self, y: Int, size: Int, left: Int, right: Int, edit rng: Rng, edit row: Row) {
  var x = left
  while x < right {
    for i, length in @story[y % @story.size] {
      end = x + size * length
      if i % 2 == 1 and end < right {
        noise = rng.below(16)
        row.add_ink(x + [-1, 0, 0, 1][noise % 4], end + [-1, 0, 0, 1][noise / 4])
      }

      x = end
    }
  }
}

fn Halftone.print(self, y: Int, left: Int, right: Int, edit row: Row) {
  var start = left
  for x in left..right {
    tone = @darkness + wave_at(23 * x + 9 * y) / 2 + wave_at(41 * y - 13 * x) / 2
    if wave_at(x * @cosine + y * @sine) + wave_at(y * @cosine - x * @sine) < tone { continue }
    row.add_ink(start, x)
    start = x + 1
  }

  row.add_ink(start, right)
}

fn wave_at(phase: Int) -> Int { wave[(phase >> 8) & 255] }

// Returns the issue's first page.
pub fn page() -> Page {
  sheet = Broadsheet.new(0)
  var builder = PageBuilder.new(width)
  for lengths in parallel.filled_by(height, y => sheet.row(y)) { builder.add_row(lengths) }
  builder.finish()
}
