// Rules don't turn a table into a photograph.

import grayview { Mark, Scale }
import random { Rng }
import ../demo/sample { is_in_dot }
import ./expecting {
  count_blotted, expect_found, expect_text, expect_text_below_photo, transposed, whole,
}
import ./figures { Table }
import ./plain { Bitmap, page_of }
import ./views { whole_view }

fn ruled_table(cell_width: Int, has_upright_rules: Bool) -> Bitmap {
  Bitmap.of(480, 400, (x, y) => {
    (i, j, u, v) = (x / cell_width, y / 20, x % cell_width, y % 20)
    if v < 2 or (has_upright_rules and u < 2) { return true }
    is_one = (i * i + j * j * j + i * j) % 11 < 5
    u is 8..=13 and v is 6..=15 and if is_one { u == 11 } else { not (u is 9..=12 and v is 7..=14) }
  })
}

test "a full grid is text" {
  grid = ruled_table(20, has_upright_rules: true)
  expect grid.ink.count(is_ink => is_ink) == 45_816
  expect_text(grid.page(), grid)
}

test "a full grid that's askew is text" {
  grid = ruled_table(20, has_upright_rules: true)
  askew = Bitmap.of(480, 407, (x, y) => 0 <= y - x / 60 < 400 and grid.is_ink(x, y - x / 60))
  expect_text(askew.page(), askew)
}

test "a full grid below a photograph is text" {
  expect_text_below_photo(ruled_table(20, has_upright_rules: true))
}

test "a mark outranks the rule on ruled tables" {
  var page = ruled_table(20, has_upright_rules: true).page()
  page.set_marks([Mark { left: 40, top: 40, width: 100, height: 60, kind: :photo(20) }])
  for y in 0..400 {
    for x in 0..480 {
      expect page.is_photo(x, y) == (40 <= x < 140 and 40 <= y < 100)
    }
  }

  page.set_marks([])
  expect not Bitmap.of(480, 400, (x, y) => page.is_photo(x, y)).ink.has(true)
  pixels = whole_view(page, Scale.new(1), :four).pixels
  expect pixels.count(gray => gray == 0) == 45_816
  expect pixels.count(gray => gray == 255) == 480 * 400 - 45_816
}

test "a table with rules one way is text" {
  level = ruled_table(60, has_upright_rules: false)
  expect level.ink.count(is_ink => is_ink) == 22_312
  for table in [transposed(level), level] { expect_text(table.page(), table) }
}

test "a level screen isn't a grid of rules" {
  darkness = each(0.1, 0.3, 0.5, 0.55, 0.6, 0.8)
  expect_found(page_of(600, 600, (x, y) => is_in_dot(x, y, darkness, 20.0, 0.0)), 32, 32, 568, 568)
}

// What's between a table's rules.
type Filling = nothing | figures | leaders

// Lays out a table in any way that the limit on rules covers, and returns it without its rules and
// with them.
fn lay_out(table: Table, side: Int, edit rng: Rng) -> (Bitmap, Bitmap) {
  filling = [Filling.nothing, :figures, :figures, :figures, :leaders][rng.below(5)]
  (has_level, has_upright) =
    [(true, true), (true, true), (true, false), (false, true)][rng.below(4)]
  slope = F64(rng.below(2)) * (6.0 * rng.float() - 3.0).to_radians().tan()
  (left, top) = (F64(rng.below(2) * rng.below(80)), F64(rng.below(2) * rng.below(80)))
  (right, bottom) = (F64(side - rng.below(80)), F64(side - rng.below(80)))
  (is_sideways, dot_spacing) = (rng.chance(0.3), F64(rng.between(3, whole(table.down / 1.5))))
  var bare = Bitmap.of(side, side, (_, _) => false), ruled = copy bare
  for i in 0..side * side {
    (x, y) = if is_sideways {
      (F64(i / side), F64(i % side))
    } else {
      (F64(i % side), F64(i / side))
    }

    (along, down) = (x + slope * y, y - slope * x)
    if not (left <= along < right and top <= down < bottom) { continue }
    bare.ink[i] = match filling {
      :nothing => false
      :figures => table.is_in_figure(along, down)
      :leaders => along % dot_spacing < 2.0 and whole(table.down - down % table.down) is 2 | 3
    }

    ruled.ink[i] = bare.ink[i]
      or (has_level and down % table.down < F64(table.room))
      or (has_upright and along % table.across < F64(table.room))
  }

  (bare, ruled)
}

// Figures that fill their cells join each rule to the next. Their sides then make unbroken lines
// that are too close for the limit, and may be smoothed.
fn has_full_cells(table: Table) -> Bool { table.room + table.figure.height == whole(table.down) }

// Returns a table whose rules would be at least 12 pixels apart, and the random numbers after it.
fn random_table(seed: Int) -> (Table, Rng) {
  var rng = random.new(seed)
  table = Table.random(12.0, edit rng)
  (table, rng)
}

fn expect_table_text(table: Table, edit rng: Rng) {
  (bare, ruled) = lay_out(table, 352, edit rng)
  if count_blotted(bare.page(), bare) == 0 { expect_text(ruled.page(), ruled) }
}

test "any table that's text without its rules is text with them" (seed: u32) {
  set_time_limit(120s)
  var (table, rng) = random_table(seed)
  if not has_full_cells(table) { expect_table_text(table, edit rng) }
}

fn expect_table_text_beyond_gap(table: Table, edit rng: Rng) {
  (bare, ruled) = lay_out(table, 288, edit rng)
  spacing = F64(rng.between(12, 22)) * [1.0, 0.5, 0.7071][rng.below(3)]
  (degrees, darkness) = (45.0 * F64(rng.below(2)), 0.2 + 0.5 * rng.float())
  (height, gap) = (rng.between(240, 304), max(16, whole(2.0 * spacing) + 1))
  (photo_top, table_top) = if rng.chance(0.5) { (0, height + gap) } else { (288 + gap, 0) }
  alone = Bitmap.of(288, 288 + gap + height, (x, y) => {
    0 <= y - table_top < 288 and bare.is_ink(x, y - table_top)
  })

  if count_blotted(alone.page(), alone) > 0 { return }
  page = page_of(288, alone.height, (x, y) => {
    if 0 <= y - photo_top < height { return is_in_dot(x, y, darkness, spacing, degrees) }
    0 <= y - table_top < 288 and ruled.is_ink(x, y - table_top)
  })

  expect_text(page, ruled, table_top)
  expect_found(page, 48, photo_top + 48, 240, photo_top + height - 48)
}

test "so it is beyond a gap, and the photograph is found" (seed: u32) {
  set_time_limit(120s)
  var (table, rng) = random_table(seed)
  if not has_full_cells(table) { expect_table_text_beyond_gap(table, edit rng) }
}

test "one table whose figures fill their cells is text too" {
  var (table, rng) = random_table(3_063_197_844)
  expect has_full_cells(table)
  expect_table_text(table, edit rng)
}

test "so is another, beyond a gap" {
  var (table, rng) = random_table(1_619_796_394)
  expect has_full_cells(table)
  expect_table_text_beyond_gap(table, edit rng)
}

test "any screen that's nearly level is found, where its dots join up into lines" (seed: u32) {
  var rng = random.new(seed)
  (spacing, darkness) = (8.0 + 15.0 * rng.float(), 0.45 + 0.25 * rng.float())
  degrees = 45.0 * F64(rng.below(2)) + F64(rng.below(2)) * (6.0 * rng.float() - 3.0)
  page = page_of(288, 288, (x, y) => is_in_dot(x, y, darkness, spacing, degrees))
  expect_found(page, 48, 48, 240, 240)
}
