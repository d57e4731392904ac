// A table with dot leaders is print.

import random { Rng }
import ../demo/sample { is_in_dot }
import ./expecting { expect_found, expect_text, expect_text_below_photo, transposed, whole }
import ./plain { Bitmap }

fn price_list() -> Bitmap {
  story = sample.story()
  Bitmap.of(600, 630, (x, y) => {
    row = y % 21
    if x is 170..=525 { return x % 7 < 3 and row is 12..=14 }
    row != 20 and story.is_ink(if x < 170 { 2 * x } else { 2 * x - 400 }, 348 + 2 * row)
  })
}

fn grid(across: Int, down: Int, size: Int) -> Bitmap {
  Bitmap.of(600, 600, (x, y) => x % across < size and y % down < size)
}

test "a price list is text" {
  list = price_list()
  expect list.ink.count(is_ink => is_ink) == 35_490
  expect_text(list.page(), list)
}

test "a price list that's askew is text" {
  list = price_list()
  askew = Bitmap.of(600, 635, (x, y) => 0 <= y - x / 120 < 630 and list.is_ink(x, y - x / 120))
  expect_text(askew.page(), askew)
}

test "a price list that's set sideways is text" {
  sideways = transposed(price_list())
  expect_text(sideways.page(), sideways)
}

test "a price list below a photograph is text" { expect_text_below_photo(price_list()) }

test "leaders are text, alone and below a photograph whose screen they fit" {
  leaders = each(grid(6, 13, 2), grid(12, 23, 4))
  expect_text(leaders.page(), leaders)
  expect_text_below_photo(leaders)
}

test "dots that are as far apart both ways are a pale screen" {
  dots = grid(20, 20, 4)
  page = dots.page()
  for y in 0..600 {
    for x in 0..600 { expect page.is_photo(x, y) or not dots.is_ink(x, y) }
  }
}

test "a pale, coarse screen is a photograph" {
  expect_found(
    plain.page_of(600, 600, (x, y) => is_in_dot(x, y, 0.1, 22.0, 45.0)),
    32,
    32,
    568,
    568,
  )
}

// What stands at the ends of a table's lines.
type Words = no_words | all_alike | all_different | stems

// Returns any table that the rule on leaders covers. The hard ones have lines that are a whole
// number of dots apart, or as close as the rule allows.
fn random_table(edit rng: Rng) -> Bitmap {
  story = sample.story()
  var line = 12.0 + rng.float() * if rng.chance(0.9) { 13.0 } else { 30.0 }
  var spacing = line / [1.5, 2.0, 3.0, 1.5 + 3.5 * rng.float()][rng.below(4)]
  if rng.chance(0.5) { (line, spacing) = (line.ceil(), spacing.floor()) }
  size = 1.0 + (spacing - 2.0) * rng.float() * rng.float()
  (is_round, slope) =
    (size > 2.0 and rng.chance(0.5), F64(rng.below(3)) * (rng.float() - 0.5) / 20.0)
  (drift, jitter) = [(0.0, 0.0), (0.0, 0.0), (0.5, 0.0), (0.1, 0.0), (0.0, 1.0)][rng.below(5)]
  offsets = List.filled_by(50, i => spacing * (drift * F64(i) + jitter * rng.float()))
  words = Words.all[rng.below(Words.all.size)]

  // Wider stems would be rows of marks outside the rule, which can't be told from a screen.
  stem_spacing = min(rng.between(3, 9), whole(line / 1.5))
  texts = List.filled_by(50, _ => (rng.below(story.width), 66 + 42 * rng.below(10)))
  (left, right) = (rng.between(40, 140), rng.between(330, 380))
  (margin_x, margin_y) = (rng.below(2) * rng.below(64), rng.below(2) * rng.below(64))

  table = Bitmap.of(420, 420, (x, y) => {
    if x < margin_x or y < margin_y { return false }
    (along, down) = (F64(x + 30) + slope * F64(y), F64(y + 30) - slope * F64(x))
    (number, depth) = (whole(down / line), down % line)
    if words is :no_words or left <= x < right {
      (u, v) = ((along + offsets[number]) % spacing / size, (depth - (line - size) / 2.0) / size)
      return if is_round { (u - 0.5).hypot(v - 0.5) < 0.5 } else { u < 1.0 and 0.0 <= v < 1.0 }
    }

    if words is :stems {
      return whole(along) % stem_spacing < 2 and depth < 0.6 * line
    }

    (start, top) = texts[if words is :all_alike { 0 } else { number }]
    (across, row) = (start + whole(42.0 * along / line), top + whole(42.0 * depth / line))
    row < story.height and story.is_ink(across % story.width, row)
  })

  if rng.chance(0.3) { transposed(table) } else { table }
}

test "any table with leaders is text on a page of its own" (seed: u32) {
  set_time_limit(120s)
  var rng = random.new(seed)
  table = random_table(edit rng)
  expect_text(table.page(), table)
}

test "that holds where a sliver at the table's edge looks like a screen" {
  var rng = random.new(each(43_057, 54_072, 81_420, 123_703, 1_029_527_553))
  table = random_table(edit rng)
  expect_text(table.page(), table)
}

test "any table with leaders is text beyond a gap, and the photograph is found" (seed: u32) {
  set_time_limit(120s)
  var rng = random.new(seed)
  table = random_table(edit rng)
  (spacing, darkness) = (4.0 + 18.0 * rng.float(), 0.15 + 0.6 * rng.float())
  degrees = [0.0, 15.0, 45.0, 90.0 * rng.float()][rng.below(4)]
  (height, gap) = (rng.between(240, 304), max(16, whole(2.0 * spacing) + 1))
  (photo_top, table_top) = if rng.chance(0.5) { (0, height + gap) } else { (420 + gap, 0) }
  page = plain.page_of(420, 420 + gap + height, (x, y) => {
    if 0 <= y - photo_top < height { return is_in_dot(x, y, darkness, spacing, degrees) }
    0 <= y - table_top < 420 and table.is_ink(x, y - table_top)
  })

  expect_text(page, table, table_top)
  expect_found(page, 48, photo_top + 48, 372, photo_top + height - 48)
}
