// Rules don't turn a table into a photograph.

import ../demo/sample { is_in_dot }
import ./expecting { expect_found, expect_text, expect_text_below_photo, transposed }
import ./plain { Bitmap, page_of }

fn ruled_table(cell_width: Int, has_upright_rules: Bool) -> Bitmap {
  Bitmap.of(480, 400, (x, y) => {
    (i, j, u, v) = (x / cell_width, y / 20, x % cell_width, y % 20)
    if v < 2 or (has_upright_rules and u < 2) { return true }
    is_one = (i * i + j * j * j + i * j) % 11 < 5
    u is 8..=13 and v is 6..=15 and if is_one { u == 11 } else { not (u is 9..=12 and v is 7..=14) }
  })
}

test "a full grid is text" {
  grid = ruled_table(20, has_upright_rules: true)
  expect grid.ink.count(is_ink => is_ink) == 45_816
  expect_text(grid.page(), grid)
}

test "a full grid that's askew is text" {
  grid = ruled_table(20, has_upright_rules: true)
  askew = Bitmap.of(480, 407, (x, y) => 0 <= y - x / 60 < 400 and grid.is_ink(x, y - x / 60))
  expect_text(askew.page(), askew)
}

test "a full grid below a photograph is text" {
  expect_text_below_photo(ruled_table(20, has_upright_rules: true))
}

test "a table with rules one way is text" {
  level = ruled_table(60, has_upright_rules: false)
  expect level.ink.count(is_ink => is_ink) == 22_312
  for table in [transposed(level), level] { expect_text(table.page(), table) }
}

test "a level screen isn't a grid of rules" {
  darkness = each(0.1, 0.3, 0.5, 0.55, 0.6, 0.8)
  expect_found(page_of(600, 600, (x, y) => is_in_dot(x, y, darkness, 20.0, 0.0)), 32, 32, 568, 568)
}
