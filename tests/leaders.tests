// A table with dot leaders is print.

import grayview { Page, Scale }
import ../demo/sample { is_in_dot }
import ./plain { Bitmap }

// Expects all of some print's ink to be text, on a page that has it from row `top` down.
fn expect_text(page: Page, print: Bitmap, top: Int = 0) {
  picture = page.draw(Scale.new(1), page.bounds(Scale.new(1)))
  var in_photo = 0, not_black = 0
  for y in 0..print.height {
    for x in 0..print.width {
      if not print.is_ink(x, y) { continue }
      in_photo += Int(page.is_photo(x, top + y))
      not_black += Int(picture.pixels[(top + y) * picture.width + x] != 0)
    }
  }

  expect (in_photo, not_black) == (0, 0)
}

fn expect_found(page: Page, left: Int, top: Int, right: Int, bottom: Int) {
  for y in top..bottom {
    for x in left..right { expect page.is_photo(x, y) }
  }
}

fn expect_text_below_photo(print: Bitmap) {
  page = plain.page_of(print.width, 288 + print.height, (x, y) => {
    if y < 256 { is_in_dot(x, y, 0.4, 7.3, 45.0) } else { y >= 288 and print.is_ink(x, y - 288) }
  })

  expect_text(page, print, 288)
  expect_found(page, 16, 16, print.width - 16, 240)
}

fn transposed(print: Bitmap) -> Bitmap {
  Bitmap.of(print.height, print.width, (x, y) => print.is_ink(y, x))
}

fn price_list() -> Bitmap {
  story = sample.story()
  Bitmap.of(600, 630, (x, y) => {
    row = y % 21
    if x is 170..=525 { return x % 7 < 3 and row is 12..=14 }
    row != 20 and story.is_ink(if x < 170 { 2 * x } else { 2 * x - 400 }, 348 + 2 * row)
  })
}

fn grid(across: Int, down: Int, size: Int) -> Bitmap {
  Bitmap.of(600, 600, (x, y) => x % across < size and y % down < size)
}

test "a price list is text" {
  list = price_list()
  expect list.ink.count(is_ink => is_ink) == 35_490
  expect_text(list.page(), list)
}

test "a price list that's askew is text" {
  list = price_list()
  askew = Bitmap.of(600, 635, (x, y) => 0 <= y - x / 120 < 630 and list.is_ink(x, y - x / 120))
  expect_text(askew.page(), askew)
}

test "a price list that's set sideways is text" {
  sideways = transposed(price_list())
  expect_text(sideways.page(), sideways)
}

test "a price list below a photograph is text" { expect_text_below_photo(price_list()) }

test "leaders are text, alone and below a photograph whose screen they fit" {
  leaders = each(grid(6, 13, 2), grid(12, 23, 4))
  expect_text(leaders.page(), leaders)
  expect_text_below_photo(leaders)
}

test "dots that are as far apart both ways are a pale screen" {
  dots = grid(20, 20, 4)
  page = dots.page()
  for y in 0..600 {
    for x in 0..600 { expect page.is_photo(x, y) or not dots.is_ink(x, y) }
  }
}

test "a pale, coarse screen is a photograph" {
  expect_found(
    plain.page_of(600, 600, (x, y) => is_in_dot(x, y, 0.1, 22.0, 45.0)),
    32,
    32,
    568,
    568,
  )
}
