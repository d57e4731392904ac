// What the tests on telling print from photographs expect of a page.

import grayview { Page, Scale }
import ../demo/sample { is_in_dot }
import ./plain { Bitmap }
import ./views { whole_view }

// Expects all of some print's ink to be text, on a page that has it from row `top` down.
pub fn expect_text(page: Page, print: Bitmap, top: Int = 0) {
  picture = whole_view(page, Scale.new(1))
  var in_photo = 0, not_black = 0
  for y in 0..print.height {
    for x in 0..print.width {
      if not print.is_ink(x, y) { continue }
      in_photo += Int(page.is_photo(x, top + y))
      not_black += Int(picture.pixels[(top + y) * picture.width + x] != 0)
    }
  }

  expect (in_photo, not_black) == (0, 0)
}

// Counts the pixels of some print's ink that count as photograph.
pub fn count_blotted(page: Page, print: Bitmap) -> Int {
  var count = 0
  for i, is_ink in print.ink {
    count += Int(is_ink and page.is_photo(i % print.width, i / print.width))
  }

  count
}

// Expects each pixel of a rectangle to count as photograph.
pub fn expect_found(page: Page, left: Int, top: Int, right: Int, bottom: Int) {
  for y in top..bottom {
    for x in left..right { expect page.is_photo(x, y) }
  }
}

pub fn expect_text_below_photo(print: Bitmap) {
  page = plain.page_of(print.width, 288 + print.height, (x, y) => {
    if y < 256 { is_in_dot(x, y, 0.4, 7.3, 45.0) } else { y >= 288 and print.is_ink(x, y - 288) }
  })

  expect_text(page, print, 288)
  expect_found(page, 16, 16, print.width - 16, 240)
}

pub fn transposed(print: Bitmap) -> Bitmap {
  Bitmap.of(print.height, print.width, (x, y) => print.is_ink(y, x))
}

pub fn whole(number: F64) -> Int { number.floor().to_int() else panic("a finite number") }
