// Which areas count as photographs.

import grayview { Page }
import random
import ../demo/sample { is_in_dot }
import ./plain { Bitmap, page_of }

// Returns the share of a rectangle that counts as a photograph.
fn photo_share(page: Page, left: Int, top: Int, right: Int, bottom: Int) -> F64 {
  var found = 0, all = 0
  for y in top..bottom by 4 {
    for x in left..right by 4 {
      found += Int(page.is_photo(x, y))
      all += 1
    }
  }

  F64(found) / F64(all)
}

test "a screen is found at any angle and spacing, from light tones to dark" {
  spacing = each(3.0, 4.6, 7.0, 11.0, 22.0)
  degrees = each(0.0, 15.0, 45.0, 47.0)
  page = page_of(256, 256, (x, y) => { is_in_dot(x, y, 0.25 + F64(y) / 512.0, spacing, degrees) })

  expect photo_share(page, 16, 16, 240, 240) == 1.0
}

test "a screen is found when its dots have ragged edges" {
  var rng = random.new(1)
  page = page_of(256, 256, (x, y) => {
    is_in_dot(x, y, 0.25 + F64(x) / 512.0 + 0.06 * rng.normal(), 6.2, 44.0)
  })

  expect photo_share(page, 0, 0, 256, 256) == 1.0
}

test "print isn't a photograph, even with rows of dots or when it's white on black" {
  story = sample.story()
  (shrink, is_reversed) = (each(1, 2, 3), each(false, true))
  page = page_of(story.width / shrink, story.height / shrink, (x, y) => {
    story.is_ink(x * shrink, y * shrink) != is_reversed
  })

  expect photo_share(page, 0, 0, page.width(), page.height()) == 0.0
}

test "transitions have to be both dense and regular" {
  var rng = random.new(1)
  noise = Bitmap.of(256, 256, (_, _) => rng.chance(0.5))
  ruled_table = Bitmap.of(256, 256, (x, y) => x % 50 < 2 or y % 50 < 2)
  solid = Bitmap.of(256, 256, (_, _) => true)
  for bitmap in [noise, ruled_table, solid] {
    expect photo_share(bitmap.page(), 0, 0, 256, 256) == 0.0
  }

  shading = Bitmap.of(256, 256, (x, _) => x % 6 < 3)
  expect photo_share(shading.page(), 0, 0, 256, 256) == 1.0
}

test "a caption isn't part of the photograph above it, wherever the tiles fall" {
  story = sample.story()
  (bottom, shrink) = (each(192, 197, 202, 207), each(1, 2))
  caption = bottom + 16
  bitmap = Bitmap.of(384, 320, (x, y) => {
    if y < bottom { return is_in_dot(x, y, 0.4, 6.2 / F64(shrink), 45.0) }
    y >= caption and story.is_ink(x * shrink, 70 + (y - caption) * shrink)
  })

  page = bitmap.page()

  // A tile with only a sliver of the photograph may go either way, when print is this near to it.
  expect photo_share(page, 0, 0, 384, bottom.round_down(16)) == 1.0
  for y in caption..320 {
    for x in 0..384 { expect not (bitmap.is_ink(x, y) and page.is_photo(x, y)) }
  }
}

test "photographs with different screens are both found when they touch" {
  page = page_of(512, 256, (x, y) => {
    if x < 256 { is_in_dot(x, y, 0.4, 11.0, 15.0) } else { is_in_dot(x, y, 0.6, 4.0, 45.0) }
  })

  expect photo_share(page, 0, 0, 512, 256) == 1.0
}

test "a thin line across a photograph is part of it" {
  page = page_of(256, 256, (x, y) => 100 <= x < 103 or is_in_dot(x, y, 0.3, 6.2, 45.0))
  expect photo_share(page, 0, 32, 256, 224) == 1.0
}

test "nothing off the page is a photograph" {
  page = page_of(200, 200, (x, y) => is_in_dot(x, y, 0.4, 6.2, 45.0))
  expect page.is_photo(0, 0) and page.is_photo(199, 100)
  for (x, y) in [(-1, 0), (0, -1), (200, 100), (100, 200), (Int.max_value(), Int.min_value())] {
    expect not page.is_photo(x, y)
  }
}

test "a photograph of 200 pixels a side is found, wherever it is" (left: u8, top: u8) {
  page = page_of(460, 460, (x, y) => {
    0 <= x - left < 200 and 0 <= y - top < 200 and is_in_dot(x, y, 0.4, 6.2, 45.0)
  })

  expect photo_share(page, Int(left) + 16, Int(top) + 16, Int(left) + 184, Int(top) + 184) == 1.0
}

test "a photograph has no holes beyond a gap from a finer one" {
  left = each(320, 336, 352, 368)
  page = page_of(left + 400, 400, (x, y) => {
    if x < left { return x < left - 32 and is_in_dot(x, y, 0.3, 7.93, 0.0) }
    is_in_dot(x, y, 0.655, 11.36, 45.0)
  })

  expect photo_share(page, left + 32, 32, left + 368, 368) == 1.0
}

test "a photograph of 240 pixels a side is found, whatever its screen" (seed: u32) {
  var rng = random.new(seed)
  (spacing, degrees) = (4.0 + 20.0 * rng.float(), 90.0 * rng.float())
  (darkness, left, top) = (0.15 + 0.7 * rng.float(), rng.below(128), rng.below(128))
  page = page_of(400, 400, (x, y) => {
    0 <= x - left < 240 and 0 <= y - top < 240 and is_in_dot(x, y, darkness, spacing, degrees)
  })

  expect photo_share(page, left + 48, top + 48, left + 192, top + 192) == 1.0
}
