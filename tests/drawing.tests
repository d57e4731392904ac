// What views look like, and that panning reveals the same pixels as drawing the whole page.

import grayview { Coordinate, Page, Scale, Term, Viewport, max_side }
import parallel
import random
import ../demo/sample { is_in_dot }
import ./plain { Bitmap, page_of }
import ./views { expect_panning_to_agree, whole_view }

// Pans to a few random places, some of which hang over the page.
fn pan_at_random(page: Page, scale: Scale, seed: Int) {
  var rng = random.new(seed)
  bounds = page.bounds(scale)
  viewports = List.filled_by(6, _ => Viewport {
    x: rng.between(-8, bounds.width),
    y: rng.between(-8, bounds.height),
    width: rng.between(1, 70),
    height: rng.between(1, 70),
  })

  expect_panning_to_agree(page, scale, viewports)
}

test "panning over a random page reveals the whole page's pixels" (seed: u32, extra: u8) {
  page = Bitmap.random(300, 100, seed).page()
  pan_at_random(page, Scale.new(37 + Int(extra), 37), seed)
}

test "paper is white, ink is black, and a hairline is darker than its share" {
  page = Bitmap.of(12, 4, (x, _) => x == 5 or x >= 8).page()
  scale = Scale.new(4)

  // A quarter of ink would be 191.
  expect whole_view(page, scale).pixels == [255, 143, 0]
}

test "at full size, a page with no photographs is drawn as it is" {
  bitmap = Bitmap.random(200, 70, 1)
  page = bitmap.page()
  picture = whole_view(page, Scale.new(1))
  expect picture.pixels == bitmap.ink.map(is_ink => if is_ink { u8(0) } else { 255 })
}

test "a page or a viewport may be empty" {
  page = Bitmap.of(each(0, 5), each(0, 5), (_, _) => false).page()
  viewport = Viewport { width: each(0, 3), height: each(0, 3) }
  picture = page.draw(Scale.new(2), viewport)
  expect picture.pixels == List.filled(viewport.width * viewport.height, u8(255))
}

// Two photographs with different screens, one of which runs off the page, above some print.
fn illustrated_page() -> Page {
  story = sample.story()
  page = page_of(459, 301, (x, y) => {
    if y >= 210 { return y >= 235 and story.is_ink(x, y - 165) }
    if x < 230 {
      return x > 20 and is_in_dot(x, y, 0.3 + F64(y) / 500.0, 4.0, 45.0)
    }

    is_in_dot(x, y, 0.7 - F64(x) / 1000.0, 12.0, 15.0)
  })

  expect page.is_photo(100, 100) and page.is_photo(458, 100) and not page.is_photo(100, 280)
  page
}

test "panning over photographs and their borders reveals the whole page's pixels" {
  page = illustrated_page()
  for i, ratio in [1.0, 1.01, 1.5, 2.0, 3.3, 7.77, 16.0, 41.5, 500.0] {
    pan_at_random(page, Scale.near(ratio), i)
  }
}

test "a viewport of one pixel shows the same gray as the whole page, everywhere" {
  page = illustrated_page()
  scale = Scale.new(17, 3)
  whole = whole_view(page, scale)
  for i, gray in whole.pixels {
    viewport = Viewport { x: i % whole.width, y: i / whole.width, width: 1, height: 1 }
    expect page.draw(scale, viewport).pixels == [gray]
  }
}

test "views that are drawn at the same time agree with the whole page" {
  page = illustrated_page()
  scale = Scale.new(5, 2)
  bounds = page.bounds(scale)
  strips = parallel.filled_by(11, i => {
    page.draw(scale, Viewport { y: 11 * i, width: bounds.width, height: 11 }).pixels
  })

  expect strips.flatten() == page.draw(scale, bounds).pixels
}

test "print beside photographs is drawn as it would be alone, and is never fainter than its ink" {
  story = sample.story()
  alone = page_of(459, 301, (x, y) => y >= 235 and story.is_ink(x, y - 165))
  page = illustrated_page()
  for ratio in [1.0, 2.5, 4.0, 9.0] {
    scale = Scale.near(ratio)
    caption = Viewport { ..page.bounds(scale), y: scale.reduce(235) }
    picture = page.draw(scale, caption)
    expect picture.pixels == alone.draw(scale, caption).pixels

    ink = page.ink_areas(scale, caption)
    for i, gray in picture.pixels {
      expect F64(255 - gray) >= (255.0 * F64(ink.areas[i]) / F64(ink.full_area)).floor()
    }
  }
}

// Returns the mean of some grays, and their standard deviation.
fn mean_and_spread(grays: [F64]) -> (F64, F64) {
  mean = grays.sum() / F64(grays.size)
  (mean, (grays.sum(gray => (gray - mean).powi(2)) / F64(grays.size)).sqrt())
}

test "an even tint loses its dots and keeps its gray, at any ratio" {
  (spacing, degrees, darkness) = each((4.6, 45.0, 0.5), (6.2, 15.0, 0.25), (11.0, 0.0, 0.7))
  page = page_of(320, 320, (x, y) => is_in_dot(x, y, darkness, spacing, degrees))
  for ratio in [1.0, 1.7, 2.5, 4.0, 5.3, 8.0] {
    scale = Scale.near(ratio)
    (inset, side) = (scale.reduce(40), scale.reduce(240))
    middle = Viewport { x: inset, y: inset, width: side, height: side }
    ink = page.ink_areas(scale, middle)
    plain_grays = ink.areas.map(area => 255.0 - 255.0 * F64(area) / F64(ink.full_area))
    (plain_mean, plain_spread) = mean_and_spread(plain_grays)
    (mean, spread) = mean_and_spread(page.draw(scale, middle).pixels.map(gray => F64(gray)))
    expect (mean - plain_mean).abs() < 2.0

    // Dots a little smaller than a pixel leave a slow moire, which a small tent only halves.
    expect spread < plain_spread / 2.0

    // A span of three pixels passes up to a ninth of a screen that it does not fit evenly.
    expect spread < max(5.0, plain_spread / 9.0)
  }
}

test "panning agrees on any repeating pattern, whatever is made of it" (seed: u32) {
  var rng = random.new(seed)
  side = rng.between(2, 26)
  cell = List.filled_by(side * side, _ => rng.chance(0.4))
  (left, top) = (rng.below(70), rng.below(70))
  page = page_of(rng.between(130, 260), rng.between(130, 260), (x, y) => {
    x >= left and y >= top and cell[y % side * side + x % side]
  })

  pan_at_random(page, Scale.new(rng.between(10, 90), 10), seed)
}

// The claims only cover the calls that return, so these two look for one that doesn't.
test "a view can be drawn at any ratio, from anywhere" (
  a: Term,
  b: Term,
  x: Coordinate,
  y: Coordinate,
) {
  page = page_of(200, 136, (column, row) => is_in_dot(column, row, 0.4, 6.2, 45.0))
  expect page.is_photo(100, 100)
  scale = Scale.new(max(a, b), min(a, b))
  bounds = page.bounds(scale)
  whole = page.draw(scale, bounds)
  for (left, top) in [(x, y), (x, 0), (0, y), (x % bounds.width, y % bounds.height)] {
    viewport = Viewport { x: left, y: top, width: 3, height: 2 }
    areas = page.ink_areas(scale, viewport).areas
    for i, gray in page.draw(scale, viewport).pixels {
      (column, row) = (left + i % 3, top + i / 3)
      if 0 <= column < bounds.width and 0 <= row < bounds.height {
        expect gray == whole.pixels[row * bounds.width + column]
      } else {
        expect (gray, areas[i]) == (255, 0)
      }
    }
  }
}

test "a viewport may be as wide or as tall as the largest page" {
  page = illustrated_page()
  scale = Scale.new(each(3, 200), 2)
  whole = whole_view(page, scale)
  wide = page.draw(scale, Viewport { x: -5, y: 1, width: max_side, height: 1 }).pixels
  expect wide[5..][..whole.width] == whole.pixels.chunk(1, whole.width)
  tall = page.draw(scale, Viewport { x: 1, y: -5, width: 1, height: max_side }).pixels
  expect tall[5..][..whole.height]
    == List.filled_by(whole.height, y => whole.pixels[y * whole.width + 1])
}
