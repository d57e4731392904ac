// What views look like, and that panning reveals the same pixels as drawing the whole page.

import grayview { Page, Scale, Viewport }
import random
import ./plain { Bitmap }

// Expects random viewports, including ones that hang over the page, to be cut from the whole view.
fn expect_panning_to_agree(page: Page, scale: Scale, seed: Int) {
  var rng = random.new(seed)
  whole = page.draw(scale, page.bounds(scale))
  for _ in 0..6 {
    viewport = Viewport {
      x: rng.between(-8, whole.width),
      y: rng.between(-8, whole.height),
      width: rng.between(1, 70),
      height: rng.between(1, 70),
    }

    expected = List.filled_by(viewport.width * viewport.height, i => {
      (x, y) = (viewport.x + i % viewport.width, viewport.y + i / viewport.width)
      is_on_page = 0 <= x < whole.width and 0 <= y < whole.height
      if is_on_page { whole.pixels[y * whole.width + x] } else { u8(255) }
    })

    expect page.draw(scale, viewport).pixels == expected
  }
}

test "panning over a random page reveals the whole page's pixels" (seed: u32, extra: u8) {
  page = Bitmap.random(300, 100, seed).page()
  expect_panning_to_agree(page, Scale.new(37 + Int(extra), 37), seed)
}

test "paper is white, ink is black, and a hairline is darker than its share" {
  page = Bitmap.of(12, 4, (x, _) => x == 5 or x >= 8).page()
  scale = Scale.new(4)

  // A quarter of ink would be 191.
  expect page.draw(scale, page.bounds(scale)).pixels == [255, 143, 0]
}

test "at full size, a page with no photographs is drawn as it is" {
  bitmap = Bitmap.random(200, 70, 1)
  page = bitmap.page()
  picture = page.draw(Scale.new(1), page.bounds(Scale.new(1)))
  expect picture.pixels == bitmap.ink.map(is_ink => if is_ink { u8(0) } else { 255 })
}

test "a page or a viewport may be empty" {
  page = Bitmap.of(each(0, 5), each(0, 5), (_, _) => false).page()
  viewport = Viewport { width: each(0, 3), height: each(0, 3) }
  picture = page.draw(Scale.new(2), viewport)
  expect picture.pixels == List.filled(viewport.width * viewport.height, u8(255))
}
