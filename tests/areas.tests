// Before tone adjustment, each pixel holds exactly the ink area beneath it.

import grayview { PageBuilder, Scale, Term, Viewport, max_side }
import random
import ./plain { Bitmap }

test "a pixel of the page is shared between the pixels that it lies under" {
  page = Bitmap.of(3, 3, (x, y) => x == 1 and y <= 1).page()
  scale = Scale.new(3, 2)
  view = page.ink_areas(scale, page.bounds(scale))
  expect (view.width, view.height, view.full_area) == (2, 2, 9)
  expect view.areas == [3, 3, 1, 1]
}

test "every row of six pixels is exact, at every small ratio and from every start" {
  for bits in 0..64 {
    bitmap = Bitmap.of(6, 1, (x, _) => (bits >> x) % 2 == 1)
    page = bitmap.page()
    for source in 1..=7 {
      for output in 1..=source {
        scale = Scale.new(source, output)
        for x in -3..8 {
          viewport = Viewport { x, width: 3, height: 1 }
          expect page.ink_areas(scale, viewport).areas == bitmap.ink_areas(scale, viewport)
        }
      }
    }
  }
}

test "any view of a random page agrees with the plain version" (seed: u32) {
  var rng = random.new(seed)
  bitmap = Bitmap.random(rng.below(1200), rng.below(14), seed)
  page = bitmap.page()
  output = [1, 3, 100, max_side / 20][rng.below(4)]
  scale = Scale.new(rng.between(output, 20 * output), output)
  bounds = page.bounds(scale)
  for _ in 0..4 {
    viewport = Viewport {
      x: rng.between(-20, bounds.width + 2),
      y: rng.between(-3, bounds.height + 1),
      width: rng.below(60),
      height: rng.below(8),
    }

    expect page.ink_areas(scale, viewport).areas == bitmap.ink_areas(scale, viewport)
  }
}

test "views across many blocks agree with the plain version, at small ratios and large" (
  seed: u32,
) {
  set_time_limit(120s)
  var rng = random.new(seed)
  bitmap = Bitmap.random(rng.between(250, 400), rng.between(250, 300), seed)
  page = bitmap.page()
  for largest in [2, 9, 22, 70, 300] {
    output = [1, 2, 10, max_side / largest][rng.below(4)]
    scale = Scale.new(rng.between(output, largest * output), output)
    bounds = page.bounds(scale)
    (width, height) = (bounds.width + 3, bounds.height + 3)
    viewport = if rng.chance(0.5) {
      Viewport { x: -2, y: rng.between(-2, bounds.height), width, height: 4 }
    } else {
      Viewport { x: rng.between(-2, bounds.width), y: -2, width: 4, height }
    }

    expect page.ink_areas(scale, viewport).areas == bitmap.ink_areas(scale, viewport)
  }
}

test "solid ink fills each pixel exactly, however many of the page's are under it" {
  var builder = PageBuilder.new(1000)
  for _ in 0..1000 { builder.add_row([0, 1000]) }
  page = builder.finish()
  for whole in 1..=70 {
    for scale in [
      Scale.new(whole),
      Scale.new(100_000 * whole + 1, 100_000),
      Scale.new(100_000 * whole + 99_999, 100_000),
    ] {
      view = page.ink_areas(scale, Viewport { x: 1, y: 1, width: 12, height: 12 })
      expect view.areas == List.filled(144, view.full_area)
    }
  }
}

test "no ink is lost or made up, at any ratio" (a: Term, b: Term, seed: u8) {
  bitmap = Bitmap.random(300, 9, seed)
  page = bitmap.page()
  scale = Scale.new(max(a, b), min(a, b))
  total = page.ink_areas(scale, page.bounds(scale)).areas.sum()
  expect total == bitmap.ink.count(is_ink => is_ink) * scale.output * scale.output
}

test "the widest page is exact at the extreme ratios" {
  var builder = PageBuilder.new(max_side)
  for _ in 0..3 { builder.add_row([0, max_side]) }
  page = builder.finish()

  nearly_one = Scale.new(max_side, max_side - 1)
  corner = Viewport { x: max_side - 2, width: 2, height: 1 }
  expect page.ink_areas(nearly_one, corner).areas == [1 << 48, 0]
  expect page.ink_areas(Scale.new(max_side), Viewport { width: 1, height: 1 }).areas == [3 << 24]
}

test "there's no ink far from the page" {
  page = Bitmap.of(4, 4, (_, _) => true).page()
  far = Viewport {
    x: each(-(1 << 32), 1 << 32),
    y: each(-(1 << 32), 0, 1 << 32),
    width: 2,
    height: 1,
  }

  expect page.ink_areas(Scale.new(each(1, max_side)), far).areas == [0, 0]
}
