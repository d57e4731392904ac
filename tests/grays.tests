// Views in 4 or 16 grays.

import grayview { Coordinate, Grays, Mark, Page, Picture, Scale, Term, Viewport }
import random
import ../demo/sample { is_in_dot }
import ./plain { Bitmap, page_of }
import ./plain_marks
import ./views { crop, expect_panning_to_agree, whole_view }

fn mean(grays: [Int]) -> F64 { F64(grays.sum()) / F64(grays.size) }

// Expects a rectangle to have only two grays, and every 16 by 16 of it to average within 2 of 191.
fn expect_mix(picture: Picture, pair: [Int], left: Int, top: Int, width: Size, height: Size) {
  expect crop(picture, left, top, width, height).all(gray => pair.has(gray))
  for y in top..=top + height - 16 {
    for x in left..=left + width - 16 { expect 189.0 <= mean(crop(picture, x, y, 16, 16)) <= 193.0 }
  }
}

fn story_page() -> Page {
  story = sample.story()
  page_of(800, 480, (x, y) => story.is_ink(x, y))
}

// Returns a square of upright lines that's marked as a photograph, with any more marks over that.
fn lined_page(side: Size, spacing: Int, more: [Mark]) -> Page {
  var page = page_of(side, side, (x, _) => x % spacing == 0)
  page.set_marks(
    [Mark { left: 0, top: 0, width: side, height: side, kind: :photo(spacing) }] + more
  )
  page
}

test "print gets the nearest gray" {
  page = story_page()
  full = whole_view(page, Scale.new(2))
  fulls: List<u8> = [0, 16, 64, 143, 255]
  expect fulls.map(each => full.pixels.count(gray => gray == each))
    == [7589, 1656, 6286, 1985, 78_484]

  (count, expected) = each((16, [0, 17, 68, 136, 255]), (4, [0, 0, 85, 170, 255]))
  pixels = full.pixels.map(gray => u8(expected[fulls.find(gray) else panic("it isn't listed")]))
  expect whole_view(page, Scale.new(2), Grays.new(count))
    == Picture { width: 400, height: 240, pixels }
}

test "black and white are just as they are in full grays" {
  page = story_page()
  expect whole_view(page, Scale.new(1), each(Grays.all)) == whole_view(page, Scale.new(1))
}

test "an even photograph mixes the grays on either side of its own" {
  page = lined_page(256, 4, [])
  expect crop(whole_view(page, Scale.new(4)), 8, 8, 48, 48).all(gray => gray == 191)
  expect_mix(whole_view(page, Scale.new(4), :four), [170, 255], 8, 8, 48, 48)
  expect_mix(whole_view(page, Scale.new(4), :sixteen), [187, 204], 8, 8, 48, 48)
}

test "print beside a photograph isn't mixed" {
  page = lined_page(256, 4, [Mark { left: 128, top: 0, width: 128, height: 256, kind: :text }])
  expect crop(whole_view(page, Scale.new(4)), 32, 0, 32, 64).all(gray => gray == 143)

  (count, print, pair) = each((4, 170, [170, 255]), (16, 136, [187, 204]))
  picture = whole_view(page, Scale.new(4), Grays.new(count))
  expect crop(picture, 32, 0, 32, 64).all(gray => gray == print)
  expect_mix(picture, pair, 8, 8, 16, 48)
}

test "a photograph that was found keeps its gray" {
  page = page_of(600, 600, (x, y) => is_in_dot(x, y, 0.3, 7.3, 45.0))
  full = crop(whole_view(page, Scale.new(5)), 12, 12, 96, 96)
  expect full.min() == 185 and full.max() == 205 and mean(full).to_fixed(1) == "196.3"

  mixed = crop(whole_view(page, Scale.new(5), :four), 12, 12, 96, 96)
  expect mixed.all(gray => gray == 170 or gray == 255)
  expect 193.0 <= mean(mixed) <= 199.0
}

test "a photograph's gray that's allowed is kept" {
  grays = each(none, some(Grays.four), some(Grays.sixteen))
  expect crop(whole_view(lined_page(192, 3, []), Scale.new(3), grays), 8, 8, 48, 48)
    .all(gray => gray == 170)
}

test "pixels that are shared between two photographs are mixed too" {
  // Every pixel is half over each spacing.
  page = lined_page(256, 4, List.filled_by(64, i => {
    Mark { left: 4 * i, top: 0, width: 2, height: 256, kind: :photo(8) }
  }))

  expect crop(whole_view(page, Scale.new(4)), 8, 8, 48, 48).all(gray => gray == 191)
  expect_mix(whole_view(page, Scale.new(4), :four), [170, 255], 8, 8, 48, 48)
}

test "a hairline doesn't vanish, though white is nearest" {
  page = page_of(192, 64, (x, _) => x == 100)
  expect whole_view(page, Scale.new(64)).pixels == [255, 247, 255]
  expect whole_view(page, Scale.new(64), :four).pixels == [255, 170, 255]
  expect whole_view(page, Scale.new(64), :sixteen).pixels == [255, 238, 255]
}

test "a last pixel that's only partly on the page is lighter" {
  (page, scale) = (page_of(5, 5, (_, _) => true), Scale.new(2))
  expect page.ink_areas(scale, page.bounds(scale)).areas == [4, 4, 2, 4, 4, 2, 2, 2, 1]
  expect whole_view(page, Scale.new(2)).pixels == [0, 0, 64, 0, 0, 64, 64, 64, 143]
  expect whole_view(page, Scale.new(2), :sixteen).pixels == [0, 0, 68, 0, 0, 68, 68, 68, 136]
  expect whole_view(page, Scale.new(2), :four).pixels == [0, 0, 85, 0, 0, 85, 85, 85, 170]
}

test "print is taken to be dark on light, so a white line is fainter than a black one" {
  (is_swapped, full, in_sixteen, in_four) = each((false, 163, 170, 170), (true, 10, 17, 0))
  page = page_of(20, 20, (_, y) => (y == 7) != is_swapped)
  (scale, pixel) = (Scale.new(5), Viewport { x: 0, y: 1, width: 1, height: 1 })
  expect page.draw(scale, pixel).pixels == [u8(full)]
  expect page.draw(scale, pixel, :sixteen).pixels == [u8(in_sixteen)]
  expect page.draw(scale, pixel, :four).pixels == [u8(in_four)]
}

// Returns a page that has a photograph to be found, above runs and specks, and marks over both.
fn random_page(seed: u32) -> Page {
  var rng = random.new(seed)
  (runs, darkness) = (Bitmap.random(260, 240, seed), 0.2 + 0.6 * rng.float())
  var page = page_of(260, 240, (x, y) => {
    if y < 140 { return is_in_dot(x, y, darkness, 6.2, 45.0) }
    y >= 160 and if x < 130 { runs.is_ink(x, y) } else { rng.chance(0.02) }
  })

  page.set_marks(plain_marks.random_marks(edit rng, 260, 240, [2, 7, rng.between(2, 24)]))
  page
}

// Returns the share of the scan's pixels beneath one of a view's that are part of a photograph.
fn photo_share_under(page: Page, scale: Scale, x: Int, y: Int) -> F64 {
  var photo = 0, all = 0
  for row in y * scale.source / scale.output..((y + 1) * scale.source).ceil_div(scale.output) {
    for column in x * scale.source / scale.output..((x + 1) * scale.source).ceil_div(scale.output) {
      photo += Int(page.is_photo(column, row))
      all += 1
    }
  }

  F64(photo) / F64(all)
}

// Returns a pixel's number in a Bayer matrix, by the usual recursion.
fn rank(x: Int, y: Int, side: Int) -> Int {
  if side == 1 { return 0 }
  half = side / 2
  4 * rank(x, y, half) + [[0, 2], [3, 1]][y / half % 2][x / half % 2]
}

test "photographs are dithered, and print gets the nearest gray that isn't fainter than its ink" (
  seed: u32,
  extra: u8,
) {
  set_time_limit(120s)
  (page, scale) = (random_page(seed), Scale.new(20 + Int(extra), 10))

  // This leaves out the pixels that may be only partly on the page.
  bounds = page.bounds(scale)
  viewport = Viewport { width: bounds.width - 1, height: bounds.height - 1 }
  (full, ink) = (page.draw(scale, viewport).pixels, page.ink_areas(scale, viewport))
  for (grays, step) in [(Grays.four, 85), (Grays.sixteen, 17)] {
    for i, gray in page.draw(scale, viewport, grays).pixels {
      (x, y) = (i % viewport.width, i / viewport.width)
      expect gray % step == 0 and (Int(gray) - full[i]).abs() < step

      (below, above) = (Int(full[i]) / step * step, Int(full[i]).round_up(step))
      share = photo_share_under(page, scale, x, y)
      if share == 1.0 {
        is_raised = F64(above - full[i]) / F64(step) < (F64(rank(x, y, 16)) + 0.5) / 256.0
        expect gray == if is_raised { above } else { below }
      } else if share == 0.0 {
        is_too_faint = (255 - above) * ink.full_area < 255 * ink.areas[i]
        expect gray == if full[i] - below < above - full[i] or is_too_faint { below } else { above }
      }
    }
  }
}

test "panning reveals the whole page's pixels, in any grays" (seed: u32, extra: u8, grays: Grays) {
  set_time_limit(120s)
  (page, scale) = (random_page(seed), Scale.new(37 + Int(extra), 37))
  bounds = page.bounds(scale)
  var rng = random.new(seed)
  viewports = List.filled_by(6, _ => Viewport {
    x: rng.between(-20, bounds.width),
    y: rng.between(-20, bounds.height),
    width: rng.below(150),
    height: rng.below(70),
  })

  expect_panning_to_agree(page, scale, viewports, grays)
}

test "a view can have fewer grays at any ratio, from anywhere" (
  a: Term,
  b: Term,
  x: Coordinate,
  y: Coordinate,
  grays: Grays,
) {
  (page, scale) = (lined_page(100, 4, []), Scale.new(max(a, b), min(a, b)))
  for (left, top) in [(x, y), (x, 0), (0, y), (-1, -1)] {
    viewport = Viewport { x: left, y: top, width: 3, height: 2 }
    full = page.draw(scale, viewport).pixels
    for i, gray in page.draw(scale, viewport, grays).pixels {
      expect gray % grays.step == 0 and (Int(gray) - full[i]).abs() < grays.step
    }
  }
}
