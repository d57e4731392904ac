// Marking what's text and what's a photograph.

import grayview { Coordinate, Mark, MarkError, Page, PageBuilder, Scale, Side, Viewport, max_side }
import parallel
import random
import ../demo/sample { is_in_dot }
import ./plain { Bitmap, page_of }
import ./plain_marks
import ./views { grays_in, whole_view }

fn text(left: Coordinate, top: Coordinate, width: Side, height: Side) -> Mark {
  Mark { left, top, width, height, kind: :text }
}

fn photo(left: Coordinate, top: Coordinate, width: Side, height: Side, spacing: Int?) -> Mark {
  Mark { left, top, width, height, kind: :photo(spacing) }
}

fn is_in_screen(x: Int, y: Int, darkness: F64) -> Bool { is_in_dot(x, y, darkness, 7.3, 45.0) }

fn photo_pixels(page: Page) -> List<Bool> {
  Bitmap.of(page.width(), page.height(), (x, y) => page.is_photo(x, y)).ink
}

fn photo_count(page: Page) -> Int { photo_pixels(page).count(is_photo => is_photo) }

// Expects a pixel to have the gray of text, which is within rounding of the curve in NOTES.md.
fn expect_gray_of_text(page: Page, scale: Scale, x: Coordinate, y: Coordinate) {
  pixel = Viewport { x, y, width: 1, height: 1 }
  ink = page.ink_areas(scale, pixel)
  paper = 1.0 - F64(ink.areas[0]) / F64(ink.full_area)
  expect (F64(page.draw(scale, pixel).pixels[0]) - 255.0 * paper * paper).abs() < 0.7
}

test "print on a tint can be marked as text, and an empty list gives the page as it was found" {
  story = sample.story()
  bitmap = Bitmap.of(800, 480, (x, y) => story.is_ink(x, y) or is_in_screen(x, y, 0.2))
  var page = bitmap.page()
  (found, grays) = (photo_pixels(page), grays_in(page, 0, 0, 800, 480))
  expect photo_count(page) == 304_640
  blurred = Bitmap.of(800, 480, (x, y) => story.is_ink(x, y) and page.is_photo(x, y))
  expect blurred.ink.count(is_ink => is_ink) == 37_342

  page.set_marks([text(0, 0, 800, 480)])
  expect photo_count(page) == 0
  expect bitmap.ink.count(is_ink => is_ink) == 97_588
  expect grays_in(page, 0, 0, 800, 480) == bitmap.ink.map(is_ink => if is_ink { 0 } else { 255 })

  page.set_marks([])
  expect photo_pixels(page) == found
  expect grays_in(page, 0, 0, 800, 480) == grays
}

test "a small portrait can be marked, with or without its spacing" {
  portrait = Bitmap.of(400, 400, (x, y) => 101 <= x < 197 and 107 <= y < 203)
  var page = page_of(400, 400, (x, y) => portrait.is_ink(x, y) and is_in_screen(x, y, 0.4))
  expect photo_count(page) == 0

  page.set_marks([photo(101, 107, 96, 96, each(some(7), none))])
  expect photo_pixels(page) == portrait.ink
  expect photo_count(page) == 9216
  expect grays_in(page, 117, 123, 64, 64).all(gray => 145 <= gray <= 185)
  for i, gray in grays_in(page, 0, 0, 400, 400) { expect portrait.ink[i] or gray == 255 }
}

test "a portrait loses its dots and keeps its gray, whatever its spacing" (seed: u32) {
  var rng = random.new(seed)
  (spacing, degrees) = (rng.between(4, 24), [0.0, 45.0, 90.0 * rng.float()][rng.below(3)])
  side = max(96, 8 * spacing)
  bitmap = Bitmap.of(side, side, (x, y) => is_in_dot(x, y, 0.45, F64(spacing), degrees))
  paper = 255 * bitmap.ink.count(is_ink => not is_ink) / bitmap.ink.size

  // Dots beat against the scan's pixels, so some have a couple more than others, in broad bands.
  most = 20 + 2 * 255 / (spacing * spacing)
  var page = bitmap.page()
  for given in [some(spacing), none] {
    page.set_marks([photo(0, 0, side, side, given)])
    expect grays_in(page, 32, 32, side - 64, side - 64).all(gray => (gray - paper).abs() <= most)
  }
}

test "a highlight is smoothed with the rest of its photograph" {
  var page = page_of(600, 400, (x, y) => is_in_screen(x, y, if x < 300 { 0.4 } else { 0.01 }))
  expect photo_count(page) == 121_600
  expect grays_in(page, 332, 32, 236, 336).count(gray => gray == 0) == 471

  page.set_marks([photo(0, 0, 600, 400, none)])
  expect photo_count(page) == 240_000
  expect grays_in(page, 332, 32, 236, 336).all(gray => gray >= 245)
  expect grays_in(page, 32, 32, 236, 336).all(gray => 140 <= gray <= 185)
}

test "a mark's edges are exact" {
  found = page_of(600, 600, (x, y) => is_in_screen(x, y, 0.4))
  expect photo_count(found) == 360_000
  var page = copy found
  page.set_marks([text(101, 203, 50, 30)])
  outside = Bitmap.of(600, 600, (x, y) => not (101 <= x < 151 and 203 <= y < 233)).ink
  expect photo_pixels(page) == outside

  inside = grays_in(page, 101, 203, 50, 30)
  expect inside.count(gray => gray == 0) == 499
  expect inside.count(gray => gray == 255) == 1001
  before = grays_in(found, 0, 0, 600, 600)
  for i, gray in grays_in(page, 0, 0, 600, 600) { expect not outside[i] or gray == before[i] }

  scale = Scale.new(5, 2)
  reduced = whole_view(found, scale).pixels
  for i, gray in whole_view(page, scale).pixels {
    (x, y) = (i % 240, i / 240)
    if not (40 <= x <= 60 and 81 <= y <= 93) { expect gray == reduced[i] }
    if 41 <= x <= 59 and 82 <= y <= 92 { expect_gray_of_text(page, scale, x, y) }
  }

  for ratio in [Scale.new(1), scale] {
    expect page.ink_areas(ratio, page.bounds(ratio)) == found.ink_areas(ratio, page.bounds(ratio))
  }
}

test "a pixel that's partly marked mixes the treatments by area" {
  var page = page_of(64, 64, (x, _) => x % 2 == 0)
  page.set_marks([photo(0, 0, 33, 64, 4)])
  grays = page.draw(Scale.new(2), Viewport { x: 15, y: 16, width: 3, height: 1 }).pixels
  for i, expected in [128, 96, 64] { expect (Int(grays[i]) - expected).abs() <= 1 }
}

test "smoothing takes in the print beside it" {
  var page = page_of(21, 21, (x, y) => (x, y) == (10, 10))
  page.set_marks([photo(0, 0, 21, 21, 2)])
  expect grays_in(page, 7, 10, 7, 1) == [255, 246, 236, 227, 236, 246, 255]

  page.set_marks([photo(0, 0, 21, 21, 2), text(10, 10, 1, 1)])
  expect grays_in(page, 7, 10, 7, 1) == [255, 246, 236, 0, 236, 246, 255]
}

test "the last mark wins, and only what's on the page counts" {
  var page = page_of(100, 100, (_, _) => false)
  page.set_marks([photo(10, 10, 50, 50, 8), text(30, 30, 50, 50)])
  expect photo_count(page) == 1600
  page.set_marks([text(30, 30, 50, 50), photo(10, 10, 50, 50, 8)])
  expect photo_count(page) == 2500
  page.set_marks([photo(-20, 90, 50, 50, 8)])
  expect photo_count(page) == 300
  expect not page.is_photo(-1, 95)
  expect not page.is_photo(5, 100)
  page.set_marks([photo(100, 0, 50, 50, none), photo(5, 5, 0, 50, none)])
  expect photo_count(page) == 0
}

test "a list is refused for its first bad mark, and changes nothing" {
  var page = page_of(100, 100, (_, _) => false)
  page.set_marks([photo(10, 10, 50, 50, 8), text(30, 30, 50, 50)])
  (first, last) = (text(0, 0, 100, 100), photo(0, 0, 100, 100, 25))
  expect page.set_marks([first, photo(0, 0, 100, 100, none), last]) fails MarkError {
    index: 1,
    problem: :no_screen,
  }

  expect photo_count(page) == 1600
  expect page.set_marks([first, photo(0, 0, 100, 100, 1), last]) fails MarkError {
    index: 1,
    problem: :spacing_out_of_range,
  }

  expect photo_count(page) == 1600
}

test "the largest page can be marked all over, and to the pixel" {
  set_time_limit(120s)
  var builder = PageBuilder.new(max_side)
  for _ in 0..max_side { builder.add_row([max_side]) }
  var page = builder.finish()
  (bytes, middle, last) = (page.stored_bytes(), 9_000_001, max_side - 1)
  page.set_marks([photo(0, 0, max_side, max_side, 24), text(middle, middle, 1, 1)])
  expect page.stored_bytes() - bytes < 1000
  for y in middle - 1..=middle + 1 {
    for x in middle - 1..=middle + 1 { expect page.is_photo(x, y) == ((x, y) != (middle, middle)) }
  }

  for (x, y) in [(0, 0), (last, 0), (0, last), (last, last)] { expect page.is_photo(x, y) }
  expect grays_in(page, middle - 960, middle - 540, 1920, 1080).all(gray => gray == 255)
  expect whole_view(page, Scale.new(max_side)).pixels == [255]
}

// Two photographs above some print. Its sides aren't whole tiles, and the dots run off the page.
fn illustrated_page() -> Page {
  story = sample.story()
  page = page_of(299, 243, (x, y) => {
    if y < 40 { return story.is_ink(x, y + 70) }
    y >= 60 and if x < 150 { is_in_dot(x, y, 0.3, 4.0, 45.0) } else { is_in_screen(x, y, 0.6) }
  })

  expect page.is_photo(298, 150) and page.is_photo(100, 242) and not page.is_photo(100, 10)
  page
}

test "text that's marked right to the page's edge isn't smoothed there" {
  var page = illustrated_page()
  page.set_marks([each(text(0, 0, 299, 243), text(-9, -9, 999, 999))])
  for ratio in [2.0, 3.3, 7.0, 40.0, 1000.0] {
    scale = Scale.near(ratio)
    Viewport { width, height, .. } = page.bounds(scale)
    for x in 0..width { expect_gray_of_text(page, scale, x, height - 1) }
    for y in 0..height { expect_gray_of_text(page, scale, width - 1, y) }
  }
}

test "marks change only what's over them, and panning still agrees" (seed: u32) {
  set_time_limit(120s)
  var rng = random.new(seed)
  found = illustrated_page()
  marks = plain_marks.random_marks(edit rng, 299, 243, [2, 7, 24])
  var page = copy found
  page.set_marks(marks)
  scale = Scale.new(rng.between(10, [30, 400][rng.below(2)]), 10)
  bounds = page.bounds(scale)
  expect page.ink_areas(scale, bounds) == found.ink_areas(scale, bounds)

  // These are drawn at the same time, and most of them can't see all the marks.
  (whole, before) = (whole_view(page, scale), whole_view(found, scale))
  places = List.filled_by(40, _ => (rng.below(bounds.width), rng.below(bounds.height)))
  alone = parallel.map(places, ((x, y)) => page.draw(scale, Viewport { x, y, width: 1, height: 1 }))
  for i, (x, y) in places {
    gray = whole.pixels[y * bounds.width + x]
    expect alone[i].pixels == [gray]

    var is_marked = false, is_text = true
    for row in under(scale, y, 243) {
      for column in under(scale, x, 299) {
        as_found = Int(found.is_photo(column, row))
        is_photo = plain_marks.spacing_at(marks, column, row, as_found) > 0
        expect page.is_photo(column, row) == is_photo
        is_marked = is_marked or plain_marks.last_over(marks, column, row) is not none
        is_text = is_text and not is_photo
      }
    }

    if not is_marked { expect gray == before.pixels[y * bounds.width + x] }
    if is_text { expect_gray_of_text(page, scale, x, y) }
  }
}

// Returns the page's columns that are under one of the view's, or its rows.
fn under(scale: Scale, pixel: Int, side: Int) -> List<Int> {
  first = pixel * scale.source / scale.output
  List.filled_by(
    min(((pixel + 1) * scale.source).ceil_div(scale.output), side) - first,
    i => first + i,
  )
}

test "any marks are accepted or refused, even on a page with no pixels" (marks: List<Mark>) {
  var page = page_of(each(0, 70), each(0, 70), (x, y) => is_in_screen(x, y, 0.4))
  page.set_marks(marks) catch e { expect marks[e.index].kind is :photo(_) }
  _ = whole_view(page, Scale.new(3, 2))
}
