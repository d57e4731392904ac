// A gap of bare paper ends a photograph.

import grayview { Page }
import random { Rng }
import ../demo/sample { is_in_dot }
import ./expecting { count_blotted, expect_found, expect_text }
import ./figures { Table }
import ./plain { Bitmap }

// A rectangle, from its top left pixel.
data Area { x: Int, y: Int, width: Int, height: Int }

fn Area.has(self, x: Int, y: Int) -> Bool { 0 <= x - @x < @width and 0 <= y - @y < @height }

// Expects each pixel that's at least 16 inside an area's edges to count as photograph.
fn expect_inside_found(page: Page, photo: Area) {
  Area { x, y, width, height } = photo
  expect_found(page, x + 16, y + 16, x + width - 16, y + height - 16)
}

// Puts the story's last rows in an area, on a page that just holds that and a photograph.
fn expect_story_to_be_text(text: Area, photo: Area, spacing: F64) {
  story = sample.story()
  width = max(text.x + text.width, photo.x + photo.width)
  height = max(text.y + text.height, photo.y + photo.height)
  print = Bitmap.of(width, height, (x, y) => {
    text.has(x, y) and story.is_ink(x - text.x, y - text.y + story.height - text.height)
  })

  page = plain.page_of(width, height, (x, y) => {
    if photo.has(x, y) { is_in_dot(x, y, 0.4, spacing, 45.0) } else { print.is_ink(x, y) }
  })

  expect_text(page, print)
  expect_inside_found(page, photo)
}

test "a story above a photograph is text" {
  photo = Area { x: 0, y: 496, width: 800, height: 256 }
  expect_story_to_be_text(Area { x: 0, y: 0, width: 800, height: 480 }, photo, 7.3)
}

test "a story below a photograph is text" {
  photo = Area { x: 0, y: 0, width: 800, height: 256 }
  expect_story_to_be_text(Area { x: 0, y: 288, width: 800, height: 409 }, photo, 8.0)
}

test "a story exactly 16 pixels below a photograph is text" {
  photo = Area { x: 0, y: 0, width: 800, height: 256 }
  expect_story_to_be_text(Area { x: 0, y: 272, width: 800, height: 409 }, photo, 8.0)
}

test "a story beside a photograph is text" {
  photo = Area { x: 0, y: 0, width: 280, height: 480 }
  expect_story_to_be_text(Area { x: 296, y: 0, width: 800, height: 480 }, photo, 11.0)
}

test "photographs on both sides of a gap are found" {
  upper = Area { x: 0, y: 0, width: 800, height: 256 }
  lower = Area { ..upper, y: 296 }
  page = plain.page_of(800, 552, (x, y) => {
    (upper.has(x, y) or lower.has(x, y)) and is_in_dot(x, y, 0.4, 7.3, 45.0)
  })

  expect_inside_found(page, upper)
  expect_inside_found(page, lower)
}

// A halftone screen, with an even tone.
data Tint { darkness: F64, spacing: F64, degrees: F64 }

fn Tint.random(edit rng: Rng) -> Tint {
  Tint {
    darkness: 0.25 + 0.5 * rng.float(),
    spacing: if rng.chance(0.5) { 6.0 + 6.0 * rng.float() } else { 3.0 + 19.0 * rng.float() },
    degrees: [0.0, 15.0, 45.0, 90.0 * rng.float()][rng.below(4)],
  }
}

fn Tint.is_ink(self, x: Int, y: Int) -> Bool { is_in_dot(x, y, @darkness, @spacing, @degrees) }

// The narrowest bare paper that has to end a photograph.
fn Tint.gap(self) -> Int {
  max(16, (2.0 * @spacing).ceil().to_int() else panic("a finite spacing"))
}

// Returns the story, repeated to fill a page, at some size and position.
fn random_print(side: Size, edit rng: Rng) -> Bitmap {
  story = sample.story()
  (left, top) = (rng.below(story.width), rng.below(story.height))
  size = [6, 8, 8, 12, 16][rng.below(5)]
  Bitmap.of(side, side, (x, y) => {
    story.is_ink((left + x * 8 / size) % story.width, (top + y * 8 / size) % story.height)
  })
}

// Expects print to be text beside other ink wherever it's text without it, and returns the page.
fn expect_print_as_alone(print: Bitmap, is_other_ink: fn(Int, Int) -> Bool) -> Page {
  alone = print.page()
  page =
    plain.page_of(print.width, print.height, (x, y) => print.is_ink(x, y) or is_other_ink(x, y))
  var blotted = 0
  for y in 0..print.height {
    for x in 0..print.width {
      blotted += Int(print.is_ink(x, y) and page.is_photo(x, y) and not alone.is_photo(x, y))
    }
  }

  expect blotted == 0
  page
}

// The ways for a photograph to lie. It may also have a window cut in it, for the print.
type Shape = upright | slanted | round | window

// Returns how far a pixel is outside a shape that's centered on the origin, or less.
fn Shape.distance(self, x: F64, y: F64, slant: F64) -> F64 {
  (along, across) = (x * slant.cos() + y * slant.sin(), y * slant.cos() - x * slant.sin())
  match self {
    :upright => max(x.abs(), y.abs()) - 128.0
    :slanted => max(along.abs(), across.abs()) - 128.0
    :round => (x * x + y * y).sqrt() - 160.0
    :window => min(120.0 - x.abs(), 64.0 - y.abs())
  }
}

test "print beyond a gap is text on every side, and the photograph is found" (seed: u32) {
  set_time_limit(120s)
  var rng = random.new(seed)
  (side, tint, shape) = (480, Tint.random(edit rng), Shape.all[rng.below(Shape.all.size)])
  (middle_x, middle_y) = (rng.between(208, 272), rng.between(208, 272))
  slant = rng.float() * if rng.chance(0.5) { 0.03 } else { 1.5 }
  gap = F64(tint.gap() + if rng.chance(0.7) { 0 } else { rng.below(24) })
  distances = List.filled_by(side * side, i => {
    shape.distance(F64(i % side - middle_x), F64(i / side - middle_y), slant)
  })

  // The centers of the pixels on either side of a gap are one more than its width apart.
  story = random_print(side, edit rng)
  print =
    Bitmap.of(side, side, (x, y) => distances[y * side + x] >= gap + 1.0 and story.is_ink(x, y))
  page =
    expect_print_as_alone(print, (x, y) => distances[y * side + x] <= 0.0 and tint.is_ink(x, y))
  for y in 32..side - 32 by 4 {
    for x in 32..side - 32 by 4 {
      if distances[y * side + x] <= -32.0 { expect page.is_photo(x, y) }
    }
  }
}

test "print between two photographs is text, and both are found" (seed: u32) {
  set_time_limit(120s)
  var rng = random.new(seed)
  first = Tint.random(edit rng)
  second = if rng.chance(0.5) { first } else { Tint.random(edit rng) }
  upper = Area { x: 0, y: 0, width: 320, height: rng.between(200, 264) }
  text = Area { ..upper, y: upper.height + first.gap(), height: rng.between(0, 48) }
  lower = Area { ..upper, y: text.y + text.height + second.gap(), height: 200 }
  story = random_print(320, edit rng)
  print =
    Bitmap.of(320, lower.y + lower.height, (x, y) => text.has(x, y) and story.is_ink(x, y - text.y))
  page = expect_print_as_alone(print, (x, y) => {
    (upper.has(x, y) and first.is_ink(x, y)) or (lower.has(x, y) and second.is_ink(x, y))
  })

  // A diagonal screen can leave a tile in a corner with its dots, even on a page of its own.
  for photo in [upper, lower] {
    expect_inside_found(page, Area { ..photo, x: 16, width: photo.width - 32 })
    expect_inside_found(page, Area { ..photo, y: photo.y + 16, height: photo.height - 32 })
  }
}

test "a narrow photograph beyond a gap is found, even between the patches that are searched" {
  wide = Area { x: 0, y: 0, width: 400, height: 160 }
  narrow = Area { ..wide, y: 192, height: 64 }
  page = plain.page_of(400, 300, (x, y) => {
    (wide.has(x, y) or narrow.has(x, y)) and is_in_dot(x, y, 0.4, 7.3, 45.0)
  })

  expect_inside_found(page, narrow)
}

test "shading with lines is found on both sides of a gap" {
  upper = Area { x: 0, y: 0, width: 256, height: 200 }
  lower = Area { ..upper, y: 216 }
  page = plain.page_of(256, 416, (x, y) => (upper.has(x, y) or lower.has(x, y)) and x % 6 < 3)
  expect_inside_found(page, upper)
  expect_inside_found(page, lower)
}

// Returns a row of stems that fit an upright screen of spacing 8, as a run of l's might.
fn stems(area: Area) -> Bitmap { Bitmap.of(640, 320, (x, y) => area.has(x, y) and x % 8 < 3) }

test "a long row of stems that fits the screen is text beyond a gap" {
  print = stems(Area { x: 0, y: each(208, 224, 240), width: 640, height: 32 })
  _ = expect_print_as_alone(print, (x, y) => y < 192 and is_in_dot(x, y, 0.4, 8.0, 0.0))
}

test "a fine screen's own gap ends it, even beside a coarse one" {
  print = stems(Area { x: 400, y: 208, width: 120, height: 32 })
  _ = expect_print_as_alone(print, (x, y) => {
    y < 192 and is_in_dot(x, y, 0.4, if x < 256 { 16.0 } else { 8.0 }, 0.0)
  })
}

test "a rule that runs past both a photograph and its caption doesn't join them" {
  print = stems(Area { x: 16, y: 224, width: 120, height: 32 })
  _ = expect_print_as_alone(print, (x, y) => {
    10 <= x < 13 or (x >= 16 and y < 192 and is_in_dot(x, y, 0.4, 8.0, 0.0))
  })
}

test "the paper between the small dots of a coarse screen isn't a gap" {
  page = plain.page_of(384, 384, (x, y) => is_in_dot(x, y, 0.3 - F64(y) / 1600.0, 22.0, 45.0))
  expect_inside_found(page, Area { x: 16, y: 16, width: 352, height: 352 })
}

test "a photograph with shadows keeps its own gap, when a coarser one is near it" {
  story = sample.story()
  print = Bitmap.of(1080, 681, (x, y) => x < 800 and y >= 272 and story.is_ink(x, y - 201))
  _ = expect_print_as_alone(print, (x, y) => {
    if x >= 820 { return y < 208 and is_in_dot(x, y, 0.4, 20.0, 45.0) }
    is_shadow = x % 128 is 10..=40 and y % 128 is 10..=40
    x < 800 and y < 256 and (is_shadow or is_in_dot(x, y, 0.4, 8.0, 45.0))
  })
}

// Returns short words of stems that fit a screen, which are too small to be photographs themselves.
fn is_in_word(x: Int, y: Int, tint: Tint) -> Bool {
  along_row = tint.spacing / tint.degrees.to_radians().cos()
  x % 96 < 56 and 0 <= y < 32 and F64(x) - (F64(x) / along_row).floor() * along_row < 3.0
}

test "each of two photographs keeps its own gap, however near they are" (seed: u32) {
  set_time_limit(120s)
  var rng = random.new(seed)
  tints =
    List.filled_by(2, _ => Tint { ..Tint.random(edit rng), degrees: 45.0 * F64(rng.below(2)) })
  left = Area { x: 0, y: 0, width: rng.between(256, 320), height: rng.between(200, 264) }
  photos = [left, Area { ..left, x: left.width + rng.below(40) }]
  has_shadows = [rng.chance(0.5), rng.chance(0.5)]
  print = Bitmap.of(700, left.height + 80, (x, y) => {
    i = photos.find_where(photo => 48 <= x - photo.x < photo.width - 48) else return false
    is_in_word(x, y - left.height - tints[i].gap(), tints[i])
  })

  page = expect_print_as_alone(print, (x, y) => {
    i = photos.find_where(photo => photo.has(x, y)) else return false
    (has_shadows[i] and x % 128 is 16..=31 and y % 128 is 16..=31) or tints[i].is_ink(x, y)
  })

  for photo in photos { expect page.is_photo(photo.x + 128, 88) }
}

fn expect_kindred_screens_found(seed: Int) {
  var rng = random.new(seed)

  // A screen also repeats along its diagonals, which a coarser one may lie along.
  fine = Tint { ..Tint.random(edit rng), spacing: 5.0 + 10.0 * rng.float() }
  coarse = Tint {
    ..Tint.random(edit rng),
    spacing: fine.spacing * (1.38 + 0.12 * rng.float()),
    degrees: fine.degrees + 45.0,
  }

  tints = if rng.chance(0.8) { [fine, coarse] } else { [coarse, fine] }
  left = Area { x: 0, y: 0, width: rng.between(256, 320), height: 320 }
  photos = [left, Area { ..left, x: left.width + rng.below(56) }]
  page = plain.page_of(700, 320, (x, y) => {
    photos.find_where(photo => photo.has(x, y)) is some(i) and tints[i].is_ink(x, y)
  })

  // A neighbor's screen may still leave a ragged border.
  for photo in photos {
    expect_inside_found(page, Area { x: photo.x + 32, y: 32, width: photo.width - 64, height: 256 })
  }
}

test "both photographs are found, when their screens repeat at about the same step" (seed: u32) {
  set_time_limit(120s)
  expect_kindred_screens_found(seed)
}

test "that holds for dots that are only just dense enough by their own pitch" {
  expect_kindred_screens_found(each(7286, 17_572, 29_160))
}

test "stems that are almost a photograph aren't made into one by a real one's screen" {
  print = Bitmap.of(320, 560, (x, y) => {
    y >= 240 and x % 7 < 2 and (x + 100) % 160 < 108 and (y + 60) % 70 < 35
  })

  _ = expect_print_as_alone(print, (x, y) => y < 212 and is_in_dot(x, y, 0.4, 14.0, 0.0))
}

test "a word of stems is only smoothed if it would be without the photograph" (seed: u32) {
  set_time_limit(120s)
  var rng = random.new(seed)
  (period, thickness) = (rng.between(5, 8), rng.between(2, 4))
  spacing = period * rng.between(2, 3)

  // These are about the smallest words that can pass for shading. Their edges leave slivers in some
  // tiles, which are dense by a coarse screen and not by their own.
  (width, height) = (rng.between(96, 128), rng.between(34, 40))
  (left, top) = (rng.between(26, 32), rng.between(290, 304))
  words = List.filled_by(4, i => Area { x: left, y: top + 66 * i, width, height })
  print =
    Bitmap.of(256, 560, (x, y) => x % period < thickness and words.any(word => word.has(x, y)))
  alone = print.page()
  page = plain.page_of(256, 560, (x, y) => {
    print.is_ink(x, y) or (y < top - 2 * spacing and is_in_dot(x, y, 0.4, F64(spacing), 0.0))
  })

  for word in words {
    (across, down) = (word.x + width / 2, word.y + height / 2)
    expect not page.is_photo(across, down)
      or alone.is_photo(across, down)
      or plain
        .page_of(256, 560, (x, y) => word.has(x, y) and print.is_ink(x, y))
        .is_photo(across, down)
  }

  expect page.is_photo(128, 128)
}

// Says whether a screen of square dots prints a pixel. Their sides are a share of their spacing.
fn is_in_square(x: Int, y: Int, side: F64, spacing: F64, degrees: F64) -> Bool {
  (sine, cosine) = (degrees.to_radians().sin(), degrees.to_radians().cos())
  [F64(x) * cosine + F64(y) * sine, F64(y) * cosine - F64(x) * sine].all(distance => {
    (distance / spacing - (distance / spacing).round()).abs() < side / 2.0
  })
}

test "a caption is text below a very dark screen of square dots" {
  story = sample.story()
  caption = Bitmap.of(800, 150, (x, y) => story.is_ink(x, 330 + y))
  expect caption.ink.count(is_ink => is_ink) == 10_623
  page = plain.page_of(800, 430, (x, y) => {
    if y < 264 {
      is_in_square(x, y, 0.97, 5.2, 45.0)
    } else {
      y >= 280 and caption.is_ink(x, y - 280)
    }
  })

  expect_text(page, caption, 280)
  expect_inside_found(page, Area { x: 16, y: 16, width: 768, height: 232 })
}

// Scraps of the photograph's own screen are the print that's likeliest to fit it. The hard screens
// are so dark that the scan loses some of the lines between their dots.
test "a gap ends a photograph, whatever its tone and the shape of its dots" (seed: u32) {
  set_time_limit(120s)
  var rng = random.new(seed)
  degrees = [0.0, 45.0, 45.0, 90.0 * rng.float()][rng.below(4)]
  tint = Tint { darkness: rng.float(), spacing: 3.0 + 9.0 * rng.float(), degrees }
  (is_square, is_dark) = (rng.chance(0.8), rng.chance(0.8))
  side = if is_dark { 0.94 + 0.03 * rng.float() } else { tint.darkness }
  dots = Bitmap.of(256, 304, (x, y) => {
    if is_square { is_in_square(x, y, side, tint.spacing, degrees) } else { tint.is_ink(x, y) }
  })

  for bottom in [rng.between(200, 256), rng.between(200, 256)] {
    scraps = Bitmap.of(256, 304, (x, y) => {
      x % 96 < 48 and 0 <= y - bottom - tint.gap() < 20 and dots.is_ink(x, y)
    })

    _ = expect_print_as_alone(scraps, (x, y) => y < bottom and dots.is_ink(x, y))
  }
}

test "a table of figures is text beyond a gap from a photograph whose screen it fits" {
  table = Bitmap.of(800, 180, (x, y) => {
    (i, j, u, v) = (x / 12, y / 12, x % 12, y % 12)
    is_one = (i * i + j * j * j + i * j) % 11 < 3
    u < 7 and v < 9 and if is_one { u is 3 | 4 } else { not (u is 2..=4 and v is 2..=6) }
  })

  expect table.ink.count(is_ink => is_ink) == 39_450
  page = plain.page_of(800, 476, (x, y) => {
    if y < 256 { is_in_dot(x, y, 0.4, 8.5, 45.0) } else { y >= 296 and table.is_ink(x, y - 296) }
  })

  expect_text(page, table, 296)
  expect_inside_found(page, Area { x: 16, y: 16, width: 768, height: 224 })
}

test "any table of figures that's text alone is text beyond a gap" (seed: u32) {
  set_time_limit(120s)
  var rng = random.new(seed)
  table = Table.random(9.0, edit rng)

  // These screens repeat at the step from one cell to the next.
  (share, degrees) = [(1.0, 0.0), (0.5, 0.0), (0.7071, 45.0), (1.4142, 45.0)][rng.below(4)]
  tint = Tint { ..Tint.random(edit rng), spacing: min(share * table.down, 22.0), degrees }
  (bottom, height) = (rng.between(240, 368), rng.between(40, 200))
  top = bottom + tint.gap() + rng.below(2) * rng.below(40)
  print =
    Bitmap.of(384, top + height, (x, y) => y >= top and table.is_in_figure(F64(x), F64(y - top)))
  if count_blotted(print.page(), print) > 0 { return }
  page = expect_print_as_alone(print, (x, y) => y < bottom and tint.is_ink(x, y))
  expect_inside_found(page, Area { x: 32, y: 32, width: 320, height: bottom - 64 })
}
