import random { Rng }
import ./demo/netpbm
import ./demo/sample { is_in_dot }
import ./photos
import ./runs { Loader }
import ./tests/scans { runs_of }

data Sheet { runs: Runs, found: PhotoMap }

fn Sheet.of(width: Int, height: Int, is_ink: fn(Int, Int) -> Bool) -> Sheet {
  runs = runs_of(width, height, is_ink)
  Sheet { found: photos.find(runs), runs }
}

fn Sheet.spacing_in(self, left: Int, top: Int, width: Int, height: Int) -> Spacing? {
  measure(@runs, @found, Rect { left, top, right: left + width, bottom: top + height })
}

// What's measured is in whole pixels, and tends to be short. If the dots are under 5 pixels apart,
// it can skip one or two.
fn suits(measured: Spacing?, spacing: F64) -> Bool {
  longest = if spacing < 5.0 { 3.0 * spacing } else { spacing + 1.0 }
  measured is some(length) and 0.75 * spacing <= F64(length) <= longest
}

fn random_angle(edit rng: Rng) -> F64 { [0.0, 45.0, 90.0 * rng.float()][rng.below(3)] }

test "a plain screen of 96 pixels and eight spacings is measured, whatever is around it" (
  seed: u32,
) {
  var rng = random.new(seed)
  (spacing, degrees) = (2.0 + 22.0 * rng.float(), random_angle(edit rng))
  side = max(96, (8.0 * spacing).ceil().to_int() else panic("a small number"))
  (darkness, left, top) = (0.35 + 0.3 * rng.float(), rng.below(100), rng.below(100))
  (story, around) = (sample.story(), rng.below(4))
  sheet = Sheet.of(left + side + rng.below(60), top + side + rng.below(60), (x, y) => {
    if 0 <= x - left < side and 0 <= y - top < side {
      return is_in_dot(x, y, darkness, spacing, degrees)
    }

    [false, true, story.is_ink(x, y), is_in_dot(x, y, 0.4, 3.5, 15.0)][around]
  })

  expect suits(sheet.spacing_in(left, top, side, side), spacing)
}

test "the screen that covers more of a rectangle wins, even if it was found as the other" (
  seed: u32,
) {
  var rng = random.new(seed)
  fine = F64(rng.between(5, 10))
  spacings = [fine, fine * F64(rng.between(16, 24)) / 10.0]
  (first, degrees, is_upright) = (rng.below(2), random_angle(edit rng), rng.chance(0.5))
  (width, height) = if is_upright { (260, 720) } else { (720, 260) }
  sheet = Sheet.of(width, height, (x, y) => {
    is_past_middle = max(x, y) >= 360
    is_in_dot(x, y, 0.4, spacings[(first + Int(is_past_middle)) % 2], degrees)
  })

  // Each of these is 55% one screen.
  for (start, spacing) in [(30, spacings[first]), (90, spacings[1 - first])] {
    measured = if is_upright {
      sheet.spacing_in(0, start, 260, 600)
    } else {
      sheet.spacing_in(start, 0, 600, 260)
    }

    expect suits(measured, spacing)
  }
}

test "a portrait that wasn't found outvotes the edge of a photograph that was" {
  sheet = Sheet.of(480, 300, (x, y) => {
    if x < 300 { return is_in_dot(x, y, 0.4, 14.0, 15.0) }
    357 <= x < 453 and 107 <= y < 203 and is_in_dot(x, y, 0.4, 6.0, 45.0)
  })

  expect sheet.found.spacing_at(400, 150) is none
  expect suits(sheet.spacing_in(240, 107, 213, 96), 6.0)
  expect suits(sheet.spacing_in(100, 107, 353, 96), 14.0)
}

test "any rectangle that's mostly a photograph that was found is measured" (seed: u32) {
  var rng = random.new(seed)
  (spacing, degrees) = (5.0 + 19.0 * rng.float(), random_angle(edit rng))
  sheet = Sheet.of(400, 400, (x, y) => {
    x < 300 and y >= 90 and is_in_dot(x, y, 0.1 + F64(x) / 400.0, spacing, degrees)
  })

  for _ in 0..30 {
    (width, height) = (rng.between(1, [9, 90][rng.below(2)]), rng.between(1, [9, 90][rng.below(2)]))
    (left, top) = (rng.between(200, 400 - width), rng.below(200))
    is_found = List.filled_by(width * height, i => {
      sheet.found.spacing_at(left + i % width, top + i / width) is not none
    })

    if 2 * is_found.count(pixel => pixel) > is_found.size {
      expect sheet.spacing_in(left, top, width, height) is not none
    }
  }
}

test "a rectangle may be drawn loosely around a portrait, or be a small part of one" {
  sheet = Sheet.of(500, 500, (x, y) => {
    101 <= x < 197 and 307 <= y < 403 and is_in_dot(x, y, 0.4, 7.3, 45.0)
  })

  expect suits(sheet.spacing_in(0, 0, 500, 500), 7.3)
  expect suits(sheet.spacing_in(140, 345, 20, 20), 7.3)
}

test "a photograph that was found is seen in a rectangle of any size" {
  var loader = Loader.new(100_000)
  for y in 0..256 {
    var lengths = netpbm.run_lengths(256, x => is_in_dot(x, y, 0.4, 7.3, 45.0))
    lengths[0] += 100_000 - 256
    loader.add_row(lengths)
  }

  for _ in 0..100_000 - 256 { loader.add_row([100_000]) }
  runs = loader.finish()
  expect suits(Sheet { found: photos.find(runs), runs }.spacing_in(0, 0, 100_000, 100_000), 7.3)
}

test "print, leaders, grain and solid ink have no screen" {
  var rng = random.new(1)
  (story, kind) = (sample.story(), each(0..6))
  sheet = Sheet.of(400, 240, (x, y) => match kind {
    0 => story.is_ink(x, y + 100)
    1 => story.is_ink(x / 2, y / 2 + 100)
    2 => story.is_ink(2 * x, 2 * y)
    3 => x % 6 < 2 and y % 18 < 2
    4 => rng.chance(0.5)
    else => true
  })

  expect sheet.spacing_in(0, 0, 400, 240) is none
  for left in 0..300 by 20 { expect sheet.spacing_in(left, 70, 100, 100) is none }
}

test "bare paper has no screen, however near it is to a photograph" {
  sheet = Sheet.of(400, 300, (x, y) => x < 300 and is_in_dot(x, y, 0.4, 7.3, 45.0))
  expect sheet.found.spacing_at(303, 150) is not none
  expect sheet.spacing_in(300, 0, each(10, 40, 64, 100), 300) is none
  expect sheet.spacing_in(304, 100, 1, 1) is none
}

test "the larger of two portraits that touch gives the spacing" (seed: u32) {
  var rng = random.new(seed)
  fine = 5.0 + 2.0 * rng.float()
  spacings = [fine, fine * 1.7]
  (first, angles) = (rng.below(2), [random_angle(edit rng), random_angle(edit rng)])
  border = [96, 144][rng.below(2)]
  sheet = Sheet.of(240, 96, (x, y) => {
    which = (first + Int(x >= border)) % 2
    is_in_dot(x, y, 0.45, spacings[which], angles[which])
  })

  expect suits(sheet.spacing_in(0, 0, 240, 96), spacings[(first + Int(border < 120)) % 2])
}

test "a stray spacing between two screens doesn't hand one's votes to the other" {
  var votes = Tally {}
  for (spacing, count) in [(5, 39), (6, 9), (7, 1), (8, 41)] { votes.counts[spacing] = count }
  expect votes.winner() == 5
}
