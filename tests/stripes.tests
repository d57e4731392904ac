// Stripes and waves leave no holes in a photograph.

import math { pi }
import random
import ../demo/sample { is_in_dot, lighthouse }
import ./expecting { expect_found }
import ./plain { page_of }
import ./views { grays_in }

fn expect_stripes_calmed(darkness_at: fn(Int, Int) -> F64) {
  page = page_of(600, 600, (x, y) => is_in_dot(x, y, darkness_at(x, y), 6.0, 45.0))
  expect_found(page, 32, 32, 568, 568)
  grays = grays_in(page, 60, 60, 80, 80, ratio: 3)
  expect grays.all(gray => 55 <= gray <= 200)
  expect 122 * grays.size <= grays.sum() <= 129 * grays.size
}

test "a photograph of steps is found, and keeps its grays" {
  expect_stripes_calmed((_, y) => if y / 18 % 2 == 0 { 0.65 } else { 0.35 })
}

test "faint stripes leave no hole in an even gray" {
  expect_stripes_calmed((x, y) => {
    if not (x is 150..=449 and y is 150..=449) { return 0.5 }
    if y / 18 % 2 == 0 { 0.55 } else { 0.45 }
  })
}

test "the lighthouse's sea has few holes, though some of its waves are finer than the limit" {
  page = page_of(1008, 600, (x, y) => {
    is_in_dot(x, y, lighthouse(F64(x) / 600.0, F64(y) / 600.0), 12.0, 45.7)
  })

  var in_text = 0
  for y in 32..568 {
    for x in 32..976 { in_text += Int(not page.is_photo(x, y)) }
  }

  expect in_text <= 5000
}

// The hard ones are as narrow and as harsh as the limit allows.
test "any stripes or waves within the limit leave no holes, in all or part of a photograph" (
  seed: u32,
) {
  set_time_limit(120s)
  var rng = random.new(seed)
  (spacing, degrees) =
    (4.0 + 8.0 * rng.float(), [0.0, 15.0, 45.0, 90.0 * rng.float()][rng.below(4)])
  way = [0.0, 90.0, degrees, degrees + 45.0, 180.0 * rng.float()][rng.below(5)].to_radians()
  width = spacing * (3.0 + F64(rng.below(2)) * 4.0 * rng.float())
  (depth, phase) = (if rng.chance(0.7) { 0.2 } else { 0.2 * rng.float() }, 2.0 * rng.float())
  (are_waves, bend) = (rng.chance(0.5), F64(rng.below(2)) * 0.3)
  (from, to) = if rng.chance(0.5) {
    (0, 320)
  } else {
    (rng.between(40, 130), rng.between(190, 280))
  }

  around = 0.2 + 0.6 * rng.float()
  page = page_of(320, 320, (x, y) => {
    along = (F64(y) * way.cos() - F64(x) * way.sin()) / width
    across = (F64(x) * way.cos() + F64(y) * way.sin()) / width
    wave = (pi * (across + phase + bend * (0.7 * along).sin())).sin()
    darkness = 0.5 + depth * if are_waves { wave } else if wave > 0.0 { 1.0 } else { -1.0 }
    is_in_dot(
      x,
      y,
      if from <= min(x, y) and max(x, y) < to { darkness } else { around },
      spacing,
      degrees,
    )
  })

  expect_found(page, 32, 32, 288, 288)
}

test "that holds on a checkerboard whose diagonal repeats better than its dots do" {
  spacing = each(4.0, 4.1, 4.36, 5.0)
  page = page_of(320, 320, (x, y) => {
    stripe = if F64(y) % (6.0 * spacing) < 3.0 * spacing { 0.3 } else { 0.7 }
    is_in_dot(x, y, if x is 90..=239 and y is 90..=239 { stripe } else { 0.5 }, spacing, 45.0)
  })

  expect_found(page, 32, 32, 288, 288)
}
