// A photograph is smoothed no more widely than its dots need.

import grayview { Mark, Page, Scale }
import random { Rng }
import ../demo/sample { is_in_dot }
import ./plain { page_of }
import ./views { grays_in, whole_view }

test "a dark corner doesn't blur a pole that's far from it" {
  page = page_of(600, 600, (x, y) => {
    is_dark = (x is 400..=410 and y >= 300) or (x < 100 and y < 100)
    is_in_dot(x, y, if is_dark { 0.9 } else { 0.3 }, 5.5, 15.0)
  })

  expect grays_in(page, 202, 200, 1, 50, ratio: 2).sum() <= 55 * 50
  expect grays_in(page, 80, 80, 100, 200, ratio: 2).all(gray => 178 <= gray <= 214)
}

// Expects each tile of a photograph to be drawn just as a mark would draw it, with a spacing that's
// wide enough to calm its dots, and at most twice theirs.
fn expect_in_focus(page: Page, spacing: F64) {
  (scale, width, height) = (Scale.new(1), page.width(), page.height())
  drawn = whole_view(page, scale).pixels
  var unmatched = List<Int>(), marked = copy page
  for y in 0..height - 16 by 16 {
    for x in 0..width - 16 by 16 {
      if page.is_photo(x, y) { unmatched.push(y * width + x) }
    }
  }

  for given in 2..=24 {
    if unmatched.is_empty() or not 0.7 * spacing <= F64(given) <= 2.0 * spacing { continue }
    marked.set_marks([Mark { left: 0, top: 0, width, height, kind: :photo(given) }])
    wanted = whole_view(marked, scale).pixels
    unmatched.retain(corner => any y in 0..16 {
      drawn[corner + y * width..][..16] != wanted[corner + y * width..][..16]
    })
  }

  expect unmatched.size == 0
}

// How a photograph's very dark or very pale tone is laid out.
type Tones = all_over | in_corner | fading

// Returns a page with one photograph, and the spacing of its dots.
fn random_photo(edit rng: Rng) -> (Page, F64) {
  spacing = 3.0 + rng.float() * if rng.chance(0.8) { 6.0 } else { 20.0 }
  degrees = [0.0, 15.0, 45.0, 90.0 * rng.float()][rng.below(4)]
  extreme = 0.03 + 0.17 * rng.float() + if rng.chance(0.5) { 0.77 } else { 0.0 }
  (tones, other) = (Tones.all[rng.below(Tones.all.size)], rng.float())
  (left, top) = (rng.below(2) * rng.below(64), rng.below(2) * rng.below(64))
  corner = rng.between(40, 200)
  page = page_of(288, 288, (x, y) => {
    darkness = match tones {
      :all_over => extreme
      :in_corner => if max(x, y) < corner { extreme } else { other }
      :fading => extreme + (other - extreme) * F64(y) / 288.0
    }

    x >= left and y >= top and is_in_dot(x, y, darkness, spacing, degrees)
  })

  (page, spacing)
}

test "any photograph is smoothed to suit its dots, whatever its tones" (seed: u32) {
  set_time_limit(120s)
  var rng = random.new(seed)
  (page, spacing) = random_photo(edit rng)
  expect_in_focus(page, spacing)
}

test "so is one with a mark that has no spacing" (seed: u32) {
  set_time_limit(120s)
  var rng = random.new(seed)
  var (page, spacing) = random_photo(edit rng)
  if not page.is_photo(176, 176) { return }
  page.set_marks([Mark { left: 0, top: 0, width: 288, height: 288, kind: :photo(none) }])
  expect_in_focus(page, spacing)
}
