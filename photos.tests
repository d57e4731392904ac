// Compares the photographs that are found with those of the plain version.

import random { Rng }
import ./demo/sample { is_in_dot }
import ./tests/plain { Bitmap }
import ./tests/plain_photos
import ./tests/scans { runs_of }

fn expect_plain_photos(bitmap: Bitmap) {
  found = find(runs_of(bitmap.width, bitmap.height, (x, y) => bitmap.is_ink(x, y)))
  across = bitmap.width.ceil_div(tile_side)
  for i, spacing in plain_photos.find(bitmap) {
    (x, y) = (i % across, i / across)
    expect found.spans_within(y, x, x + 1).first().map(span => span.spacing) == spacing
  }
}

// Lines that are 6 to 24 pixels apart have leaders, and words of stems.
fn is_in_table(x: Int, y: Int, period: Int) -> Bool {
  (spacing, line) = (3 + period / 3, 4 + period)
  x % spacing < 2 and y % line < if x % 300 < 100 { line / 2 } else { 2 }
}

// Rules that are 10 to 28 pixels apart run one way or both, with rings between them.
fn is_in_grid(x: Int, y: Int, period: Int, has_upright_rules: Bool) -> Bool {
  (u, v, thickness) = (x % period, y % period, 1 + period % 5)
  is_in_ring = max((2 * u - period).abs(), (2 * v - period).abs()) is 5 | 6 and (x + y) % 300 < 200
  v < thickness or (has_upright_rules and u < thickness) or is_in_ring
}

// Paints a rectangle or a slanted band with dots, stripes, stems, specks, print, leaders, rules or
// bare paper.
fn paint(edit page: Bitmap, edit rng: Rng) {
  story = sample.story()
  (left, top) = (rng.between(-200, page.width - 30), rng.between(-200, page.height - 30))
  (wide, tall) = (rng.between(10, 500), rng.between(10, 500))
  (kind, slant, moat) = (rng.below(17), rng.below(3) * rng.below(2), rng.below(2) * rng.below(40))
  (spacing, degrees) = (3.0 + 20.0 * rng.float(), [0.0, 45.0, 90.0 * rng.float()][rng.below(3)])
  (darkness, fade, period) = (rng.float(), (rng.float() - 0.5) / 250.0, rng.between(2, 20))
  for y in max(top - moat, 0)..min(top + tall + moat, page.height) {
    start = left + slant * (y - top) / 2
    for x in max(start - moat, 0)..min(start + wide + moat, page.width) {
      page.ink[y * page.width + x] = 0 <= x - start < wide and 0 <= y - top < tall and match kind {
        0 => x % period < period / 2
        1 => rng.chance(darkness * darkness)
        2 | 3 => story.is_ink(x % story.width, y % story.height)
        4 | 5 => is_in_table(x, y, period)
        6 => is_in_table(y, x, period)
        7 | 8 => is_in_grid(x, y + slant * x / 40, 8 + period, kind == 7)
        9 | 10 => is_in_dot(
          x,
          y,
          if (x + slant * y) / (10 + period) % 2 == 0 { 0.3 } else { 0.7 },
          spacing / 2.0 + 2.0,
          degrees,
        )
        else => is_in_dot(x, y, darkness + fade * F64(x - left - y + top), spacing, degrees)
      }
    }
  }
}

test "a collage has the plain version's photographs" (seed: u32) {
  set_time_limit(120s)
  var rng = random.new(seed)
  var page = Bitmap.of(rng.between(100, 560), rng.between(100, 560), (_, _) => false)
  for _ in 0..rng.between(1, 7) { paint(edit page, edit rng) }
  expect_plain_photos(page)
}

test "a corner of the sample page has the plain version's photographs" {
  rows = sample.rows(1)[300..1000].map(lengths => {
    var pixels = List<Bool>()
    for i, length in lengths { pixels.grow_by(length, i % 2 == 1) }
    pixels
  })

  expect_plain_photos(Bitmap.of(900, 700, (x, y) => rows[y][600 + x]))
}
