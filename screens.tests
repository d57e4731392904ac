import random
import ./demo/sample { is_in_dot }
import ./tests/scans { patch_of }

test "twice the spacing is never overstated, and reaches well past the next dot" (seed: u32) {
  var rng = random.new(seed)
  for darkness in [0.08, 0.2, 0.5, 0.8, 0.92] {
    (spacing, degrees) = (3.0 + 20.0 * rng.float(), 90.0 * rng.float())
    patch = patch_of((x, y) => is_in_dot(x, y, darkness, spacing, degrees))
    if find_pitch(patch) is none { continue }
    measured = F64(twice_spacing(patch) else panic("no spacing"))
    expect measured <= max(16.0, 2.0 * spacing)
    expect max(16.0, measured) >= 1.5 * spacing
  }
}

test "the spacing of tiny dots is right where their pitch skips a dot" {
  patch = patch_of((x, y) => is_in_dot(x, y, 0.08, 4.2, 70.3))
  expect find_pitch(patch) == 9
  expect twice_spacing(patch) is some(twice) and twice <= 8
}

test "the spacing is right where dark dots meet bare paper, and the pitch skips a dot" {
  patch = patch_of((x, y) => x >= 64 and is_in_dot(x, y, 0.85, 8.0, 0.0))
  expect find_pitch(patch) is some(pitch) and pitch > 9
  expect twice_spacing(patch) == 14
}

test "dots are round at any angle, and stems aren't" {
  degrees = each(0.0, 15.0, 45.0)
  expect has_round_dots(patch_of((x, y) => is_in_dot(x, y, 0.4, 7.3, degrees)))
  expect not has_round_dots(patch_of((x, y) => x % 11 < 3 and y % 42 < 27))
}
