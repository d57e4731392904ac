import random
import ./demo/sample { is_in_dot }
import ./tests/scans { patch_of }

test "every grid that fits the rule is leaders, level or sideways" {
  for line in 12..=24 {
    for spacing in 2..=2 * line / 3 {
      for size in 1..spacing {
        for stagger in [0, spacing / 2] {
          level = patch_of((x, y) => (x + y / line * stagger) % spacing < size and y % line < size)
          sideways =
            patch_of((y, x) => (x + y / line * stagger) % spacing < size and y % line < size)
          expect are_in(level, :level) and are_plainly_in(level)
          expect are_in(sideways, :sideways) and are_plainly_in(sideways)
        }
      }
    }
  }
}

test "rows of dots that are close together aren't leaders" {
  (spacing, line) = each((3, 6), (4, 8), (3, 9), (5, 10))
  expect not are_plainly_in(patch_of((x, y) => x % spacing < 2 and y % line < 2))
}

test "a screen is square, and isn't leaders" (seed: u32) {
  var rng = random.new(seed)
  for darkness in [0.1, 0.3, 0.5, 0.7, 0.9] {
    (spacing, degrees) = (4.0 + 20.0 * rng.float(), [0.0, 45.0, 90.0 * rng.float()][rng.below(3)])
    patch = patch_of((x, y) => is_in_dot(x, y, darkness, spacing, degrees))
    expect screens.is_square(patch) and not Direction.all.any(direction => are_in(patch, direction))
  }
}

test "that holds for a coarse screen whose dots are cut unevenly by the patch" {
  (darkness, spacing, degrees) = each((0.9, 19.579, 0.0), (0.1, 23.924, 45.0), (0.9, 23.686, 88.0))
  expect screens.is_square(patch_of((x, y) => is_in_dot(x, y, darkness, spacing, degrees)))
}

test "unbroken lines aren't leaders, at any slant" {
  (period, slant) = (each(5, 12, 20), each(0, 1, 4, 16, 64))
  patch = patch_of((x, y) => (16 * y + x * slant) % (period * (16 + slant)) < 2 * (16 + slant))
  expect not Direction.all.any(direction => are_in(patch, direction))
}

test "a word of stems isn't square" {
  (period, height) = (each(3..9), each(8, 12, 16))
  expect not screens.is_square(patch_of((x, y) => x % period < 2 and y % 21 < height))
}

test "a photograph of stripes can look like leaders, but is square" {
  patch = patch_of((x, y) => is_in_dot(x, y, if y % 24 < 12 { 0.5 } else { 0.1 }, 8.5, 45.0))
  expect are_in(patch, :level) and not are_plainly_in(patch)
}
