import random

test "a shifted patch has the page's pixels, and paper beyond its edges" (seed: u16, shift: Shift) {
  var rng = random.new(seed), page = Runs.new(700)
  for _ in 0..100 {
    var lengths = List<u32>(), left = 700
    longest = [4, 40, 400][rng.below(3)]
    while left > 0 {
      length = min(rng.below(longest), left)
      lengths.push(u32(length))
      left -= length
    }

    page.add_row(lengths)
  }

  (left, top) = (rng.below(11) * patch_side, rng.below(2) * patch_side)
  patch = Patch.at(page, left, top)
  for y in 0..patch_side {
    for x in 0..patch_side {
      is_set = (patch.row(y, shift) >> x) % 2 == 1
      expect is_set == page.is_ink(left + x + shift.x, top + y + shift.y)
    }
  }
}
