import random
import ./runs { Loader }

test "a shifted patch has the page's pixels, and paper beyond its edges" (seed: u16, shift: Shift) {
  var rng = random.new(seed), page = Loader.new(700), pixels = List<Bool>()
  for _ in 0..150 {
    var lengths = List<u32>(), left = 700
    longest = [4, 40, 400][rng.below(3)]
    while left > 0 {
      length = min(rng.below(longest), left)
      pixels.grow_by(length, lengths.size % 2 == 1)
      lengths.push(u32(length))
      left -= length
    }

    page.add_row(lengths)
  }

  (left, top) = (rng.below(11) * patch_side, rng.below(3) * patch_side)
  patch = Patch.at(page.finish(), left, top)
  for y in 0..patch_side {
    for x in 0..patch_side {
      is_set = (patch.row(y, shift) >> x) % 2 == 1
      (column, row) = (left + x + shift.x, top + y + shift.y)
      expect is_set == (0 <= column < 700 and 0 <= row < 150 and pixels[row * 700 + column])
    }
  }
}

test "erasing takes out just a rectangle" (a: i8, b: i8, c: i8, d: i8, shift: Shift) {
  area = Rect { left: min(a, b), top: min(c, d), right: max(a, b), bottom: max(c, d) }
  var patch = Patch { low: [u64.max_value(); row_count], high: [u64.max_value(); row_count] }
  patch.erase(area)
  for y in 0..patch_side {
    for x in 0..patch_side {
      expect ((patch.row(y, shift) >> x) % 2 == 0)
        == area.meets(Rect.of_pixel(x + shift.x, y + shift.y))
    }
  }
}
