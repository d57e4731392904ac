import random { Rng }

// Returns a rectangle that may be empty, small, or long in either direction.
fn random_rect(edit rng: Rng) -> Rect {
  (left, top) = (rng.between(-20, 100), rng.between(-20, 100))
  (width, height) = (rng.below([3, 12, 120][rng.below(3)]), rng.below([3, 12, 120][rng.below(3)]))
  Rect { left, top, right: left + width, bottom: top + height }
}

fn share_a_pixel(a: Rect, b: Rect) -> Bool {
  (any x in a.left..a.right { b.left <= x < b.right })
    and any y in a.top..a.bottom { b.top <= y < b.bottom }
}

test "a search finds what looking at every entry does" (seed: u32, count: u8) {
  var rng = random.new(seed)
  entries = List.filled_by(count, _ => Entry { rect: random_rect(edit rng), value: rng.below(300) })
  index = RectIndex.new(entries)
  for _ in 0..40 {
    area = random_rect(edit rng)
    met = entries.filter(entry => share_a_pixel(entry.rect, area))
    expect index.greatest_in(area) == (met.map(entry => entry.value).max() else 0)
  }
}

test "rectangles that only touch don't meet" {
  index = RectIndex.new([Entry { rect: Rect { left: 2, top: 2, right: 4, bottom: 4 }, value: 7 }])
  for (x, y) in [(1, 2), (4, 2), (2, 1), (2, 4)] {
    expect index.greatest_in(Rect.of_pixel(x, y)) == 0
  }

  expect index.greatest_in(Rect.of_pixel(3, 3)) == 7
}
