// Stripes and waves leave no holes in a photograph.

import grayview { Scale, Viewport }
import ../demo/sample { is_in_dot, lighthouse }
import ./expecting { expect_found }
import ./plain { page_of }

fn expect_stripes_calmed(darkness_at: fn(Int, Int) -> F64) {
  page = page_of(600, 600, (x, y) => is_in_dot(x, y, darkness_at(x, y), 6.0, 45.0))
  expect_found(page, 32, 32, 568, 568)
  grays = page.draw(Scale.new(3), Viewport { x: 60, y: 60, width: 80, height: 80 }).pixels
  expect grays.all(gray => 55 <= gray <= 200)
  expect 122 * grays.size <= grays.sum(gray => Int(gray)) <= 129 * grays.size
}

test "a photograph of steps is found, and keeps its grays" {
  expect_stripes_calmed((_, y) => if y / 18 % 2 == 0 { 0.65 } else { 0.35 })
}

test "faint stripes leave no hole in an even gray" {
  expect_stripes_calmed((x, y) => {
    if not (x is 150..=449 and y is 150..=449) { return 0.5 }
    if y / 18 % 2 == 0 { 0.55 } else { 0.45 }
  })
}

test "the lighthouse's sea has few holes, though some of its waves are finer than the limit" {
  page = page_of(1008, 600, (x, y) => {
    is_in_dot(x, y, lighthouse(F64(x) / 600.0, F64(y) / 600.0), 12.0, 45.7)
  })

  var in_text = 0
  for y in 32..568 {
    for x in 32..976 { in_text += Int(not page.is_photo(x, y)) }
  }

  expect in_text <= 5000
}
