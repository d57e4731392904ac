// A photograph is smoothed no more widely than its dots need.

import grayview { Page, Scale, Viewport }
import ../demo/sample { is_in_dot }
import ./plain { page_of }

fn grays_in(page: Page, ratio: Int, x: Int, y: Int, width: Int, height: Int) -> List<Int> {
  page.draw(Scale.new(ratio), Viewport { x, y, width, height }).pixels.map(gray => Int(gray))
}

test "a dark corner doesn't blur a pole that's far from it" {
  page = page_of(600, 600, (x, y) => {
    is_dark = (x is 400..=410 and y >= 300) or (x < 100 and y < 100)
    is_in_dot(x, y, if is_dark { 0.9 } else { 0.3 }, 5.5, 15.0)
  })

  expect grays_in(page, 2, 202, 200, 1, 50).sum() <= 55 * 50
  expect grays_in(page, 2, 80, 80, 100, 200).all(gray => 178 <= gray <= 214)
}
