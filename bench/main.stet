// Times a broadsheet page of 14,400 by 21,600 pixels, and checks its views at that size.

import grayview { Page, PageBuilder, Scale, Viewport, max_side }
import ../demo/netpbm
import ../demo/sample { block_height, block_width }

const blocks_across = 6
const blocks_down = 15

fn build_page() -> (Page, Int) {
  rows = sample.rows(blocks_across)
  start = Clock.monotonic()
  var builder = PageBuilder.new(blocks_across * block_width)
  for y in 0..blocks_down * block_height { builder.add_row(rows[y % block_height]) }
  added = Clock.monotonic()
  page = builder.finish()
  Console.print("adding rows: {added - start}")
  Console.print("finding photographs: {Clock.monotonic() - added}")
  Console.print("{page.stored_bytes().with_commas()} bytes")

  var ink = 0
  for lengths in rows {
    for i in 1..lengths.size by 2 { ink += lengths[i] }
  }

  (page, ink * blocks_down)
}

fn time_view(name: Str, page: Page, scale: Scale, viewport: Viewport) {
  var times = List<Duration>(), checksum = 0
  for _ in 0..7 {
    start = Clock.monotonic()
    picture = page.draw(scale, viewport)
    times.push(Clock.monotonic() - start)
    checksum = picture.pixels.sum(gray => Int(gray))
  }

  Console.print("{name}: {times.sorted()[3]} (checksum {checksum})")
}

fn check_window(page: Page, scale: Scale, window: Viewport) {
  whole = page.draw(scale, page.bounds(scale))
  pixels = page.draw(scale, window).pixels
  for y in 0..window.height {
    row = whole.pixels.chunk(window.y + y, whole.width)
    if pixels.chunk(y, window.width) != row[window.x..][..window.width] {
      panic("a window differs from the whole page")
    }
  }
}

// The largest page that's allowed would take 32 terabytes as bits, so it can't have been unpacked.
fn check_largest_page() {
  start = Clock.monotonic()
  var builder = PageBuilder.new(max_side)
  for _ in 0..max_side - 256 { builder.add_row([max_side]) }
  for y in 0..256 {
    var lengths = netpbm.run_lengths(256, x => sample.is_in_dot(x, y, 0.5, 6.2, 45.0))
    lengths[0] += max_side - 256
    builder.add_row(lengths)
  }

  page = builder.finish()
  Console.print("making the largest page: {Clock.monotonic() - start}")

  scale = Scale.new(4)
  middle = max_side / 4 - 32
  spot = Viewport { x: middle, y: middle, width: 1, height: 1 }
  if not 120 < page.draw(scale, spot).pixels[0] < 136 { panic("the last photograph isn't gray") }
  few = page.draw(scale, Viewport { x: middle - 8, y: middle - 8, width: 16, height: 16 }, :four)
  if Set.of(few.pixels).keys().sorted() != [85, 170] { panic("the last photograph isn't mixed") }

  time_view("its corner", page, scale, Viewport {
    x: middle - 999,
    y: middle - 999,
    width: 1920,
    height: 1080,
  })

  time_view("all of it in one pixel", page, Scale.new(max_side), Viewport { width: 1, height: 1 })
}

fn main() {
  (page, ink) = build_page()
  for ratio in [1.0, 2.5, 7.3] {
    scale = Scale.near(ratio)
    bounds = page.bounds(scale)
    window = Viewport { x: bounds.width - 1920, y: bounds.height / 2, width: 1920, height: 1080 }
    time_view("1920 x 1080 at {ratio}", page, scale, window)
    check_window(page, scale, window)
  }

  for ratio in [1.0, 7.3, 20.0, 99.9] {
    scale = Scale.near(ratio)
    time_view("whole page at {ratio}", page, scale, page.bounds(scale))
  }

  scale = Scale.near(7.3)
  if page.ink_areas(scale, page.bounds(scale)).areas.sum() != ink * scale.output * scale.output {
    panic("the view's ink differs from the page's")
  }

  check_largest_page()
}
