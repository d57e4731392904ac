// Times a reader's way through an issue. Each page is loaded, fitted to a window, and then drawn
// 200 times as it's zoomed and panned. Making up the pages and checking the views aren't timed.

import grayview { Page, PageBuilder, Scale, Viewport }
import parallel
import random
import ./broadsheet { Broadsheet }

const window_width = 1920
const window_height = 1080
const rows_at_a_time = 1080

data Times { adding: Duration = 0s, finishing: Duration = 0s, drawing: Duration = 0s }

fn load(sheet: Broadsheet, edit times: Times) -> Page {
  var builder = PageBuilder.new(broadsheet.width)
  for top in 0..broadsheet.height by rows_at_a_time {
    rows = parallel.filled_by(rows_at_a_time, y => sheet.row(top + y))
    start = Clock.monotonic()
    for lengths in rows { builder.add_row(lengths) }
    times.adding += Clock.monotonic() - start
  }

  start = Clock.monotonic()
  page = builder.finish()
  times.finishing += Clock.monotonic() - start
  page
}

// Returns the whole page's view, and then 50 zooms that are each panned three times.
fn views(page: Page, seed: Int) -> List<(Scale, Viewport)> {
  window = Viewport { width: window_width, height: window_height }
  var rng = random.new(seed), all = List<(Scale, Viewport)>()
  all.push((Scale.new(page.height(), window_height), window))
  for zoom in 0..50 {
    scale = match zoom % 4 {
      1 => Scale.new(rng.between(10, 200), 10)
      3 => Scale.near(1.0 + 19.0 * rng.float())
      else => Scale.new(rng.between(1, 20))
    }

    whole = page.bounds(scale)
    (spare_x, spare_y) = (whole.width - window_width, whole.height - window_height)
    var x = rng.between(0, spare_x.abs()) + min(spare_x, 0), y = rng.between(0, spare_y)
    for _ in 0..4 {
      all.push((scale, Viewport { ..window, x, y }))
      x = (x + rng.between(-300, 300)).clamp(min(spare_x, 0), max(spare_x, 0))
      y = (y + rng.between(-300, 300)).clamp(0, spare_y)
    }
  }

  all
}

fn checksum(pixels: [u8]) -> u64 {
  var sum = u64(0)
  for at in 0..pixels.size / 8 { sum +%= pixels.load_le64(8 * at) *% u64(2 * at + 1) }
  sum
}

fn main() {
  pages = if Env.args() is [count] {
    count.to_int() else panic("give a number of pages")
  } else {
    12
  }

  var times = Times {}, sum = u64(0), bytes = 0
  for number in 0..pages {
    page = load(Broadsheet.new(number), edit times)
    bytes += page.stored_bytes()
    for (scale, viewport) in views(page, number) {
      start = Clock.monotonic()
      picture = page.draw(scale, viewport)
      times.drawing += Clock.monotonic() - start
      sum = sum.rotate_left(7) ^ checksum(picture.pixels)
    }
  }

  Log.line("adding rows {times.adding}, finishing {times.finishing}, drawing {times.drawing}")
  Log.line(
    "{times.adding + times.finishing + times.drawing} in all, {bytes / max(pages, 1)} bytes a page"
  )
  Console.print("checksum {sum.hex(16)}")
}
