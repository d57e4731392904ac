import ./demo/netpbm
import ./demo/sample

// test/unseen.sh counts the work that the first two functions do.

// Returns a page that's covered in photographs, each 256 pixels square with the paper around it.
fn album(across: Int, down: Int) -> Page {
  var dots = List.filled(56, u32(4)), builder = PageBuilder.new(256 * across)
  dots[0] += 32
  dotted = List.filled(across, dots).flatten()
  for y in 0..256 * down {
    if y % 256 >= 32 and y % 8 < 4 {
      builder.add_row(dotted)
    } else {
      builder.add_row([u32(256 * across)])
    }
  }

  builder.finish()
}

// Draws and measures a small view that ends at the middle of a page.
fn look_at_middle(page: Page, scale: Scale) {
  (x, y) = (scale.reduce(page.width() / 2), scale.reduce(page.height() / 2))
  side = min(scale.reduce(128), 8)
  viewport = Viewport { x: x - side, y: y - side, width: side, height: side }
  _ = page.draw(scale, viewport)
  _ = page.ink_areas(scale, viewport)
}

test "an album's photographs are found, and kept apart" {
  page = album(2, 2)
  expect page.is_photo(255, 255) and not page.is_photo(260, 255) and not page.is_photo(255, 260)
}

// test/finishing.sh counts the work that this does. It returns a page with a photograph above some
// shading with upright lines, which are as far apart as its dots.
fn shaded_page(hundredths: Int, height: Int) -> Page {
  spacing = F64(hundredths) / 100.0
  var builder = PageBuilder.new(256)
  for y in 0..160 {
    builder.add_row(netpbm.run_lengths(256, x => sample.is_in_dot(x, y, 0.2, spacing, 0.0)))
  }

  for _ in 0..32 { builder.add_row([256]) }
  lines = netpbm.run_lengths(256, x => 100 * x % hundredths < hundredths / 2)
  for _ in 0..height { builder.add_row(lines) }
  builder.finish()
}

// It counts this too. The page has a photograph above a table that fits its screen, with words of
// stems on the left and leaders on the right.
fn table_page(spacing: Int, height: Int) -> Page {
  line = 3 * spacing
  var builder = PageBuilder.new(512)
  for y in 0..160 {
    builder.add_row(netpbm.run_lengths(512, x => sample.is_in_dot(x, y, 0.2, F64(line), 0.0)))
  }

  for _ in 0..48 { builder.add_row([512]) }
  rows = List.filled_by(line, y => {
    netpbm.run_lengths(512, x => x % spacing < 2 and y < if x < 192 { line / 2 } else { 2 })
  })

  for y in 0..height { builder.add_row(rows[y % line]) }
  builder.finish()
}

test "a long table below a photograph is text" {
  page = table_page(each(4..=8), 2048)
  expect page.is_photo(256, 80)
  for y in 208..page.height() by 16 {
    for x in 0..512 by 16 { expect not page.is_photo(x, y) }
  }
}

// test/marking.sh counts the work that the rest do. These marks are all around what
// `look_at_middle` sees of the page, and their edges are in line with it.
fn marks_around_middle(count: Int) -> List<Mark> {
  List.filled_by(count, i => {
    (near, far, kind) = (384 + i % 127, [0, 600][i / 2 % 2] + i % 300, MarkKind.photo(2 + i % 23))
    if i % 2 == 0 {
      Mark { left: far, top: near, width: 50, height: 1 + i % 5, kind }
    } else {
      Mark { left: near, top: far, width: 1 + i % 5, height: 50, kind }
    }
  })
}

fn marked(page: Page, list: [Mark]) -> Page {
  var other = copy page
  other.set_marks(list)
  other
}

// Returns text marks that are one on top of another, over the middle of the page.
fn marks_in_pile(count: Int) -> List<Mark> {
  List.filled_by(count, i => Mark {
    left: i % 99,
    top: i % 77,
    width: 600,
    height: 600,
    kind: :text,
  })
}

fn mark_square(edit page: Page, side: Side) {
  page.set_marks([Mark { left: 0, top: 0, width: side, height: side, kind: :photo(24) }])
}

test "marks that are around a view don't change it" {
  (page, scale) = (album(4, 4), Scale.new(each(1, 3, 128)))
  viewport = Viewport { x: scale.reduce(384), y: scale.reduce(384), width: 1, height: 1 }
  expect marked(page, marks_around_middle(4000)).draw(scale, viewport) == page.draw(scale, viewport)
}
