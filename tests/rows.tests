// What a builder does with a row that it can't take.

import grayview { PageBuilder, Scale, Viewport, max_side }

// Adds a row, and returns the reason if it's refused.
fn refusal_of(edit builder: PageBuilder, lengths: [u32]) -> Text? {
  builder.add_row(lengths) catch e { return "{e}" }
  none
}

test "a refused row says why, and loading goes on" {
  var builder = PageBuilder.new(6)
  builder.add_row([1, 1, 4])
  expect refusal_of(edit builder, [2, 3]) == "row 1 is 1 pixel short of the width"
  builder.add_row([0, 2, 2, 2])
  expect refusal_of(edit builder, [1, 2]) == "row 2 is 3 pixels short of the width"
  expect refusal_of(edit builder, [6, 1]) == "row 2 is longer than the width"
  builder.add_row([3, 3])

  page = builder.finish()
  expect (page.width(), page.height()) == (6, 3)
  expect page.draw(Scale.new(3, 2), Viewport { x: 2, y: 1, width: 2, height: 1 }).pixels == [13, 0]
}

test "a full page refuses any row" {
  set_time_limit(120s)
  var builder = PageBuilder.new(3)
  for _ in 0..max_side { builder.add_row([3]) }
  for length in [u32(3), 5] {
    expect refusal_of(edit builder, [length]) == "a page can't have more than 16777216 rows"
  }

  expect builder.finish().height() == 16_777_216
}
