import random

fn one_row(lengths: [u32]) -> Runs {
  var runs = Runs.new(lengths.sum(length => Int(length)))
  runs.add_row(lengths)
  runs
}

test "every pixel reads back, across marks and long runs" (seed: u16) {
  var rng = random.new(seed), runs = Runs.new(1500), rows = List<List<Bool>>()
  for longest in [3, 700, 40, 2] {
    var lengths = List<u32>(), pixels = List<Bool>()
    while pixels.size < 1500 {
      length = min(rng.below(longest), 1500 - pixels.size)
      pixels.grow_by(length, lengths.size % 2 == 1)
      lengths.push(u32(length))
    }

    runs.add_row(lengths)
    rows.push(pixels)
  }

  for y, pixels in rows {
    expect List.filled_by(1500, x => runs.is_ink(x, y)) == pixels
  }
}

test "runs around the longest that a byte holds are kept" {
  paper = each(0, 254, 255, 256, 510, 511)
  ink = each(1, 254, 255, 256, 510, 511)
  runs = one_row([u32(paper), u32(ink), 2])
  for x in -1..paper + ink + 3 { expect runs.is_ink(x, 0) == (paper <= x < paper + ink) }
}

test "runs of length 0 make no difference" {
  expect one_row([1, 0, 2, 3, 0, 4, 5, 0]) == one_row([3, 7, 5])
  expect one_row([0, 0, 0, 2, 0, 0, 0, 1]) == one_row([0, 3])
}

test "a row of the wrong length is refused" {
  var runs = one_row([4, 6])
  expect runs.add_row([4, 5]) fails :too_short(1, 1)
  expect runs.add_row([]) fails :too_short(1, 10)
  expect runs.add_row([4, 7]) fails :too_long(1)
  expect runs.add_row([u32.max_value(), 11]) fails :too_long(1)
  expect runs == one_row([4, 6])
}

test "the search goes by the index, and not through the pairs that it skips" {
  var runs = one_row(List.filled(2000, u32(5)))
  for edit pair in runs.pairs[..900] { pair = Pair { paper: 255, ink: 255 } }
  rest = runs.row_from(0, 9507)
  expect (rest.column, rest.pairs.size) == (9500, 50)
}

test "a pair takes two bytes, the index a sixteenth more, and blank paper nothing" {
  expect one_row(List.filled(6400, u32(9))).stored_bytes() == 6400 + 400 + 16
  expect one_row([max_side]).stored_bytes() == 16
}
