test "only 4 or 16 grays are allowed, and the error says so" {
  expect Grays.new(4) == :four and Grays.new(16) == :sixteen

  count = each(-4, 0, 2, 5, 256)
  expect Grays.new(count) fails GraysError { .. }
  _ = Grays.new(count) catch e {
    expect "{e}" == "a view can be drawn in 4 or 16 grays, but not in {count}"
  }
}

test "print gets the nearest gray, but faint ink doesn't vanish" {
  expect [0, 42, 43, 127, 128, 212, 213, 254, 255].map(full => Grays.four.rounded(u8(full)))
    == [0, 0, 85, 85, 170, 170, 170, 170, 255]
  expect [0, 8, 9, 229, 230, 246, 247, 254, 255].map(full => Grays.sixteen.rounded(u8(full)))
    == [0, 0, 17, 221, 238, 238, 238, 238, 255]
}

// Returns the mean of a square of pixels that all have one full gray.
fn dithered_mean(grays: Grays, full: u8, left: Int, top: Int, side: Int) -> F64 {
  var total = 0
  for y in top..top + side {
    var row = List.filled(side, full)
    grays.dither_row(edit row, left, y)
    total += row.sum(gray => Int(gray))
  }

  F64(total) / F64(side * side)
}

test "any 16 by 16 pixels of any even gray average very near it" (left: u32, top: u32) {
  for grays in Grays.all {
    for full in 0..256 {
      expect (dithered_mean(grays, u8(full), left, top, 16) - F64(full)).abs() < 0.2
    }
  }
}

test "the mix is fine, so that even 4 by 4 pixels are within a sixteenth of a step" {
  (grays, left, top) = (each(Grays.all), each(0..16), each(0..16))
  for full in 0..256 {
    error = dithered_mean(grays, u8(full), left, top, 4) - F64(full)
    expect error.abs() <= F64(grays.step) / 16.0
  }
}
