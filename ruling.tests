import ./tests/scans { patch_of }

test "rules that fit the limit are taken out, and the marks between them stay" {
  (spacing, slant) = (each(12, 13, 16, 20, 24, 33, 60, 128), each(0, 1, 3))
  marks = patch_of((x, y) => x % 7 < 2 and (y + slant * x / 58) % spacing == spacing - 4)
  for thickness in 1..=spacing / 4 {
    level = patch_of((x, y) => (y + slant * x / 58) % spacing < thickness)
    expect remove(level.plus(marks)).square() == marks.square()
    expect remove(patch_of((y, x) => (y + slant * x / 58) % spacing < thickness)).ink() == 0
  }
}

test "lines that are clearly too close, too thick or too slanted stay" {
  (spacing, thickness, slant) = each((6, 1, 0), (10, 2, 0), (12, 5, 0), (24, 8, 0), (24, 5, 15))
  expect find(patch_of((x, y) => (y + slant * x / 58) % spacing < thickness)).is_blank()
}
