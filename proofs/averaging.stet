// Why any 16 by 16 pixels that are dithered from one full gray have it as their mean.

part of grays

// Adds up the dithered grays of a rectangle, with its top left at (x, y), that has one full gray.
pub spec fn Grays.total(self, full: u8, x: Int, y: Int, width: Int, height: Int) -> Int {
  if height <= 0 { return 0 }
  @total(full, x, y, width, height - 1) + @row_total(full, x, y + height - 1, width)
}

spec fn Grays.row_total(self, full: u8, x: Int, y: Int, width: Int) -> Int {
  if width <= 0 { return 0 }
  @row_total(full, x, y, width - 1) + @dithered(full, x + width - 1, y)
}

// Wherever the square is, its mean is within a fifth of a gray.
pub proof fn even_gray_is_kept(grays: Grays, full: u8, x: Int, y: Int) {
  require x >= 0, y >= 0
  decreases x + y

  claim 5 * (grays.total(full, x, y, 16, 16) - 256 * Int(full)).abs() < 256

  // The pattern repeats, so a square that moves along gains just the grays that it loses.
  if x > 0 {
    even_gray_is_kept(grays, full, x - 1, y)
    square_moves_right(grays, full, x - 1, y, 16)
  } else if y > 0 {
    even_gray_is_kept(grays, full, x, y - 1)
    square_moves_down(grays, full, x, y - 1, 16)
    row_repeats(grays, full, x, y - 1, 16)
  } else {
    corner_keeps_gray(grays, full)
  }
}

proof fn row_moves_right(grays: Grays, full: u8, x: Int, y: Int, width: Size) {
  decreases width

  claim grays.row_total(full, x + 1, y, width) + grays.dithered(full, x, y)
    == grays.row_total(full, x, y, width) + grays.dithered(full, x + width, y)

  if width > 0 { row_moves_right(grays, full, x, y, width - 1) }
}

proof fn square_moves_right(grays: Grays, full: u8, x: Int, y: Int, height: Size) {
  decreases height

  claim grays.total(full, x + 1, y, 16, height) == grays.total(full, x, y, 16, height)

  if height > 0 {
    square_moves_right(grays, full, x, y, height - 1)
    row_moves_right(grays, full, x, y + height - 1, 16)
  }
}

proof fn square_moves_down(grays: Grays, full: u8, x: Int, y: Int, height: Size) {
  decreases height

  claim grays.total(full, x, y + 1, 16, height) + grays.row_total(full, x, y, 16)
    == grays.total(full, x, y, 16, height) + grays.row_total(full, x, y + height, 16)

  if height > 0 { square_moves_down(grays, full, x, y, height - 1) }
}

proof fn row_repeats(grays: Grays, full: u8, x: Int, y: Int, width: Size) {
  decreases width

  claim grays.row_total(full, x, y + 16, width) == grays.row_total(full, x, y, width)

  if width > 0 { row_repeats(grays, full, x, y, width - 1) }
}

proof fn corner_keeps_gray(grays: Grays, full: u8) {
  claim 5 * (grays.total(full, 0, 0, 16, 16) - 256 * Int(full)).abs() < 256

  prove every each in 0..256 {
    5 * (Grays.four.total(u8(each), 0, 0, 16, 16) - 256 * each).abs() < 256
  }

  prove every each in 0..256 {
    5 * (Grays.sixteen.total(u8(each), 0, 0, 16, 16) - 256 * each).abs() < 256
  }
}
