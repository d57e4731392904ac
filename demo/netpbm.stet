// Reads black-and-white PBM files as rows of run lengths, and writes gray PGM files.

import grayview { Picture, Side }

pub data Scan { width: Side, height: Side, bits: [u8] }

pub data NotPbm {}

pub NotPbm is Shown {
  fn text(self) -> Text { "the scan isn't a whole binary PBM (P4) file" }
}

const spaces = ascii_set(" \t\r\n")
const line_ends = ascii_set("\r\n")
const digits = ascii_set("0123456789")

pub fn read_pbm(file: [u8]) -> Scan fails NotPbm {
  if not file.starts_with("P4") { fail NotPbm {} }
  (width, after_width) = read_side(file, 2)
  (height, after_height) = read_side(file, after_width)

  // Programs disagree on where the pixels start after a comment here, so it has to be a space.
  if not (file.get(after_height) is some(byte) and spaces.has(byte)) { fail NotPbm {} }
  start = after_height + 1
  bits = file.slice(start, start + width.ceil_div(8) * height) else fail NotPbm {}
  Scan { width, height, bits }
}

// Returns the header's next number, and where it ends.
fn read_side(file: [u8], from: Int) -> (Side, Int) fails NotPbm {
  var start = file.skip(from, spaces)
  while file.get(start) == '#' {
    length = file[start..].find_in(line_ends) else fail NotPbm {}
    start = file.skip(start + length, spaces)
  }

  end = file.skip(start, digits)
  number = file[start..end].to_int() else fail NotPbm {}
  (Side.of(number) else fail NotPbm {}, end)
}

pub fn Scan.is_ink(self, x: Int, y: Int) -> Bool {
  (@bits[y * @width.ceil_div(8) + x / 8] >> (7 - x % 8)) % 2 == 1
}

// Returns the lengths of a row's paper, ink, paper and so on.
pub fn run_lengths(width: Int, is_ink: fn(Int) -> Bool) -> List<u32> {
  var lengths: List<u32> = [0]
  for x in 0..width {
    if is_ink(x) != (lengths.size % 2 == 0) { lengths.push(0) }
    lengths[lengths.size - 1] += 1
  }

  lengths
}

pub fn write_pgm(picture: Picture) -> List<u8> {
  concat(["P5\n{picture.width} {picture.height}\n255\n", picture.pixels])
}
