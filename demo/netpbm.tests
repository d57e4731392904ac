test "a PBM file is read as run lengths" {
  file = concat(["P4\n# a comment\n10 2\n", [0b1100_0001, 0b1000_0000, 0, 0b0100_0000]])
  scan = read_pbm(file)
  expect (scan.width, scan.height) == (10, 2)
  expect run_lengths(10, x => scan.is_ink(x, 0)) == [0, 2, 5, 2, 1]
  expect run_lengths(10, x => scan.is_ink(x, 1)) == [9, 1]
}

test "a file of another kind, or one that's cut short, is refused" {
  expect read_pbm(
    each("", "P5 1 1 x", "P4 8", "P4 8 2 x", "P4 # no end", "P4 99999999 0 ")
  ) fails NotPbm {}
}

test "a picture is written as a PGM file" {
  expect write_pgm(Picture { width: 2, height: 1, pixels: ['a', 'b'] }) == "P5\n2 1\n255\nab"
}

test "a comment after the height isn't drawn as pixels" {
  expect read_pbm(concat(["P4\n8 2#scanner\n", [u8(255), 0]])) fails NotPbm {}
}

test "a comment may end with a carriage return" {
  expect read_pbm(concat(["P4\r#scanner\r8 2\r", [u8(255), 0]])).bits == [255, 0]
}

// What may come between the parts of a header.
table Divider     | text: Str {
  space           | " "
  line_feed       | "\n"
  carriage_return | "\r"
  tab             | "\t"
  comment         | "# 3 3\n"
  old_comment     | "# 3 3\r"
}

test "a scan is read exactly or refused, whatever its header has" (
  first: Divider,
  more: [Divider],
  last: u8,
  bits: [u8; 4],
) {
  between = first.text + more.map(divider => divider.text).join("")
  file = concat(["P4{between}9{between}2", [last], bits])
  if last is ' ' | '\t' | '\r' | '\n' {
    scan = read_pbm(file)
    expect (scan.width, scan.height) == (9, 2) and scan.bits == bits
  } else {
    expect read_pbm(file) fails NotPbm {}
  }
}
