import ./geometry { Term }

test "a level is within one step of its share, and exact for paper and solid ink" (
  side: Term,
  part: u64,
) {
  full_area = side * side
  leveler = Leveler.new(full_area)
  expect leveler.level(0) == 0 and leveler.level(u64(full_area)) == solid

  area = Int(part % u64(full_area))
  expect (Int(leveler.level(u64(area))) * full_area - area * solid).abs() < full_area
}

test lift {
  0    => 0
  512  => 960
  2048 => 3072
  4096 => 4096
}
