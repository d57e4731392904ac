fn terms(scale: Scale) -> (Int, Int) { (scale.source, scale.output) }

test "a ratio is kept in its lowest terms" {
  expect terms(Scale.new(4)) == (4, 1)
  expect terms(Scale.new(14_000, 1920)) == (175, 24)
  expect terms(Scale.new(3 << 40, 2 << 40)) == (3, 2)
  expect terms(Scale.new(max_side, max_side - 1)) == (max_side, max_side - 1)
}

test "a ratio that enlarges, or that can't be kept exactly, is refused" {
  expect Scale.new(1, 2) fails :not_a_reduction
  expect Scale.new(1, 0) fails :not_a_reduction
  expect Scale.new(-4, -2) fails :not_a_reduction
  expect Scale.new(max_side + 1, 2) fails :too_many_digits
  expect Scale.near(each(0.99, -3.0, 0.0 / 0.0)) fails :not_a_reduction
  expect Scale.near(each(2.0e7, F64.infinity())) fails :too_many_digits
}

test "a short decimal becomes its own fraction" {
  for hundredths in 100..3000 {
    expect Scale.near(F64(hundredths) / 100.0) == Scale.new(hundredths, 100)
  }
}

test "any other ratio becomes a close one" (whole: Term, fraction: u32) {
  ratio = min(F64(whole) + F64(fraction) / 4_294_967_291.0, F64(max_side))
  scale = Scale.near(ratio)
  expect (F64(scale.source) / F64(scale.output) - ratio).abs() <= ratio / 8.0e6
}

test "a last pixel that's only partly on the page is kept" {
  expect Scale.new(5, 2).reduce(10) == 4
  expect Scale.new(5, 2).reduce(11) == 5
  expect Scale.new(1000).reduce(1) == 1
  expect Scale.new(1000).reduce(0) == 0
}
