test "the two roundings part on odd numbers, on both sides of zero" {
  shift = Shift { x: -3, y: 6 }
  expect shift.to_side(:toward_zero) == Shift { x: -1, y: 3 }
  expect shift.to_side(:away_from_zero) == Shift { x: -2, y: 3 }
  expect shift.to_middle(:toward_zero) == Shift { x: -4, y: 1 }
  expect shift.to_middle(:away_from_zero) == Shift { x: -5, y: 2 }
}
