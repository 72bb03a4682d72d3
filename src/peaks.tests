test "a window includes both of its ends" {
  window = Tolerance { basis_points: 50 }.window(2_0000)
  expect window.has(1_9900) and window.has(2_0100)
  expect not window.has(1_9899) and not window.has(2_0101)
}

test "a window never reaches past the tolerance" {
  // 0.3% of 3.3433 is 0.0100299.
  expect Tolerance { basis_points: 30 }.window(3_3433) == Window { low: 3_3333, high: 3_3533 }
}

test "with no tolerance, only the same spacing matches" (spacing: Spacing) {
  expect Tolerance { basis_points: 0 }.window(spacing) == Window { low: spacing, high: spacing }
}

test "a tolerance reads back as it's printed" (tolerance: Tolerance) {
  expect Tolerance.read("{tolerance}") == tolerance
}

test "a tolerance is a percentage, with its sign" {
  expect Tolerance.read("0,25%") == Tolerance { basis_points: 25 }
  expect Tolerance.read(each("0.02", "%", "-1%", "100.01%", "0.125%")) is none
}
