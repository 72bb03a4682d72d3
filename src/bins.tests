test "bins, worked by hand" {
  expect [1, 511, 512, 513, 514, 1023, 1024].map(bin_of) == [1, 511, 512, 512, 513, 767, 768]
  expect bin_of(max_spacing) == bin_count - 1

  // From 1.6384 to 3.2768 ångströms, a bin is 64 ten-thousandths wide.
  expect [2_5599, 2_5600, 2_5663, 2_5664].map(bin_of) == [1935, 1936, 1936, 1937]
}

test "a window touches the bins that it reaches into, and no others" {
  touched = touched_by([Window { low: 2_5599, high: 2_5664 }, Window { low: 0, high: 1 }])
  expect List.filled_by(bin_count, bin => bin).filter(bin => touched.has(bin))
    == [1, 1935, 1936, 1937]
}

test "a window may reach past the widest spacing" {
  expect touched_by([Window { low: max_spacing, high: 2 * max_spacing }]).has(bin_count - 1)
}
