fn substance(listed: [(Spacing, Int)]) -> Substance {
  Substance.of("x", listed.map(((spacing, strength)) => Peak { spacing, strength }))
}

test "a pattern is sorted, and scaled to its strongest peak" {
  expect substance([(30, 2000), (10, 449), (20, 450), (40, 1)]).pattern == [
    ReferencePeak { spacing: 10, percent: 22 },
    ReferencePeak { spacing: 20, percent: 23 },
    ReferencePeak { spacing: 30, percent: 100 },
    ReferencePeak { spacing: 40, percent: 1 },
  ]
}

test "huge strengths are scaled without overflow" {
  pattern = substance([(1, Int.max_value()), (2, Int.max_value() / 2)]).pattern
  expect pattern.map(peak => peak.percent) == [100, 50]
}

test "the key peaks are the four strongest, and the wider spacing wins a tie" {
  pattern = substance([(1, 100), (2, 20), (3, 70), (4, 20), (5, 5), (6, 40)]).pattern
  expect key_spacings(pattern) == [1, 3, 6, 4]
  expect key_spacings(substance([(1, 5), (2, 9)]).pattern) == [2, 1]
}
