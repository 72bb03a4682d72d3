const quartz_peak = Peak { spacing: 3_3430, strength: 100_0000 }

test "a peak may have spaces, a tab or a semicolon, and either decimal mark" {
  line = each("3.343 100", "  3.343\t100  ", "3,343;100", "3,3430 ; 100,0", "3.343 1e2")
  expect parse_peaks(line) == [quartz_peak]
}

test "comments, blank lines and the marks that Windows leaves are passed over" {
  expect parse_peaks("\u{feff}# d I\r\n\r\n3.343 100\r\n") == [quartz_peak]
  expect parse_peaks("") == []
}

test "numbers are rounded to four places" {
  expect parse_peaks("3.34304 99.99995\n3.34295 100") == [quartz_peak, quartz_peak]
}

test "a peak reads back as it was written" (spacing: Spacing, strength: u32) {
  line = "{Number.units(spacing)} {Number.units(Int(strength) + 1)}"
  expect parse_peaks(line) == [Peak { spacing, strength: Int(strength) + 1 }]
}

test "a mistake is refused with its line" {
  (line, problem) = each(
    ("3.343", Problem.not_a_peak),
    ("3.343,100", Problem.not_a_peak),
    ("3.343 12 500", Problem.not_a_peak),
    ("d I", Problem.bad_spacing),
    ("3.343, 100", Problem.bad_spacing),
    ("0 100", Problem.bad_spacing),
    ("-3.343 100", Problem.bad_spacing),
    ("nan 100", Problem.bad_spacing),
    ("429497 100", Problem.bad_spacing),
    ("3.343;", Problem.bad_strength),
    ("3.343 0", Problem.bad_strength),
    ("3.343 1e300", Problem.bad_strength),
  )

  expect parse_peaks("# d I\n4.257 22\n{line}\n") fails Mistake { line_number: 3, problem }
}
