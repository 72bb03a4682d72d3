import ./samples { copper }

test "a range covers the spacings between those of its ends" {
  expect Scan {}.limited_to(2_2370, 4_2500)?.range?.spacings == Window { low: 2_2370, high: 4_2500 }
  expect Scan { instrument: copper(2000) }.limited_to(26_8500, 60_2000)?.range?.spacings
    == Window { low: 1_5406, high: 3_3422 }
}

test "a range's ends are in order, and are places where a peak could be" {
  expect Scan {}.limited_to(each(0, 4_0000, 5_0000), 4_0000) is none
  expect Scan {}.limited_to(1, peaks.max_spacing + 1) is none

  angles = Scan { instrument: copper(2000) }
  expect angles.limited_to(1_2000, 179_2000) is not none
  expect angles.limited_to(1_1999, 179_2000) is none and angles.limited_to(1_2000, 179_2001) is none
}
