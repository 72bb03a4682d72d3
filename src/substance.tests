import ./samples { substance_of }

fn substance(listed: [(Spacing, Int)]) -> Substance {
  substance_of("x", listed.map(((spacing, strength)) => Peak { spacing, strength }))
}

test "a pattern is sorted, and scaled to its strongest peak" {
  expect substance([(30, 2000), (10, 449), (20, 450), (40, 1)]).pattern == [
    ReferencePeak { spacing: 10, percent: 22 },
    ReferencePeak { spacing: 20, percent: 23 },
    ReferencePeak { spacing: 30, percent: 100 },
    ReferencePeak { spacing: 40, percent: 1 },
  ]
}

test "huge strengths are scaled without overflow" {
  pattern = substance([(1, Int.max_value()), (2, Int.max_value() / 2)]).pattern
  expect pattern.map(peak => peak.percent) == [100, 50]
}

test "the key peaks are the four strongest, and the wider spacing wins a tie" {
  pattern = substance([(1, 100), (2, 20), (3, 70), (4, 20), (5, 5), (6, 40)]).pattern
  expect key_spacings(pattern) == [1, 3, 6, 4]
  expect key_spacings(substance([(1, 5), (2, 9)]).pattern) == [2, 1]
}

test "a percent is rounded exactly, even beside a tie" (drawn: u64, shift: u8, percent: Percent) {
  strongest = (1 + Int(drawn >> (20 + shift % 44))) * each(1, 200)
  strength = max(strongest * (2 * percent - 1) / 200 + each(-1, 0, 1), 1)
  expect substance([(1, strength), (2, strongest)]).pattern[0].percent
    == max((200 * strength + strongest) / (2 * strongest), 1)
}

test "the key peaks are the first four of a full sort" (pattern: List<ReferencePeak>) {
  ranked = pattern.sorted_by(peak => (-peak.percent, -peak.spacing))
  expect key_spacings(pattern) == ranked.first_items(4).map(peak => peak.spacing)
}

test "a substance answers to its whole name and the part before its first comma, exactly" {
  whole = "Célestine, SrSO4, heated"
  expect answers_to(whole, whole) and answers_to(whole, "Célestine")
  for name in ["", "Célest", "célestine", "Celestine", "Célestine,", "Célestine, SrSO4", "SrSO4"] {
    expect not answers_to(whole, name)
  }

  expect answers_to("Ice", "Ice") and not answers_to("Ice", "Ice, H2O")
  expect not answers_to("Ice , H2O", "Ice")
}
