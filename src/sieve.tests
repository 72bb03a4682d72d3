import ./findings { Findings }
import ./fit { Sample }
import ./peaks { Spacing }
import ./samples { card, peaks_of }
import ./substance { Substance }

fn slots_of(candidate: Substance) -> List<u8> {
  var bytes = List<u8>()
  slots.pack(candidate.pattern, edit bytes)
  bytes
}

test "only unexplained peaks weigh, and a look-alike has to match every witness" {
  sieve = Sieve.new(peaks_of([(1000, 1)]), peaks_of([(2000, 1), (3000, 1)]), Tolerance {
    basis_points: 100,
  })

  inside = sieve.weigh(slots_of(card("x", [(1010, 30), (2000, 100), (4000, 5)])))
  expect inside.new_percent == 30 and not inside.may_look_alike
  outside = sieve.weigh(slots_of(card("x", [(1020, 30), (2020, 100), (2970, 5)])))
  expect outside.new_percent == 0 and outside.may_look_alike
}

type DrawnTolerance = Int where 0 <= it <= 30

test "a pattern never looks worse to the sieve than it is" (
  drawn: List<(u8, u32)>,
  first: (u8, u32),
  more: List<(u8, u32)>,
  basis_points: DrawnTolerance,
) {
  // The second is just below the first wide spacing.
  from = each(1, 122_750, max_spacing - 255)
  tolerance = Tolerance { basis_points }
  candidate = Substance.of("x", peaks_above(from, more + [first]))
  found = Findings.new(peaks_above(from, drawn), tolerance)
  missing_percent = found.missing_from(candidate).sum(peak => peak.percent)
  new_percent = candidate.pattern.sum(peak => peak.percent) - missing_percent
  explained = found.measured.filter(peak => found.has_match(candidate, peak))

  sieve = Sieve.new(found.measured, explained, tolerance)
  weight = sieve.weigh(slots_of(candidate))
  expect weight.new_percent >= new_percent and weight.may_look_alike
  if Sample.new(found.measured, found.measured, tolerance).score(candidate.pattern) is some(score) {
    expect sieve.ceiling(weight, u16(missing_percent)) > score
  }
}

fn peaks_above(from: Spacing, drawn: [(u8, u32)]) -> List<Peak> {
  drawn.map(((offset, strength)) => Peak { spacing: from + offset, strength: 1 + Int(strength) })
}
