import ./findings { Findings }
import ./fit { Sample }
import ./peaks { Spacing }
import ./samples { card, peaks_of }
import ./slots
import ./substance { Substance }

fn weigh(unexplained: [Peak], tolerance: Tolerance, candidate: Substance) -> Weight {
  var records = List<u8>()
  count = u32(slots.pack(candidate.pattern, edit records))
  records.grow_by(lanes, records[0])
  candidates = [Candidate { at: 0, count, place: 0, total_percent: 0 }]
  Sieve.new(unexplained, tolerance).weigh(records, candidates)[0]
}

test "only peaks that match unexplained ones weigh" {
  (unexplained, tolerance) = (peaks_of([(1000, 1)]), Tolerance { basis_points: 100 })
  expect weigh(unexplained, tolerance, card("x", [(1010, 30), (2000, 100)])).new_percent == 30
  expect weigh(unexplained, tolerance, card("x", [(1030, 30), (2000, 100)])).new_percent == 0
}

test "a pattern may fill several vectors" (count: u8) {
  listed: List<(Spacing, Int)> = List.filled_by(Int(count) + 1, at => (1 + 499 * at, 1))
  weight = weigh(peaks_of(listed), Tolerance { basis_points: 0 }, card("x", listed))
  expect weight.new_percent == 100 * listed.size
}

type DrawnTolerance = Int where 0 <= it <= 30

test "a pattern never looks worse to the sieve than it is" (
  drawn: List<(u8, u32)>,
  first: (u8, u32),
  more: List<(u8, u32)>,
  basis_points: DrawnTolerance,
  anywhere: u16,
) {
  // The second is just below the first wide spacing.
  from = each(1, 122_750, 1 + 2 * Int(anywhere), max_spacing - 255)
  tolerance = Tolerance { basis_points }
  candidate = Substance.of("x", peaks_above(from, more + [first]))
  found = Findings.new(peaks_above(from, drawn), tolerance)
  missing_percent = found.missing_from(candidate).sum(peak => peak.percent)
  new_percent = candidate.pattern.sum(peak => peak.percent) - missing_percent
  weight = weigh(found.measured, tolerance, candidate)
  expect weight.new_percent >= new_percent
  sieve = Sieve.new(found.measured, tolerance)
  if Sample.new(found.measured, found.measured, tolerance).score(candidate.pattern) is some(score) {
    expect sieve.ceiling(weight, u16(missing_percent)) > score
  }
}

fn peaks_above(from: Spacing, drawn: [(u8, u32)]) -> List<Peak> {
  drawn.map(((offset, strength)) => Peak { spacing: from + offset, strength: 1 + Int(strength) })
}

test "both ways of looking up slots agree" (spacings: List<u16>, high: Row, low: Row, used: Used) {
  unexplained = spacings.map(half => Peak { spacing: 1 + 2 * Int(half), strength: 1 + Int(half) })
  sieve = Sieve.new(unexplained, Tolerance { basis_points: 300 })
  expect units_by_slots(sieve.flat, high, low, used)
    == units_by_vector(sieve.tables, high, low, used)
}
