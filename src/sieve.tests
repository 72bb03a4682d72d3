import ./findings { Findings }
import ./fit { Sample }
import ./peaks { Spacing, all_spacings }
import ./samples { card, peaks_of, substance_of }
import ./slots
import ./substance { Substance }

// Returns records of just this substance, and its place in them.
fn packed(substance: Substance) -> (List<u8>, Candidate) {
  var records = List<u8>()
  count = u32(slots.pack(substance.pattern, edit records))
  records.grow_by(lanes, records[0])
  total_percent = u16(min(substance.pattern.sum(peak => peak.percent), 0xffff))
  (records, Candidate { count, total_percent })
}

fn weigh(unexplained: [Peak], tolerance: Tolerance, substance: Substance) -> Weight {
  (records, candidate) = packed(substance)
  Sieve.new(unexplained, unexplained, tolerance, all_spacings).weigh_new(records, [candidate])[0]
}

test "only peaks that match unexplained ones weigh" {
  (unexplained, tolerance) = (peaks_of([(1000, 1)]), Tolerance { basis_points: 100 })
  expect weigh(unexplained, tolerance, card("x", [(1010, 30), (2000, 100)])).percent == 30
  expect weigh(unexplained, tolerance, card("x", [(1030, 30), (2000, 100)])).percent == 0
}

test "a pattern may fill several vectors" (count: u8) {
  listed: List<(Spacing, Int)> = List.filled_by(Int(count) + 1, at => (1 + 499 * at, 1))
  weight = weigh(peaks_of(listed), Tolerance { basis_points: 0 }, card("x", listed))
  expect weight.percent == 100 * listed.size
}

type DrawnTolerance = Int where 0 <= it <= 30

test "a pattern never looks worse to the sieve than it is" (
  drawn: List<(u8, u32)>,
  first: (u8, u32),
  more: List<(u8, u32)>,
  basis_points: DrawnTolerance,
  anywhere: u16,
  ends: (u8, u8),
) {
  // The second is just below the first wide spacing.
  from = each(1, 122_750, 1 + 2 * Int(anywhere), max_spacing - 255)
  tolerance = Tolerance { basis_points }
  candidate = substance_of("x", peaks_above(from, more + [first]))
  measured = peaks_above(from, drawn).sorted_by(peak => peak.spacing)

  // Nothing is explained in the first round, and any of the peaks may be in a later one.
  is_later = each(false, true)
  explained = measured.filter(peak => is_later and peak.strength % 2 == 0)
  expect_no_worse(candidate, measured, explained, tolerance)

  scanned = Window { low: from + min(ends.0, ends.1), high: from + max(ends.0, ends.1) }
  expect_no_worse(candidate, measured, explained, tolerance, scanned)
}

test "a shared peak that weighs as new doesn't lower the ceiling" {
  measured = peaks_of([(2_0000, 200), (2_5000, 200), (3_3430, 1000), (3_3605, 5)])
  candidate = card("x", [(3_3430, 100), (2_5000, 30), (2_0000, 30)])
  expect_no_worse(candidate, measured, [measured[2]], Tolerance { basis_points: 50 })
}

fn expect_no_worse(
  substance: Substance,
  measured: [Peak],
  explained: [Peak],
  tolerance: Tolerance,
  scanned: Window = all_spacings,
) {
  unexplained = measured.filter(peak => not explained.has(peak))
  not_new = Findings.new(unexplained, tolerance).missing_from(substance)
  new_percent = substance.pattern.sum(peak => peak.percent) - not_new.sum(peak => peak.percent)

  (records, candidate) = packed(substance)
  sieve = Sieve.new(measured, unexplained, tolerance, scanned)
  weights = sieve.weigh_new(records, [candidate])
  expect weights[0].percent >= new_percent
  if Sample.new(measured, unexplained, tolerance, scanned).score(substance.pattern) is some(score) {
    expect sieve.ceilings(records, [candidate], weights)[0] > score
  }
}

fn peaks_above(from: Spacing, drawn: [(u8, u32)]) -> List<Peak> {
  drawn.map(((offset, strength)) => Peak { spacing: from + offset, strength: 1 + Int(strength) })
}

test "both ways of looking up slots agree" (spacings: List<u16>, high: Row, low: Row, used: Used) {
  measured =
    spacings.sorted().map(half => Peak { spacing: 1 + 2 * Int(half), strength: 1 + Int(half) })
  mesh = Sieve.new(measured, measured, Tolerance { basis_points: 300 }, all_spacings).unexplained
  expect units_by_slots(mesh.flat, high, low, used) == units_by_vector(mesh.tables, high, low, used)
}
