import random
import ./findings { Findings }
import ./peaks { all_spacings }
import ./samples { card, peaks_of, sample }

fn score_of(found: Findings, listed: [(Spacing, Int)]) -> F64? {
  unexplained = found.measured.filter(peak => found.explainer(peak) is none)
  Sample.new(found.measured, unexplained, found.tolerance, all_spacings)
    .score(card("x", listed).pattern)
}

fn is_better(found: Findings, better: [(Spacing, Int)], worse: [(Spacing, Int)]) -> Bool {
  score_of(found, better) is some(high) and score_of(found, worse) is some(low) and high > low
}

test "the closest match is the one that a scan of every peak finds" (
  spacings: List<u8>,
  reference: u8,
  tolerance: Tolerance,
) {
  // Up here, a bin has more than one spacing.
  measured = spacings.sorted().map(spacing => Peak { spacing: 2000 + Int(spacing), strength: 1 })
  wanted = 2000 + Int(reference)
  distances = measured
    .filter(peak => (peak.spacing - wanted).abs() * 10_000 <= peak.spacing * tolerance.basis_points)
    .map(peak => (peak.spacing - wanted).abs())
  closest = Targets.of(measured, tolerance).closest(wanted)
  expect closest.map(at => (measured[at].spacing - wanted).abs()) == distances.min()
}

test "the new peaks have to outweigh the missing ones" {
  found = sample([(1000, 50), (2000, 50)])
  expect score_of(found, [(1000, 60), (2000, 41), (3000, 100)]) is not none
  expect score_of(found, [(1000, 60), (2000, 40), (3000, 100)]) is none
}

test "a shared peak counts neither way, but may be half of a pair" {
  var found = sample([(1000, 50), (2000, 50), (3000, 5)])
  expect found.propose(card("first", [(1000, 1), (2000, 1)]))
  expect score_of(found, [(1000, 100), (3000, 10), (4000, 9)]) is not none
  expect score_of(found, [(1000, 100), (3000, 10), (4000, 10)]) is none
  expect score_of(found, [(1000, 100), (2000, 100)]) is none
}

test "one key peak isn't enough" {
  found = sample([(1000, 50), (5000, 1)])
  expect score_of(found, [(1000, 100), (2000, 9), (3000, 9), (4000, 9), (5000, 8)]) is none
  expect score_of(found, [(1000, 100), (2000, 9), (3000, 9), (4000, 8), (5000, 9)]) is not none
}

test "a better score goes to closer spacings, closer strengths, more explained and less missing" {
  exact: List<(Spacing, Int)> = [(1000, 100), (2000, 50), (3000, 20)]
  found = sample(exact)
  expect is_better(found, exact, [(1000, 100), (2010, 50), (3000, 20)])
  expect is_better(found, exact, [(1000, 20), (2000, 50), (3000, 100)])
  expect is_better(found, exact, [(1000, 100), (2000, 50)])
  expect is_better(found, exact, [(1000, 100), (2000, 50), (3000, 20), (4000, 5)])
}

test "a peak that's split in two scores no better than a whole one" {
  found = sample([(1000, 100), (2000, 100)])
  expect score_of(found, [(1000, 50), (1000, 50), (2000, 100)])
    == score_of(found, [(1000, 100), (2000, 100)])
}

// The last bit of a score decides a tie, so these have to be exactly equal.
test "a score is the same whatever order a substance's lines are in" (seed: u32) {
  var rng = random.new(seed)
  found = sample([(1000, 1 + rng.below(1000)), (2000, 1 + rng.below(1000))])
  var listed: List<(Spacing, Int)> = [(2000, 100)]
  for spacing in [990 + rng.below(10), 1000 + rng.below(10)] {
    for _ in 0..=rng.below(5) { listed.push((spacing, 1 + rng.below(20))) }
  }

  var shuffled = copy listed
  rng.shuffle(edit shuffled)
  expect score_of(found, listed) is some(score) and score_of(found, shuffled) == score
}
