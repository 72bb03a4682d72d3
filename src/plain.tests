// The search as README.md describes it, with no index and no shortcuts: every round scores every
// substance. The real search is compared with this, so the two mustn't share code.
import ./peaks { Peak, Tolerance, Window }
import ./substance { ReferencePeak, Substance }

// The look-alikes run from the best to the worst. `known_at` is which known name's turn it was.
pub data Proposal { chosen: Substance, look_alikes: List<Text>, known_at: Int? }

// The peaks run from the narrowest spacing to the widest.
type Round { measured: List<Peak>, unexplained: List<Peak>, basis_points: Int, ends: Window? }

// `ends` has the spacings at the scan's ends, if they're known.
pub fn proposals(
  library: [Substance],
  listed: [Peak],
  tolerance: Tolerance,
  ends: Window?,
  known: [Text],
) -> List<Proposal> {
  measured = listed.sorted_by(peak => peak.spacing)
  var round = Round { measured, unexplained: measured, basis_points: tolerance.basis_points, ends }
  var proposed = List<Proposal>(), turn = -1
  loop {
    turn += 1
    known_at: Int? = if turn < known.size { turn } else { none }
    ranked = library
      .filter_map(candidate => round.score(candidate.pattern).map(score => (score, candidate)))
      .sorted_by(((score, _)) => -score)
      .map(((_, candidate)) => candidate)
    if ranked.is_empty() { return proposed }

    at = ranked.find_where(candidate => {
      known_at is none or names_of(candidate).has(known[turn])
    }) else continue

    (chosen, rivals) = (ranked[at], ranked[..at] + ranked[at + 1..])
    new_peaks = round.unexplained.filter(peak => round.explains(chosen, peak))
    alike = rivals.filter(rival => new_peaks.all(peak => round.explains(rival, peak)))
    proposed.push(Proposal { chosen, look_alikes: alike.map(rival => rival.name), known_at })
    round.unexplained = round.unexplained.filter(peak => not round.explains(chosen, peak))
  }
}

fn names_of(candidate: Substance) -> List<Text> {
  [candidate.name, candidate.name.split(',').list()[0]]
}

fn Round.is_near(self, peak: Peak, reference: ReferencePeak) -> Bool {
  (peak.spacing - reference.spacing).abs() * 10_000 <= peak.spacing * @basis_points
}

fn Round.explains(self, candidate: Substance, peak: Peak) -> Bool {
  candidate.pattern.any(reference => @is_near(peak, reference))
}

fn Round.is_past_ends(self, reference: ReferencePeak) -> Bool {
  @ends is some(ends) and (reference.spacing < ends.low or reference.spacing > ends.high)
}

fn Round.score(self, pattern: [ReferencePeak]) -> F64? {
  unmatched = pattern.filter(reference => not @measured.any(peak => @is_near(peak, reference)))
  missing = unmatched.filter(reference => not @is_past_ends(reference))
  fresh = pattern.filter(reference => @unexplained.any(peak => @is_near(peak, reference)))
  new_percent = fresh.sum(peak => peak.percent)
  missing_percent = missing.sum(peak => peak.percent)
  if new_percent <= missing_percent { return none }

  ranked = pattern.sorted_by(peak => peak.percent).reversed()
  keys = ranked.first_items(4)
  if keys.count(key => not unmatched.has(key)) < 2 or not keys.any(key => fresh.has(key)) {
    return none
  }

  var overlap = 0.0
  for group in fresh.chunks_by(reference => @closest(reference)) {
    peak = @unexplained[@closest(group[0])]
    reach = peak.spacing * @basis_points / 10_000
    var merged = 0.0

    // The order of a substance's lines mustn't count.
    for reference in group.sorted_by(one => one.percent).sorted_by(one => one.spacing) {
      offset = F64(reference.spacing - peak.spacing) / F64(reach + 1)
      merged += F64(reference.percent) * (1.0 - offset.powi(2))
    }

    overlap += (merged * F64(peak.strength)).sqrt()
  }

  weighed = F64(new_percent + missing_percent)
  overlap.powi(2) / weighed * (F64(new_percent) / weighed)
}

// A tie goes to the wider spacing, and then to the stronger peak.
fn Round.closest(self, reference: ReferencePeak) -> Int {
  matching =
    List.filled_by(@unexplained.size, at => at).filter(at => @is_near(@unexplained[at], reference))
  matching.min_by(at => {
    offset = @unexplained[at].spacing - reference.spacing
    (offset.abs(), offset < 0, -@unexplained[at].strength)
  }) else panic("it matches an unexplained peak")
}
