// Checks a candidate's full pattern against a sample, some of which may be explained already.
//
// Each of the candidate's peaks is new if it matches an unexplained peak, shared if it only matches
// explained ones, and missing if it matches none though the scan covered it. A peak that's shared,
// or outside the scan, counts neither for it nor against.
import ./bins { BinSet, bin_of }
import ./peaks { Peak, Spacing, Tolerance, Window, is_ascending, is_within, nearer_matches_too }
import ./rules { Stage, matches_any }
import ./substance { ReferencePeak }

// A measured peak, and the reference spacings that match it.
type Target { spacing: Spacing, window: Window, strength: F64 }

// Measured peaks from the narrowest spacing to the widest, and the bins that their windows touch.
type Targets { sorted: List<Target>, bins: BinSet }

spec fn Targets.stands_for(self, listed: [Peak], tolerance: Tolerance) -> Bool {
  is_ascending(listed) and @sorted.size == listed.size and every at, target in @sorted {
    target.spacing == listed[at].spacing and every reference: Spacing {
      target.window.has(reference) == is_within(tolerance, target.spacing, reference)
        and if target.window.has(reference) { @bins.has(bin_of(reference)) }
    }
  }
}

fn Targets.of(sorted: [Peak], tolerance: Tolerance) -> Targets {
  claim if is_ascending(sorted) { result.stands_for(sorted, tolerance) }

  targets = sorted.map(peak => Target {
    spacing: peak.spacing,
    window: tolerance.window(peak.spacing),
    strength: F64(peak.strength),
  })

  Targets { bins: bins.touched_by(targets.map(target => target.window)), sorted: targets }
}

// Returns the position of the closest peak that matches.
fn Targets.closest(self, reference: Spacing) -> Size? {
  claim if result is some(at) { at < @sorted.size and @sorted[at].window.has(reference) }
  claim every listed: List<Peak> {
    every tolerance: Tolerance {
      if @stands_for(listed, tolerance) {
        (result is not none) == matches_any(listed, tolerance, reference)
      }
    }
  }

  if not @bins.has(bin_of(reference)) { return none }

  // Both ends of a window rise with its spacing, so if any peak matches, one of these two does.
  above = @sorted.partition_point(target => target.spacing < reference)
  matches_above = above < @sorted.size and @sorted[above].window.has(reference)
  matches_below = above > 0 and @sorted[above - 1].window.has(reference)
  prove every listed: List<Peak> {
    every tolerance: Tolerance {
      every far in 0..listed.size {
        if @stands_for(listed, tolerance) and is_within(tolerance, listed[far].spacing, reference) {
          matches_above or matches_below
        }
      }
    }
  } by {
    near = if far < above { above - 1 } else { above }
    nearer_matches_too(tolerance, listed[far].spacing, listed[near].spacing, reference)
  }

  if matches_above and matches_below {
    is_below_closer = reference - @sorted[above - 1].spacing < @sorted[above].spacing - reference
    return if is_below_closer { above - 1 } else { above }
  }

  if matches_above { above } else if matches_below { above - 1 } else { none }
}

fn Targets.has_match(self, reference: Spacing) -> Bool { @closest(reference) is not none }

// A sample as it stands in one round of the search.
pub type Sample {
  measured: Targets,
  unexplained: Targets,

  // The strongest unexplained peak at each spacing. Only these add to a score, so that it doesn't
  // depend on the order of a measurement's lines, or on one being repeated.
  scored: Targets,
  scanned: Window,
  pub readonly stage: ProofOnly<Stage>,
}
  claim @measured.stands_for(@stage.measured, @stage.tolerance)
  claim @unexplained.stands_for(@stage.unexplained, @stage.tolerance)
  claim @scanned == @stage.scanned
  claim every peak in @stage.unexplained { @stage.measured.has(peak) }

pub fn Sample.new(
  measured: [Peak],
  unexplained: [Peak],
  tolerance: Tolerance,
  scanned: Window,
) -> Sample {
  proved require is_ascending(measured) and is_ascending(unexplained)
  proved require every peak in unexplained { measured.has(peak) }
  claim result.stage == Stage { measured, unexplained, tolerance, scanned }

  strongest = unexplained
    .chunks_by(peak => peak.spacing)
    .filter_map(same => same.max_by(peak => peak.strength))
  Sample {
    stage: proof_only(Stage { measured, unexplained, tolerance, scanned }),
    measured: Targets.of(measured, tolerance),
    unexplained: Targets.of(unexplained, tolerance),
    scored: Targets.of(strongest, tolerance),
    scanned,
  }
}

// Returns how well the pattern fits the unexplained peaks, where more is better, or none if it
// isn't good enough to propose.
pub fn Sample.score(self, pattern: [ReferencePeak]) -> F64? {
  claim (result is not none) == @stage.allows(pattern)
  claim never panics

  var new_percent = 0, missing_percent = 0
  for at, peak in pattern {
    invariant new_percent == @stage.new_percent(pattern[..at])
    invariant missing_percent == @stage.missing_percent(pattern[..at])

    if @unexplained.has_match(peak.spacing) {
      new_percent += peak.percent
    } else if @scanned.has(peak.spacing) and not @measured.has_match(peak.spacing) {
      missing_percent += peak.percent
    }
  }

  if new_percent <= missing_percent or not @has_key_pair(pattern) { return none }

  // The first factor is the square of the cosine between the two patterns, apart from a scale that
  // all candidates share. The second counts against a dense pattern that matches by chance.
  weighed = F64(new_percent + missing_percent)
  @overlap(pattern).powi(2) / weighed * (F64(new_percent) / weighed)
}

// The index asks this of bins, which are coarser. Asking it again of the peaks themselves means
// that the answer never depends on where the bins' boundaries fall.
fn Sample.has_key_pair(self, pattern: [ReferencePeak]) -> Bool {
  claim result == @stage.has_key_pair(pattern)

  keys = substance.key_spacings(pattern)
  keys.count(key => @measured.has_match(key)) >= 2 and keys.any(key => @unexplained.has_match(key))
}

// Returns the dot product of the pattern and the unexplained peaks. It's taken over the square
// roots of their strengths, so that the strongest peak doesn't drown out the rest. Reference peaks
// that are closest to the same measured one are added up first, as the instrument would see them.
fn Sample.overlap(self, pattern: [ReferencePeak]) -> F64 {
  var total = 0.0, merged = 0.0, merged_at: Size? = none, strength = 0.0

  // Peaks at one spacing come in the library's order, which mustn't decide how a sum is rounded.
  for peak in pattern.sorted_by(peak => (peak.spacing, peak.percent)) {
    at = @scored.closest(peak.spacing) else continue
    target = @scored.sorted[at]
    if merged_at != at {
      total += (merged * strength).sqrt()
      (merged, merged_at, strength) = (0.0, at, target.strength)
    }

    merged += F64(peak.percent) * target.closeness(peak.spacing)
  }

  total + (merged * strength).sqrt()
}

// Falls from 1 at the middle of the window to nearly 0 at its ends.
fn Target.closeness(self, reference: Spacing) -> F64 {
  1.0 - (F64(reference - @spacing) / F64(@window.high - @spacing + 1)).powi(2)
}
