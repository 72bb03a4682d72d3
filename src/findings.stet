// The substances that have been proposed for a sample, and the evidence for them. The search may
// choose a substance however it likes, but only this module can add one.
must not panic

import ./peaks { Peak, Spacing, Tolerance, is_ascending, is_within }
import ./rules { Stage }
import ./scans { Scan }
import ./substance { ReferencePeak, Substance }

// The measured peaks run from the narrowest spacing to the widest, and so from the highest angle.
pub type Findings {
  pub readonly measured: List<Peak>,
  pub readonly tolerance: Tolerance,
  pub readonly scan: Scan,
  pub readonly proposed: List<Substance> = [],
}
  claim is_ascending(@measured)

  // Each substance explains a peak that the earlier ones didn't.
  claim every position in 0..@proposed.size {
    any peak in @measured { is_first_to_explain(@proposed, position, @tolerance, peak) }
  }

pub spec fn explains(candidate: Substance, tolerance: Tolerance, peak: Peak) -> Bool {
  any reference in candidate.pattern { is_within(tolerance, peak.spacing, reference.spacing) }
}

pub spec fn none_explains(proposed: [Substance], tolerance: Tolerance, peak: Peak) -> Bool {
  every earlier in proposed { not explains(earlier, tolerance, peak) }
}

spec fn is_first_to_explain(
  proposed: [Substance],
  position: Int,
  tolerance: Tolerance,
  peak: Peak,
) -> Bool {
  0 <= position < proposed.size
    and explains(proposed[position], tolerance, peak)
    and none_explains(proposed[..position], tolerance, peak)
}

// The sample as it stands once these substances have been proposed.
pub spec fn Findings.stage_after(self, earlier: [Substance]) -> Stage {
  Stage {
    measured: @measured,
    unexplained: @measured.filter(peak => none_explains(earlier, @tolerance, peak)),
    tolerance: @tolerance,
    scanned: @scan.spacings(),
  }
}

pub fn Findings.new(measured: [Peak], tolerance: Tolerance, scan: Scan = Scan {}) -> Findings {
  claim is_permutation(result.measured, measured)
  claim result.tolerance == tolerance and result.scan == scan and result.proposed.is_empty()

  // Close angles can round to the same spacing.
  sorted = measured.sorted_by(peak => (peak.spacing, -(peak.angle else 0)))
  Findings { measured: sorted, tolerance, scan }
}

// Returns false, and adds nothing, if the substance explains nothing new.
pub fn Findings.propose(edit self, candidate: Substance) -> Bool {
  claim result == any peak in @measured {
    explains(candidate, @tolerance, peak) and none_explains(old @proposed, @tolerance, peak)
  }

  claim @proposed == if result { old @proposed + [candidate] } else { old @proposed }
  claim @measured == old @measured and @tolerance == old @tolerance and @scan == old @scan

  if not @measured.any(peak => @has_match(candidate, peak) and @explainer(peak) is none) {
    return false
  }

  @proposed.push(candidate)
  true
}

// Returns the peaks that would still be unexplained if the substance were proposed.
pub fn Findings.left_by(self, candidate: Substance, unexplained: [Peak]) -> List<Peak> {
  proved require unexplained == @stage_after(@proposed).unexplained
  claim result == @stage_after(@proposed + [candidate]).unexplained
  claim is_ascending(result)

  proof filter_twice(
    @measured,
    peak => none_explains(@proposed, @tolerance, peak),
    peak => not explains(candidate, @tolerance, peak),
    peak => none_explains(@proposed + [candidate], @tolerance, peak),
  )

  unexplained.filter(peak => not @has_match(candidate, peak))
}

proof fn filter_twice(
  listed: [Peak],
  first: fn(Peak) -> Bool,
  second: fn(Peak) -> Bool,
  both: fn(Peak) -> Bool,
) {
  require every peak in listed { both(peak) == (first(peak) and second(peak)) }
  claim listed.filter(first).filter(second) == listed.filter(both)
}

// Whether the substance has a peak that matches a measured one.
pub fn Findings.has_match(self, candidate: Substance, peak: Peak) -> Bool {
  claim result == explains(candidate, @tolerance, peak)

  window = @tolerance.window(peak.spacing)
  candidate.pattern.any(reference => window.has(reference.spacing))
}

// Returns the position of the first proposed substance that explains the peak.
pub fn Findings.explainer(self, peak: Peak) -> Size? {
  claim match result {
    some(position) => is_first_to_explain(@proposed, position, @tolerance, peak)
    none => none_explains(@proposed, @tolerance, peak)
  }

  @proposed.find_where(earlier => @has_match(earlier, peak))
}

// Returns the substance's peaks that weren't measured, though the scan covered them.
pub fn Findings.missing_from(self, candidate: Substance) -> List<ReferencePeak> {
  claim result == candidate.pattern.filter(reference => @is_missing(reference))

  candidate.pattern.filter(reference => {
    @scan.spacings().has(reference.spacing) and not @was_measured(reference.spacing)
  })
}

// Returns the rest of its peaks that weren't measured.
pub fn Findings.outside_from(self, candidate: Substance) -> List<ReferencePeak> {
  claim result == candidate.pattern.filter(reference => @is_outside(reference))

  candidate.pattern.filter(reference => {
    not @scan.spacings().has(reference.spacing) and not @was_measured(reference.spacing)
  })
}

pub spec fn Findings.is_missing(self, reference: ReferencePeak) -> Bool {
  @matches_nothing(reference) and not @is_outside(reference)
}

pub spec fn Findings.is_outside(self, reference: ReferencePeak) -> Bool {
  @matches_nothing(reference)
    and @scan.range is some(range)
    and not (range.spacings.low <= reference.spacing <= range.spacings.high)
}

spec fn Findings.matches_nothing(self, reference: ReferencePeak) -> Bool {
  every peak in @measured { not is_within(@tolerance, peak.spacing, reference.spacing) }
}

fn Findings.was_measured(self, reference: Spacing) -> Bool {
  claim result == any peak in @measured { is_within(@tolerance, peak.spacing, reference) }

  @measured.any(peak => @tolerance.window(peak.spacing).has(reference))
}
