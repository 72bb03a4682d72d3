// When a substance may be proposed, as README.md puts it. This is only for claims: it knows nothing
// of bins, windows or the index, and none of it runs.
import ./peaks { Peak, Spacing, Tolerance, Window, all_spacings, is_within }
import ./substance { ReferencePeak, key_spacing, key_total }

// A sample at the start of one round of the search. `scanned` has the spacings that its scan
// covered.
pub spec data Stage {
  measured: List<Peak>,
  unexplained: List<Peak>,
  tolerance: Tolerance,
  scanned: Window,
}

pub spec fn matches_any(listed: [Peak], tolerance: Tolerance, reference: Int) -> Bool {
  any peak in listed { is_within(tolerance, peak.spacing, reference) }
}

pub spec fn Stage.is_measured(self, reference: Int) -> Bool {
  matches_any(@measured, @tolerance, reference)
}

pub spec fn Stage.is_new(self, reference: Int) -> Bool {
  matches_any(@unexplained, @tolerance, reference)
}

pub spec fn Stage.is_missing(self, reference: Spacing) -> Bool {
  not @is_measured(reference) and @scanned.low <= reference <= @scanned.high
}

pub spec fn Stage.is_outside(self, reference: Spacing) -> Bool {
  not @is_measured(reference) and not (@scanned.low <= reference <= @scanned.high)
}

pub spec fn Stage.new_percent(self, pattern: [ReferencePeak]) -> Int {
  pattern.sum(peak => if @is_new(peak.spacing) { peak.percent } else { 0 })
}

pub spec fn Stage.missing_percent(self, pattern: [ReferencePeak]) -> Int {
  pattern.sum(peak => if @is_missing(peak.spacing) { peak.percent } else { 0 })
}

pub spec fn Stage.outside_percent(self, pattern: [ReferencePeak]) -> Int {
  pattern.sum(peak => if @is_outside(peak.spacing) { peak.percent } else { 0 })
}

// Two of its strongest peaks match, and one of them matches an unexplained peak.
pub spec fn Stage.has_key_pair(self, pattern: [ReferencePeak]) -> Bool {
  any one in 0..key_total(pattern) {
    any other in 0..key_total(pattern) {
      one != other
        and @is_new(key_spacing(pattern, one))
        and @is_measured(key_spacing(pattern, other))
    }
  }
}

pub spec fn Stage.allows(self, pattern: [ReferencePeak]) -> Bool {
  @has_key_pair(pattern) and @new_percent(pattern) > @missing_percent(pattern)
}

// Whatever is allowed explains something new.
pub proof fn has_new_peak(stage: Stage, pattern: [ReferencePeak]) {
  require stage.allows(pattern)
  claim any peak in pattern { stage.is_new(peak.spacing) }
}

pub proof fn is_new_missing_or_outside(stage: Stage, pattern: [ReferencePeak]) {
  require stage.unexplained == stage.measured
  claim stage.new_percent(pattern) + stage.missing_percent(pattern) + stage.outside_percent(pattern)
    == substance.total_percent(pattern)
}

// The second condition weighs a pattern as if it had no peaks outside the scan.
pub proof fn outside_weighs_nothing(stage: Stage, pattern: [ReferencePeak]) {
  require every peak in stage.unexplained { stage.measured.has(peak) }

  spec inside = pattern.filter(peak => not stage.is_outside(peak.spacing))
  claim stage.new_percent(pattern) == stage.new_percent(inside)
  claim stage.missing_percent(pattern) == stage.missing_percent(inside)
}

// Saying where a scan ended never rules a substance out.
pub proof fn range_rules_nothing_out(stage: Stage, pattern: [ReferencePeak]) {
  require Stage { ..stage, scanned: all_spacings }.allows(pattern)
  claim stage.allows(pattern)
}

pub proof fn order_is_ignored(stage: Stage, one: [ReferencePeak], other: [ReferencePeak]) {
  claim if is_permutation(one, other) { stage.allows(one) == stage.allows(other) } by {
    prove every place in 0..key_total(one) {
      key_spacing(one, place) == key_spacing(other, place)
    } by {
      substance.keys_ignore_order(one, other, place)
    }
  }
}

// A substance that isn't allowed in some round never is again.
pub proof fn was_allowed_before(earlier: Stage, later: Stage, pattern: [ReferencePeak]) {
  require later.measured == earlier.measured, later.tolerance == earlier.tolerance
  require later.scanned == earlier.scanned
  require every peak in later.unexplained { earlier.unexplained.has(peak) }
  claim later.missing_percent(pattern) == earlier.missing_percent(pattern)
  claim if later.allows(pattern) { earlier.allows(pattern) } by {
    sum_le(
      pattern,
      peak => if later.is_new(peak.spacing) { peak.percent } else { 0 },
      peak => if earlier.is_new(peak.spacing) { peak.percent } else { 0 },
    )
  }
}
