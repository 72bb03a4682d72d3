// Judges what a search found, so that the report only has to lay it out.
import ./angles { SuggestedZero }
import ./findings { Findings }
import ./peaks { Peak, Spacing, Tolerance }
import ./scans { Scan }
import ./search { Choice, Outcome }
import ./substance { ReferencePeak, Substance }

// In a large library, one or two stray peaks will nearly always match something.
const convincing_peaks = 3

// In ten-thousandths of a degree.
pub const max_zero_spread = 1000

// A measured peak, and the position of the first proposed substance that explains it.
pub data Verdict { peak: Peak, explainer: Size? }

// What speaks for a proposed substance, and against it.
pub data Evidence {
  position: Size,
  proposed: Substance,
  choice: Choice,

  // How many peaks it's the first to explain, and how many those are if each spacing counts once.
  new_count: Size,
  separate_count: Size,

  // The zero that those peaks suggest.
  zero: SuggestedZero?,

  // Its reference peaks that weren't measured, in the scan and outside it.
  missing: List<ReferencePeak>,
  outside: List<ReferencePeak>,
}

// There's a verdict on each measured peak, and evidence on each proposed substance.
pub data Assessment { verdicts: List<Verdict>, evidence: List<Evidence> }

pub spec fn are_verdicts_on(found: Findings, verdicts: [Verdict]) -> Bool {
  verdicts.size == found.measured.size and every at, verdict in verdicts {
    verdict.peak == found.measured[at] and verdict.explainer == found.explainer(verdict.peak)
  }
}

pub spec fn Evidence.is_from(self, found: Findings) -> Bool {
  @position < found.proposed.size
    and @proposed == found.proposed[@position]
    and @missing == @proposed.pattern.filter(reference => found.is_missing(reference))
    and @outside == @proposed.pattern.filter(reference => found.is_outside(reference))
}

pub fn Assessment.of(outcome: Outcome) -> Assessment {
  claim never panics
  claim are_verdicts_on(outcome.found, result.verdicts)
  claim result.evidence.size == outcome.found.proposed.size
  claim every position, evidence in result.evidence {
    evidence.position == position and evidence.is_from(outcome.found)
  }

  found = outcome.found
  verdicts = found.measured.map(peak => Verdict { peak, explainer: found.explainer(peak) })
  evidence =
    List.filled_by(found.proposed.size, position => Evidence.of(outcome, position, verdicts))
  Assessment { verdicts, evidence }
}

fn Evidence.of(outcome: Outcome, position: Size, verdicts: [Verdict]) -> Evidence {
  require position < outcome.found.proposed.size
  claim result.position == position and result.is_from(outcome.found)

  (found, proposed) = (outcome.found, outcome.found.proposed[position])
  new_peaks = verdicts.filter(verdict => verdict.explainer == position).map(verdict => verdict.peak)
  Evidence {
    position,
    proposed,
    choice: outcome.choices[position],
    new_count: new_peaks.size,
    separate_count: separate_matches(new_peaks, proposed, found.tolerance),
    zero: zero_from(found.scan, new_peaks, proposed),
    missing: found.missing_from(proposed),
    outside: found.outside_from(proposed),
  }
}

pub fn Assessment.unexplained_count(self) -> Size {
  @verdicts.count(verdict => verdict.explainer is none)
}

pub fn Assessment.has_disagreeing_zeros(self) -> Bool {
  disagree(@evidence.filter_map(evidence => evidence.zero))
}

pub fn Evidence.may_be_chance(self) -> Bool { @separate_count < convincing_peaks }

// Returns the most matches that share neither a measured spacing nor a reference one. Both lists
// run from the narrowest spacing up, so each peak can take the first reference peak that's left.
fn separate_matches(listed: [Peak], proposed: Substance, tolerance: Tolerance) -> Size {
  var count = 0, last_taken = 0
  for same in listed.chunks_by(peak => peak.spacing) {
    window = tolerance.window(same[0].spacing)
    taken = proposed.pattern.first_where(
      peak => peak.spacing > last_taken and window.has(peak.spacing)
    ) else continue
    (count, last_taken) = (count + 1, taken.spacing)
  }

  count
}

fn zero_from(scan: Scan, new_peaks: [Peak], proposed: Substance) -> SuggestedZero? {
  instrument = try scan.instrument
  instrument.suggested_zero(
    new_peaks.filter_map(peak => peak.angle),
    proposed.pattern.filter_map(peak => instrument.angle_of(peak.spacing)),
  )
}

fn disagree(zeros: [SuggestedZero]) -> Bool {
  claim result == any one in zeros {
    any other in zeros { one - other > 1000 }
  }

  zeros.max() is some(highest)
    and zeros.min() is some(lowest)
    and highest - lowest > max_zero_spread
}

// With no range, the scan may not have reached such a peak, so its absence says less.
pub fn is_beyond_measured(found: Findings, spacing: Spacing) -> Bool {
  found.scan.range is none
    and (found.measured.all(peak => peak.spacing < spacing)
      or found.measured.all(peak => peak.spacing > spacing))
}
