// Lays out the report. Peaks run from the widest spacing down, as they do along a scan. Apart from
// the names it's all ASCII, which any old terminal can show.
part proofs/report

import printf
import ./angles { Instrument, SuggestedZero }
import ./assessment { Assessment, Evidence, Verdict, is_beyond_measured, max_zero_spread }
import ./findings { Findings }
import ./known_names { Turn }
import ./peaks { Angle, Number, Peak, Spacing, Tolerance }
import ./scans { Scan }
import ./search { LookAlikes, Outcome }
import ./substance { ReferencePeak, Substance }

const column_width = 12
const beyond_note = "beyond the measured peaks"

pub fn text(outcome: Outcome) -> Text {
  claim never panics
  claim shows(result.bytes, outcome.found)
  claim tells_of_passed_over(result.bytes, outcome.turns)

  (found, assessed) = (outcome.found, Assessment.of(outcome))
  var out = opening(assessed, found.tolerance)
  add_scan(edit out, found.scan)
  add_passed_over(edit out, outcome.turns)
  if assessed.has_disagreeing_zeros() { out.add(zeros_warning()) }
  if found.proposed.is_empty() { out.add("\nNo substance in the library matches.\n") }

  sections = assessed.evidence.map(evidence => section_for(found, evidence))
  spec summary = out.bytes
  for section in sections { out.add(section) }
  add_measured(edit out, found, assessed.verdicts)
  prove out.bytes == summary + (sections.flat_map(section => section.bytes) + measured_table(found))
  out
}

fn opening(assessed: Assessment, tolerance: Tolerance) -> Text {
  (measured, unexplained) = (assessed.verdicts.size, assessed.unexplained_count())
  counts = "{measured - unexplained} explained, {unexplained} unexplained"
  "{count_peaks(measured)} measured: {counts}. The tolerance is {tolerance}.\n"
}

fn add_scan(edit out: Text, scan: Scan) {
  if scan.instrument is some(Instrument { wavelength, zero }) {
    out.add("The wavelength is {wavelength} angstroms, and the zero is {zero} degrees.\n")
  }

  if scan.range is some(range) {
    unit = if scan.instrument is none { "angstroms" } else { "degrees" }
    out.add("The scan ran from {number_text(range.from)} to {number_text(range.to)} {unit}.\n")
  }
}

fn add_passed_over(edit out: Text, turns: [Turn]) {
  claim out.bytes == old out.bytes + passed_over_lines(turns)

  for turn in turns {
    if not turn.is_passed_over { continue }

    out.add("Take care: --known \"{printf.replace_control_chars(turn.name)}\" was passed over. ")
    out.add("It doesn't fit the peaks that were left, or the scan is too short.\n")
  }
}

fn zeros_warning() -> Text {
  limit = "{number_text(max_zero_spread)} degrees"
  "Take care: the suggested zeros differ by more than {limit}, so at least one is wrong.\n"
}

fn section_for(found: Findings, evidence: Evidence) -> Text {
  proved require evidence.is_from(found)
  claim is_section(result.bytes, found, evidence.position)

  var out = "\n{label(found, evidence.position)}\n"
  if evidence.choice.is_named { out.add("   Named with --known.\n") }
  add_support(edit out, evidence)
  add_zero(edit out, evidence.zero)
  add_chance_warning(edit out, evidence)
  add_look_alikes(edit out, evidence.choice.look_alikes)
  add_missing(edit out, found, evidence)
  add_outside(edit out, found, evidence)
  out
}

fn add_measured(edit out: Text, found: Findings, verdicts: [Verdict]) {
  proved require assessment.are_verdicts_on(found, verdicts)
  claim out.bytes == old out.bytes + measured_table(found)

  out.add("\nMeasured peaks\n")
  add_row(edit out, found.scan, "angle", "spacing", "strength", "")
  spec heading = out.bytes
  for at, verdict in reverse verdicts {
    invariant out.bytes
      == heading + found.measured[at..].reversed().flat_map(done => measured_row(found, done))

    Verdict { peak, explainer } = verdict
    note = if explainer is some(position) {
      "explained by {label(found, position)}"
    } else {
      "unexplained"
    }

    add_row(
      edit out,
      found.scan,
      angle_text(peak.angle),
      spacing_text(peak.spacing),
      number_text(peak.strength),
      note,
    )
  }
}

fn add_support(edit out: Text, evidence: Evidence) {
  claim out.starts_with(old out)

  which = if evidence.position > 0 { " that no earlier substance did" } else { "" }
  out.add("   Explains {count_peaks(evidence.new_count)}{which}.\n")
}

fn add_zero(edit out: Text, suggested: SuggestedZero?) {
  claim out.starts_with(old out)

  zero = suggested else return
  out.add("   Its peaks suggest a zero of {number_text(zero)} degrees.\n")
}

fn add_chance_warning(edit out: Text, evidence: Evidence) {
  claim out.starts_with(old out)

  if not evidence.may_be_chance() { return }

  separate = evidence.separate_count
  why = if separate < evidence.new_count { "they only count as {separate}, and " } else { "" }
  out.add("   Take care: {why}so few peaks can match by chance.\n")
}

fn add_look_alikes(edit out: Text, alike: LookAlikes) {
  claim out.starts_with(old out)

  for name in alike.names {
    out.add("   Could also be: {printf.replace_control_chars(name)}\n")
  }

  if alike.unnamed > 0 {
    out.add("   Could also be {alike.unnamed.with_noun("other", "others")}.\n")
  }
}

fn add_missing(edit out: Text, found: Findings, evidence: Evidence) {
  proved require evidence.is_from(found)
  claim out.starts_with(old out)
  claim out.bytes.ends_with(missing_rows(found, evidence.proposed))

  Evidence { proposed, missing, outside, .. } = evidence
  count = proposed.pattern.size - outside.size
  (which, whose) = if found.scan.range is none {
    ("reference peaks", "its pattern's")
  } else {
    ("reference peaks in the scan", "their")
  }

  if missing.is_empty() {
    out.add("   All {count} of its {which} were measured.\n")
    return
  }

  share = share_of(percent_of(missing), percent_of(proposed.pattern) - percent_of(outside))
  out.add("   Missing {missing.size} of its {count} {which}, {share}% of {whose} strength:\n")
  add_references(edit out, found, missing)
}

fn add_outside(edit out: Text, found: Findings, evidence: Evidence) {
  proved require evidence.is_from(found)
  claim out.bytes == old out.bytes + outside_table(found, evidence.proposed)

  if evidence.outside.is_empty() { return }

  out.add(outside_title(evidence.outside, evidence.proposed))
  add_references(edit out, found, evidence.outside)
}

fn outside_title(outside: [ReferencePeak], proposed: Substance) -> Text {
  count = outside.size.with_noun("reference peak", "reference peaks")
  share = share_of(percent_of(outside), percent_of(proposed.pattern))
  "   Outside the scan: {count}, {share}% of its pattern's strength:\n"
}

fn percent_of(listed: [ReferencePeak]) -> Int { listed.sum(peak => peak.percent) }

// It's rounded up, so that some peaks are never called 0%.
fn share_of(part: Int, whole: Int) -> Int { (100 * part).ceil_div(whole) }

fn add_references(edit out: Text, found: Findings, listed: [ReferencePeak]) {
  claim out.bytes == old out.bytes + heading_of(found.scan) + reference_rows(found, listed)

  add_row(edit out, found.scan, "angle", "spacing", "strength", "")
  spec heading = out.bytes
  for at, peak in reverse listed {
    invariant out.bytes == heading + reference_rows(found, listed[at..])

    note = if is_beyond_measured(found, peak.spacing) { beyond_note } else { "" }
    angle = angle_text(found.scan.angle_of(peak.spacing))
    add_row(edit out, found.scan, angle, spacing_text(peak.spacing), "{peak.percent}%", note)
  }
}

// The angle is only shown if there's an instrument.
fn add_row(edit out: Text, scan: Scan, angle: Str, spacing: Str, strength: Str, note: Str) {
  claim out.bytes
    == old out.bytes + row_of(scan, angle.bytes, spacing.bytes, strength.bytes, note.bytes)

  if scan.instrument is not none { out.add("{angle.pad_start(column_width)} ") }
  out.add("{spacing.pad_start(column_width)} {strength.pad_start(column_width)}")
  if not note.is_empty() { out.add("  {note}") }
  out.add("\n")
}

fn label(found: Findings, position: Size) -> Text {
  require position < found.proposed.size
  claim result.bytes == label_of(found, position)

  "{position + 1}. {printf.replace_control_chars(found.proposed[position].name)}"
}

fn count_peaks(count: Int) -> Text { count.with_noun("peak", "peaks") }

fn spacing_text(spacing: Spacing) -> Text {
  claim result.bytes == fixed_point_text(spacing, 4)

  Number.units(spacing).text()
}

fn angle_text(angle: Angle?) -> Text {
  claim result.bytes == if angle is some(units) { fixed_point_text(units, 4) } else { "-".bytes }

  Number.units(angle else return "-").text()
}

fn number_text(units: Int) -> Text { Number.units(units).text().without_trailing_zeros() }
