// Writes the report. Peaks run from the widest spacing down, as they do along a scan. Apart from
// the names it's all ASCII, which any old terminal can show.
part proofs/report

import printf
import ./angles { Instrument, SuggestedZero }
import ./findings { Findings }
import ./known_names { Turn }
import ./peaks { Angle, Number, Peak, Spacing, Tolerance, is_within }
import ./scans { Scan }
import ./search { LookAlikes, Outcome }
import ./substance { ReferencePeak, Substance }

const column_width = 12
const beyond_note = "beyond the measured peaks"

// In a large library, one or two stray peaks will nearly always match something.
const convincing_peaks = 3

// In ten-thousandths of a degree.
const max_zero_spread = 1000

pub fn text(outcome: Outcome) -> Text {
  claim never panics
  claim shows(result.bytes, outcome.found)
  claim tells_of_passed_over(result.bytes, outcome.turns)

  found = outcome.found

  // For each measured peak, the position of the first substance that explains it.
  explainers = found.measured.map(peak => found.explainer(peak))
  unexplained = explainers.count(explainer => explainer is none)

  // For each substance, the peaks that it's the first to explain, and any zero that they suggest.
  new_peaks = List.filled_by(
    found.proposed.size,
    position => explained_by(position, found.measured, explainers),
  )
  zeros = List.filled_by(
    found.proposed.size,
    position => zero_from(found.scan, new_peaks[position], found.proposed[position]),
  )

  var out =
    "{count_peaks(found.measured.size)} measured: {found.measured.size - unexplained} explained, "
  out.add("{unexplained} unexplained. The tolerance is {found.tolerance}.\n")
  add_scan(edit out, found.scan)
  add_passed_over(edit out, outcome.turns)
  if disagree(zeros.filter_map(zero => zero)) {
    limit = "{number_text(max_zero_spread)} degrees"
    out.add(
      "Take care: the suggested zeros differ by more than {limit}, so at least one is wrong.\n"
    )
  }

  if found.proposed.is_empty() { out.add("\nNo substance in the library matches.\n") }

  sections = List.filled_by(found.proposed.size, position => {
    section_for(outcome, position, new_peaks[position], zeros[position])
  })

  spec summary = out.bytes
  for section in sections { out.add(section) }
  add_measured(edit out, found, explainers)
  prove out.bytes == summary + (sections.flat_map(section => section.bytes) + measured_table(found))
  out
}

fn add_scan(edit out: Text, scan: Scan) {
  if scan.instrument is some(Instrument { wavelength, zero }) {
    out.add("The wavelength is {wavelength} angstroms, and the zero is {zero} degrees.\n")
  }

  if scan.range is some(range) {
    unit = if scan.instrument is none { "angstroms" } else { "degrees" }
    out.add("The scan ran from {number_text(range.from)} to {number_text(range.to)} {unit}.\n")
  }
}

fn add_passed_over(edit out: Text, turns: [Turn]) {
  claim out.bytes == old out.bytes + passed_over_lines(turns)

  for at, turn in turns {
    invariant out.bytes == old out.bytes + passed_over_lines(turns[..at])

    if not turn.is_passed_over { continue }

    out.add("Take care: --known \"{printf.replace_control_chars(turn.name)}\" was passed over. ")
    out.add("It doesn't fit the peaks that were left, or the scan is too short.\n")
  }
}

fn explained_by(position: Size, measured: [Peak], explainers: [Size?]) -> List<Peak> {
  require explainers.size == measured.size

  var explained = List<Peak>()
  for at, peak in measured {
    if explainers[at] == position { explained.push(peak) }
  }

  explained
}

fn zero_from(scan: Scan, new_peaks: [Peak], proposed: Substance) -> SuggestedZero? {
  instrument = try scan.instrument
  instrument.suggested_zero(
    new_peaks.filter_map(peak => peak.angle),
    proposed.pattern.filter_map(peak => instrument.angle_of(peak.spacing)),
  )
}

fn disagree(zeros: [SuggestedZero]) -> Bool {
  claim result == any one in zeros {
    any other in zeros { one - other > 1000 }
  }

  zeros.max() is some(highest)
    and zeros.min() is some(lowest)
    and highest - lowest > max_zero_spread
}

fn section_for(outcome: Outcome, position: Size, new_peaks: [Peak], zero: SuggestedZero?) -> Text {
  require position < outcome.found.proposed.size
  claim is_section(result.bytes, outcome.found, position)

  var out = "\n{label(outcome.found, position)}\n"
  if outcome.choices[position].is_named { out.add("   Named with --known.\n") }
  separate = separate_matches(new_peaks, outcome.found.proposed[position], outcome.found.tolerance)
  add_support(edit out, position, new_peaks.size)
  add_zero(edit out, zero)
  add_warning(edit out, new_peaks.size, separate)
  add_look_alikes(edit out, outcome.choices[position].look_alikes)
  add_missing(edit out, outcome.found, outcome.found.proposed[position])
  add_outside(edit out, outcome.found, outcome.found.proposed[position])
  out
}

fn add_measured(edit out: Text, found: Findings, explainers: [Size?]) {
  proved require explainers == found.measured.map(peak => found.explainer(peak))
  claim out.bytes == old out.bytes + measured_table(found)

  out.add("\nMeasured peaks\n")
  add_row(edit out, found.scan, "angle", "spacing", "strength", "")
  spec heading = out.bytes
  for at, peak in reverse found.measured {
    invariant out.bytes
      == heading + found.measured[at..].reversed().flat_map(done => measured_row(found, done))

    verdict = if explainers[at] is some(position) {
      "explained by {label(found, position)}"
    } else {
      "unexplained"
    }

    add_row(
      edit out,
      found.scan,
      angle_text(peak.angle),
      spacing_text(peak.spacing),
      number_text(peak.strength),
      verdict,
    )
  }
}

// Returns the most matches that share neither a measured spacing nor a reference one. Both lists
// run from the narrowest spacing up, so each peak can take the first reference peak that's left.
fn separate_matches(listed: [Peak], proposed: Substance, tolerance: Tolerance) -> Size {
  var count = 0, last_taken = 0
  for same in listed.chunks_by(peak => peak.spacing) {
    window = tolerance.window(same[0].spacing)
    taken = proposed.pattern.first_where(
      peak => peak.spacing > last_taken and window.has(peak.spacing)
    ) else continue
    (count, last_taken) = (count + 1, taken.spacing)
  }

  count
}

fn add_support(edit out: Text, position: Size, new_peaks: Int) {
  claim out.starts_with(old out)

  out.add(
    "   Explains {count_peaks(new_peaks)}{if position > 0 { " that no earlier substance did" } else { "" }}.\n"
  )
}

fn add_zero(edit out: Text, suggested: SuggestedZero?) {
  claim out.starts_with(old out)

  zero = suggested else return
  out.add("   Its peaks suggest a zero of {number_text(zero)} degrees.\n")
}

fn add_warning(edit out: Text, new_peaks: Int, separate: Int) {
  claim out.starts_with(old out)

  if separate >= convincing_peaks { return }

  why = if separate < new_peaks { "they only count as {separate}, and " } else { "" }
  out.add("   Take care: {why}so few peaks can match by chance.\n")
}

fn add_look_alikes(edit out: Text, alike: LookAlikes) {
  claim out.starts_with(old out)

  for name in alike.names {
    out.add("   Could also be: {printf.replace_control_chars(name)}\n")
  }

  if alike.unnamed > 0 {
    out.add("   Could also be {alike.unnamed.with_noun("other", "others")}.\n")
  }
}

fn add_missing(edit out: Text, found: Findings, proposed: Substance) {
  claim out.starts_with(old out)
  claim out.bytes.ends_with(missing_rows(found, proposed))

  (missing, outside) = (found.missing_from(proposed), found.outside_from(proposed))
  count = proposed.pattern.size - outside.size
  (which, whose) = if found.scan.range is none {
    ("reference peaks", "its pattern's")
  } else {
    ("reference peaks in the scan", "their")
  }

  if missing.is_empty() {
    out.add("   All {count} of its {which} were measured.\n")
    return
  }

  share = share_of(percent_of(missing), percent_of(proposed.pattern) - percent_of(outside))
  out.add("   Missing {missing.size} of its {count} {which}, {share}% of {whose} strength:\n")
  add_references(edit out, found, missing)
}

fn add_outside(edit out: Text, found: Findings, proposed: Substance) {
  claim out.bytes == old out.bytes + outside_table(found, proposed)

  outside = found.outside_from(proposed)
  if outside.is_empty() { return }

  out.add(outside_title(found, proposed))
  add_references(edit out, found, outside)
}

fn outside_title(found: Findings, proposed: Substance) -> Text {
  outside = found.outside_from(proposed)
  count = outside.size.with_noun("reference peak", "reference peaks")
  share = share_of(percent_of(outside), percent_of(proposed.pattern))
  "   Outside the scan: {count}, {share}% of its pattern's strength:\n"
}

fn percent_of(listed: [ReferencePeak]) -> Int { listed.sum(peak => peak.percent) }

// It's rounded up, so that some peaks are never called 0%.
fn share_of(part: Int, whole: Int) -> Int { (100 * part).ceil_div(whole) }

fn add_references(edit out: Text, found: Findings, listed: [ReferencePeak]) {
  claim out.bytes == old out.bytes + heading_of(found.scan) + reference_rows(found, listed)

  add_row(edit out, found.scan, "angle", "spacing", "strength", "")
  spec heading = out.bytes
  for at, peak in reverse listed {
    invariant out.bytes == heading + reference_rows(found, listed[at..])

    note = if is_beyond_measured(found, peak.spacing) { beyond_note } else { "" }
    angle = angle_text(found.scan.angle_of(peak.spacing))
    add_row(edit out, found.scan, angle, spacing_text(peak.spacing), "{peak.percent}%", note)
  }
}

// With no range, the scan may not have reached such a peak, so its absence says less.
fn is_beyond_measured(found: Findings, spacing: Spacing) -> Bool {
  found.scan.range is none
    and (found.measured.all(peak => peak.spacing < spacing)
      or found.measured.all(peak => peak.spacing > spacing))
}

// The angle is only shown if there's an instrument.
fn add_row(edit out: Text, scan: Scan, angle: Str, spacing: Str, strength: Str, note: Str) {
  claim out.bytes
    == old out.bytes + row_of(scan, angle.bytes, spacing.bytes, strength.bytes, note.bytes)

  if scan.instrument is not none { out.add("{angle.pad_start(column_width)} ") }
  out.add("{spacing.pad_start(column_width)} {strength.pad_start(column_width)}")
  if not note.is_empty() { out.add("  {note}") }
  out.add("\n")
}

fn label(found: Findings, position: Size) -> Text {
  require position < found.proposed.size
  claim result.bytes == label_of(found, position)

  "{position + 1}. {printf.replace_control_chars(found.proposed[position].name)}"
}

fn count_peaks(count: Int) -> Text { count.with_noun("peak", "peaks") }

fn spacing_text(spacing: Spacing) -> Text {
  claim result.bytes == fixed_point_text(spacing, 4)

  Number.units(spacing).text()
}

fn angle_text(angle: Angle?) -> Text {
  claim result.bytes == if angle is some(units) { fixed_point_text(units, 4) } else { "-".bytes }

  Number.units(angle else return "-").text()
}

fn number_text(units: Int) -> Text { Number.units(units).text().without_trailing_zeros() }
