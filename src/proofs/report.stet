// What a report has to show, for claims. None of this runs.
part of report

// The report ends with a section for each proposed substance, and then the measured peaks.
pub spec fn shows(report: [u8], found: Findings) -> Bool {
  any sections: List<Text> {
    sections.size == found.proposed.size
      and (every position, section in sections { is_section(section.bytes, found, position) })
      and report.ends_with(sections.flat_map(section => section.bytes) + measured_table(found))
  }
}

// It has a line for each known name that was passed over, in the order given.
pub spec fn tells_of_passed_over(report: [u8], turns: [Turn]) -> Bool {
  report.contains(passed_over_lines(turns))
}

spec fn passed_over_lines(turns: [Turn]) -> [u8] {
  turns.flat_map(turn => if turn.is_passed_over { passed_over_line(turn.name) } else { [] })
}

spec fn passed_over_line(name: Text) -> [u8] {
  "Take care: --known \"".bytes
    + printf.replace_control_chars(name).bytes
    + "\" was passed over. ".bytes
    + "It doesn't fit the peaks that were left, or the scan is too short.\n".bytes
}

// It starts with the substance's name. It ends with a row for each of its missing peaks, and then a
// table of any that are outside the scan.
spec fn is_section(section: [u8], found: Findings, position: Int) -> Bool {
  0 <= position < found.proposed.size
    and section.starts_with("\n".bytes + label_of(found, position) + "\n".bytes)
    and section.ends_with(
      missing_rows(found, found.proposed[position]) + outside_table(found, found.proposed[position])
    )
}

spec fn missing_rows(found: Findings, proposed: Substance) -> [u8] {
  reference_rows(found, proposed.pattern.filter(reference => found.is_missing(reference)))
}

spec fn outside_table(found: Findings, proposed: Substance) -> [u8] {
  outside = proposed.pattern.filter(reference => found.is_outside(reference))
  if outside.is_empty() { return [] }

  outside_title(outside, proposed).bytes + heading_of(found.scan) + reference_rows(found, outside)
}

spec fn reference_rows(found: Findings, listed: [ReferencePeak]) -> [u8] {
  listed.reversed().flat_map(peak => reference_row(found, peak))
}

spec fn reference_row(found: Findings, peak: ReferencePeak) -> [u8] {
  note = if is_beyond_measured(found, peak.spacing) { beyond_note } else { "" }
  angle = angle_text(found.scan.angle_of(peak.spacing))
  row_of(
    found.scan,
    angle.bytes,
    spacing_text(peak.spacing).bytes,
    "{peak.percent}%".bytes,
    note.bytes,
  )
}

spec fn heading_of(scan: Scan) -> [u8] {
  row_of(scan, "angle".bytes, "spacing".bytes, "strength".bytes, [])
}

spec fn measured_table(found: Findings) -> [u8] {
  "\nMeasured peaks\n".bytes
    + heading_of(found.scan)
    + found.measured.reversed().flat_map(peak => measured_row(found, peak))
}

spec fn measured_row(found: Findings, peak: Peak) -> [u8] {
  verdict = match found.explainer(peak) {
    some(position) => "explained by ".bytes + label_of(found, position)
    none => "unexplained".bytes
  }

  row_of(
    found.scan,
    angle_text(peak.angle).bytes,
    spacing_text(peak.spacing).bytes,
    number_text(peak.strength).bytes,
    verdict,
  )
}

spec fn row_of(scan: Scan, angle: [u8], spacing: [u8], strength: [u8], note: [u8]) -> [u8] {
  start = if scan.instrument is none { [] } else { angle.pad_start(column_width, ' ') + [' '] }
  columns =
    start + spacing.pad_start(column_width, ' ') + [' '] + strength.pad_start(column_width, ' ')
  columns + (if note.size == 0 { [] } else { "  ".bytes + note }) + ['\n']
}

// A name can't break its line, and so pass for a row.
spec fn label_of(found: Findings, position: Int) -> [u8] {
  require 0 <= position < found.proposed.size
  claim not result.has('\n')

  signed_decimal(position + 1)
    + ". ".bytes
    + printf.replace_control_chars(found.proposed[position].name).bytes
}
