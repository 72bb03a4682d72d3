// Writes the report. Peaks run from the widest spacing down, as they do along a scan. Apart from
// the names it's all ASCII, which any old terminal can show.
import printf
import ./findings { Findings }
import ./peaks { Number, Spacing }
import ./search { LookAlikes, Outcome }
import ./substance { Substance }

const column_width = 12

// In a large library, one or two stray peaks will nearly always match something.
const convincing_peaks = 3

pub fn text(outcome: Outcome) -> Text {
  found = outcome.found

  // For each measured peak, the position of the first substance that explains it.
  explainers = found.measured.map(peak => found.explainer(peak))
  unexplained = explainers.count(explainer => explainer is none)

  var out =
    "{count_peaks(found.measured.size)} measured: {found.measured.size - unexplained} explained, "
  out.add("{unexplained} unexplained. The tolerance is {found.tolerance}.\n")
  if found.proposed.is_empty() { out.add("\nNo substance in the library matches.\n") }
  for turn, proposed in found.proposed {
    out.add("\n{label(found, turn)}\n")
    add_support(edit out, turn, explainers.count(explainer => explainer == turn))
    add_look_alikes(edit out, outcome.look_alikes[turn])
    add_missing(edit out, found, proposed)
  }

  out.add("\nMeasured peaks\n")
  add_row(edit out, "spacing", "strength", "")
  for at, peak in reverse found.measured {
    verdict = if explainers[at] is some(turn) {
      "explained by {label(found, turn)}"
    } else {
      "unexplained"
    }

    strength = Number.units(peak.strength).text().without_trailing_zeros()
    add_row(edit out, spacing_text(peak.spacing), strength, verdict)
  }

  out
}

fn add_support(edit out: Text, turn: Size, new_peaks: Int) {
  out.add(
    "   Explains {count_peaks(new_peaks)}{if turn > 0 { " that no earlier substance did" } else { "" }}.\n"
  )
  if new_peaks < convincing_peaks { out.add("   Take care: so few peaks can match by chance.\n") }
}

fn add_look_alikes(edit out: Text, alike: LookAlikes) {
  for name in alike.names {
    out.add("   Could also be: {printf.replace_control_chars(name)}\n")
  }

  if alike.unnamed > 0 {
    out.add("   Could also be {alike.unnamed.with_noun("other", "others")}.\n")
  }
}

fn add_missing(edit out: Text, found: Findings, proposed: Substance) {
  missing = found.missing_from(proposed)
  if missing.is_empty() {
    out.add("   All {proposed.pattern.size} of its reference peaks were measured.\n")
    return
  }

  // It's rounded up, so that it never says that 0% is missing.
  share =
    (100 * missing.sum(peak => peak.percent)).ceil_div(proposed.pattern.sum(peak => peak.percent))
  out.add(
    "   Missing {missing.size} of its {proposed.pattern.size} reference peaks, {share}% of its pattern's strength:\n"
  )
  add_row(edit out, "spacing", "strength", "")
  for peak in reverse missing {
    note = if is_beyond_measured(found, peak.spacing) { "beyond the measured peaks" } else { "" }
    add_row(edit out, spacing_text(peak.spacing), "{peak.percent}%", note)
  }
}

// The scan may not have reached such a peak, so its absence says less.
fn is_beyond_measured(found: Findings, spacing: Spacing) -> Bool {
  found.measured.all(peak => peak.spacing < spacing)
    or found.measured.all(peak => peak.spacing > spacing)
}

fn add_row(edit out: Text, spacing: Str, strength: Str, note: Str) {
  out.add("{spacing.pad_start(column_width)} {strength.pad_start(column_width)}")
  if not note.is_empty() { out.add("  {note}") }
  out.add("\n")
}

fn label(found: Findings, turn: Size) -> Text {
  "{turn + 1}. {printf.replace_control_chars(found.proposed[turn].name)}"
}

fn count_peaks(count: Int) -> Text { count.with_noun("peak", "peaks") }
fn spacing_text(spacing: Spacing) -> Text { Number.units(spacing).text() }
