import random
import ./notation
import ./samples { card, copper, peaks_of, sample, scan_over }
import ./search { Choice }

// The report if each proposed substance has these look-alikes.
fn text_with(found: Findings, look_alikes: LookAlikes) -> Text {
  choices = List.filled(found.proposed.size, Choice { is_named: false, look_alikes })
  text(Outcome { found, choices, turns: [] })
}

fn text_without_look_alikes(found: Findings) -> Text { text_with(found, LookAlikes {}) }

test "the report shows each match, what it's missing, and every measured peak" {
  var found = sample([(1_5000, 7), (3_0000, 900), (2_0000, 450), (2_5000, 30), (2_0000, 5)])
  expect found.propose(card("Main", [
    (3_0100, 100),
    (2_0000, 50),
    (1_7000, 8),
    (1_0000, 3),
    (9_0000, 1),
  ]))
  expect found.propose(card("Trace", [(3_0000, 100), (2_5000, 60)]))
  expect text_without_look_alikes(found) == """
    5 peaks measured: 4 explained, 1 unexplained. The tolerance is 1%.

    1. Main
       Explains 3 peaks.
       Take care: they only count as 2, and so few peaks can match by chance.
       Missing 3 of its 5 reference peaks, 8% of its pattern's strength:
         spacing     strength
          9.0000           1%  beyond the measured peaks
          1.7000           8%
          1.0000           3%  beyond the measured peaks

    2. Trace
       Explains 1 peak that no earlier substance did.
       Take care: so few peaks can match by chance.
       All 2 of its reference peaks were measured.

    Measured peaks
         spacing     strength
          3.0000          900  explained by 1. Main
          2.5000           30  explained by 2. Trace
          2.0000            5  explained by 1. Main
          2.0000          450  explained by 1. Main
          1.5000            7  unexplained

    """
}

test "a match on two peaks is still warned of if each is written twice, or is split" {
  (first, second) = each((2_8210, 1_9940), (2_8280, 1_9990))
  var found = sample([(2_8210, 100), (1_9940, 55), (first, 50), (second, 27)])
  expect found.propose(card("Halite", [(2_8210, 100), (1_9940, 55), (1_6280, 15)]))
  expect text_without_look_alikes(found).contains("Take care")
}

// They're so close together that they repeat, and that one often matches several.
fn crowded_peaks(edit rng: random.Rng, most: Int) -> List<(Spacing, Int)> {
  List.filled_by(1 + rng.below(most), _ => (1000 + 5 * rng.below(12), 1))
}

// Tries every way to pick `count` matches that share neither a measured spacing nor a reference
// one.
fn has_separate(matches: [(Spacing, Spacing)], count: Int) -> Bool {
  count == 0 or matches.any(one => {
    has_separate(matches.filter(other => other.0 != one.0 and other.1 != one.1), count - 1)
  })
}

test "a match is warned of unless three separate new peaks support it" (seed: u32) {
  var rng = random.new(seed)
  var found = sample(crowded_peaks(edit rng, 8))
  _ = found.propose(card("earlier", crowded_peaks(edit rng, 1)))
  unexplained = found.measured.filter(peak => found.explainer(peak) is none)
  candidate = card("later", crowded_peaks(edit rng, 8))
  if not found.propose(candidate) { return }

  matches = unexplained.flat_map(peak => {
    candidate.pattern
      .filter(reference => (peak.spacing - reference.spacing).abs() * 100 <= peak.spacing)
      .map(reference => (peak.spacing, reference.spacing))
  })

  report = text_without_look_alikes(found)
  section = report.split_text(". later\n").list()[1]
  expect section.contains("Take care") != has_separate(matches, 3)
}

test "the peaks are listed even if nothing matches" {
  expect text_without_look_alikes(sample([(2_0000, 10)])) == """
    1 peak measured: 0 explained, 1 unexplained. The tolerance is 1%.

    No substance in the library matches.

    Measured peaks
         spacing     strength
          2.0000           10  unexplained

    """
}

test "every measured peak has a row of its own" (spacings: List<Spacing>, known: Spacing) {
  var found = sample(spacings.map(spacing => (spacing, 1)))
  _ = found.propose(card("x", [(known, 1)]))
  report = text_without_look_alikes(found)
  rows = report.split_text("Measured peaks\n").list()[1].lines()[1..].map(row => row.words().list())
  expect rows.size == spacings.size
  for at, spacing in spacings.sorted().reversed() {
    is_explained = (spacing - known).abs() * 100 <= spacing
    expect rows[at][0] == "{spacing / 10_000}.{(spacing % 10_000).zero_pad(4)}"
    expect rows[at][2] == if is_explained { "explained" } else { "unexplained" }
  }
}

test "a name can't send commands to the terminal" {
  var found = sample([(100, 1)])
  expect found.propose(card("a\u{1b}[2J\nb", [(100, 1)]))
  report = text_with(found, LookAlikes { names: ["c\u{1b}"] })
  expect report.contains("1. a\u{fffd}[2J\u{fffd}b\n") and report.contains("be: c\u{fffd}\n")
}

test "nor can a name that was passed over, which keeps its accents" {
  turn = Turn { name: "é\u{1b}[2J\nb", is_passed_over: true }
  outcome = Outcome { found: sample([(100, 1)]), choices: [], turns: [turn] }
  expect text(outcome).contains("--known \"é\u{fffd}[2J\u{fffd}b\" was passed")
}

test "three look-alikes are named, and the rest are counted" {
  var found = sample([(100, 1)])
  expect found.propose(card("x", [(100, 1)]))
  named = "   Could also be: a\n   Could also be: b\n   Could also be: c\n"
  expect text_with(found, LookAlikes { names: ["a", "b", "c"] }).contains("{named}   All")
  expect text_with(found, LookAlikes { names: ["a", "b", "c"], unnamed: 2 })
    .contains("{named}   Could also be 2 others.\n   All")
}

// The tolerance is 1%.
fn scanned(lines: Str, scan: Scan) -> Findings {
  Findings.new(notation.parse_peaks(lines, scan), Tolerance { basis_points: 100 }, scan)
}

test "angles run from the lowest, even where they round to one spacing" {
  found = scanned("150.002 1\n150.001 2\n-0.5 3\n150.003 4\n", Scan { instrument: copper(-2_0000) })
  expect text_without_look_alikes(found).ends_with("""
           angle      spacing     strength
         -0.5000      58.8483            3  unexplained
        150.0010       0.7939            2  unexplained
        150.0020       0.7939            1  unexplained
        150.0030       0.7939            4  unexplained

    """)
}

test "only newly explained peaks suggest a zero, and that comes before any warning" {
  var found = scanned("30.1 1\n40.1 1\n60.3 1\n", Scan { instrument: copper(500) })
  expect found.propose(card("first", [(2_9762, 1), (2_2522, 1)]))
  expect found.propose(card("second", [(2_9762, 1), (2_2522, 1), (1_5406, 1)]))
  expect text_without_look_alikes(found).contains("""
       Explains 1 peak that no earlier substance did.
       Its peaks suggest a zero of 0.3 degrees.
       Take care
    """)
}

test "a substance with no reference angle suggests no zero" {
  var found = scanned("170 1\n", Scan { instrument: copper() })
  expect found.propose(card("x", [(7703, 1), (7700, 1)]))
  expect text_without_look_alikes(found).contains("   Explains 1 peak.\n   Take care")
}

test "each reference peak is measured, shown as missing or shown as outside the scan" (seed: u32) {
  var rng = random.new(seed)
  (from, to) = (1000 + 5 * rng.below(6), 1030 + 5 * rng.below(6))
  measured = crowded_peaks(edit rng, 3).filter(((spacing, _)) => from <= spacing <= to)
  var found = Findings.new(peaks_of(measured), Tolerance { basis_points: 50 }, scan_over(from, to))
  candidate = card("x", crowded_peaks(edit rng, 12))
  if not found.propose(candidate) { return }

  var missing = List<Int>(), outside = List<Int>(), is_past_title = false
  for line in text_without_look_alikes(found).cut_text("Measured peaks").0.lines() {
    is_past_title = is_past_title or line.starts_with("   Outside the scan: ")
    if not line.ends_with(" 100%") { continue }

    edit shown = if is_past_title { outside } else { missing }
    shown.push(Number.read(line.trim().cut(' ').0)?.units else panic("it's a spacing"))
  }

  unmatched = candidate.pattern.reversed()
    .map(peak => Int(peak.spacing))
    .filter(
      reference => measured.all(((spacing, _)) => (spacing - reference).abs() * 200 > spacing)
    )
  expect missing == unmatched.filter(spacing => from <= spacing <= to)
  expect outside == unmatched.filter(spacing => spacing < from or spacing > to)
}

// This goes by the report alone, as its reader does.
test "a report warns once, at the top, just if two zeros in it are over 0.1 apart" (seed: u32) {
  var rng = random.new(seed)
  instrument = copper(rng.below(4001) - 2000)

  // Each substance has one peak. No angle reaches 0.7703, so that one suggests no zero.
  var spacings: List<Spacing> = [3_0000, 2_5000, 2_0000, 1_5000, 1_2000, 7703]
  rng.shuffle(edit spacings)
  spacings.truncate(1 + rng.below(spacings.size))
  lowest = -rng.below(1000)
  lines = spacings.map(spacing => {
    shift = lowest + [0, 1, 500, 1000, 1001][rng.below(5)]
    "{Number.units((instrument.angle_of(spacing) else 170_0000) + shift)} 1\n"
  })

  var found = scanned(lines.join(""), Scan { instrument })
  for spacing in spacings { expect found.propose(card("x", [(spacing, 1)])) }

  report = text_without_look_alikes(found)
  zeros = report.lines().filter_map(line => {
    Number.read((try line.strip_prefix("   Its peaks suggest a zero of ")).cut(' ').0)?.units
  })

  expect zeros.size == spacings.count(spacing => spacing != 7703)
  disagree = zeros.any(one => zeros.any(other => one - other > 1000))
  warning =
    "Take care: the suggested zeros differ by more than 0.1 degrees, so at least one is wrong."
  expect report.count(warning) == Int(disagree)
  expect report.cut_text("\n\n").0.ends_with("\n{warning}") == disagree
}
