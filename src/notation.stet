// Reads peaks as people write them: a spacing or an angle, and a strength, on each line.
//
//   # A comment
//   3.343 100
//   4,257;22
import ./peaks { Angle, Number, Peak, Spacing, Strength }
import ./scans { Scan }
import ./short_lines

pub table Problem   | message: Str {
  not_a_peak        | "expected a spacing and a strength, as in 3.343 100"
  not_an_angle_peak | "expected an angle and a strength, as in 26.65 100"
  bad_angle         | "an angle must be a number from 1 to 179 degrees, once the zero is taken off"
  bad_spacing       | "a spacing must be a number from 0.0001 to 429496 angstroms"
  angle_outside     | "its angle is outside the scan's range"
  spacing_outside   | "its spacing is outside the scan's range"
  bad_strength      | "a strength must be a number from 0.0001 to 900 trillion"
  mixed_marks       | "it has both a point and a comma: use one decimal mark, and no thousands mark"
  bad_name          | "expected a name in brackets, saved as UTF-8, as in [Quartz]"
  no_name           | "expected a substance's name before its peaks, as in [Quartz]"
  no_pair           | "a substance needs at least two peaks, since it's looked up by pairs"
  lone_return       | "a line ends in a carriage return alone: save it with Windows or Unix line ends"
  utf16             | "the file is in UTF-16: save it as UTF-8"
}

pub data Mistake { line_number: Int, problem: Problem }

Mistake is Shown {
  fn text(self) -> Text { "line {@line_number}: {@problem.message}" }
}

// A comma isn't one of these, since it's the decimal mark in French.
const separators = ascii_set(" \t;")
const byte_order_mark: [u8; 3] = [0xef, 0xbb, 0xbf]

// Returns a measurement's peaks, in the order that they're written.
pub fn parse_peaks(text: [u8], scan: Scan = Scan {}) -> List<Peak> {
  claim never panics
  claim if succeeds {
    every peak in result { scan.admits(peak) }
  }

  // No line is skipped unless it's blank or a comment.
  claim if succeeds {
    result.size == text.lines().count(line => content(line) is not none)
  }

  check_is_not_utf16(text)
  var measured = List<Peak>()
  for at, line in text.lines() {
    check_is_one_line(line, at + 1)
    if content(line) is some(written) { measured.push(parse_peak(written, at + 1, scan)) }
  }

  measured
}

// Windows saves "Unicode" text that way. Its lines would be refused for mistakes they don't have.
pub fn check_is_not_utf16(text: [u8]) {
  if text.starts_with([0xff, 0xfe]) or text.starts_with([0xfe, 0xff]) {
    fail Mistake { line_number: 1, problem: :utf16 }
  }
}

// Old Macs end a line with just a carriage return, so a comment would swallow the lines after it.
pub fn check_is_one_line(line: [u8], line_number: Int) {
  if trim(line).has('\r') { fail Mistake { line_number, problem: :lone_return } }
}

// Returns the line trimmed, or none if it's blank or a comment.
pub fn content(line: [u8]) -> [u8]? {
  trimmed = trim(line)
  if trimmed.is_empty() or trimmed[0] == '#' { none } else { trimmed }
}

// Takes off any byte order marks at a line's very start, and then the space around it. Files that
// were joined may each have brought a mark, even the empty ones.
fn trim(line: [u8]) -> [u8] {
  claim if not line.starts_with(byte_order_mark) { result == line.trim() }

  var rest = line
  while rest.strip_prefix(byte_order_mark) is some(after) { rest = after }
  rest.trim()
}

pub fn parse_peak(line: [u8], line_number: Int, scan: Scan = Scan {}) -> Peak {
  claim if succeeds { not (line.has('.') and line.has(',')) }
  claim if succeeds { scan.admits(result) }

  problems = problems_in(scan)
  (first, some(rest)) = line.cut_in(separators)
    else fail Mistake { line_number, problem: problems.shape }
  second = rest[rest.skip(0, separators)..]
  if second.find_in(separators) is not none {
    fail Mistake { line_number, problem: problems.shape }
  }

  position = parse_number(first) else fail Mistake { line_number, problem: problems.position }
  if not scan.covers(position) { fail Mistake { line_number, problem: problems.outside } }
  spacing = scan.spacing_at(position) else fail Mistake { line_number, problem: problems.position }
  strength = parse_strength(second) else fail Mistake { line_number, problem: :bad_strength }

  // One of them is probably a thousands mark, as in 3.345 2,400.
  if line.has('.') and line.has(',') { fail Mistake { line_number, problem: :mixed_marks } }
  Peak { spacing, strength, angle: if scan.instrument is none { none } else { Angle.of(position) } }
}

// A reason speaks of angles or of spacings, whichever the lines start with.
type Problems { shape: Problem, position: Problem, outside: Problem }

fn problems_in(scan: Scan) -> Problems {
  if scan.instrument is none {
    return Problems { shape: :not_a_peak, position: :bad_spacing, outside: :spacing_outside }
  }

  Problems { shape: :not_an_angle_peak, position: :bad_angle, outside: :angle_outside }
}

// Two positions with a dash between them, as in 10-70,5.
pub data Ends { from: Int, to: Int }

pub Ends is Shown {
  fn text(self) -> Text { "{Number.units(@from)}-{Number.units(@to)}" }
}

pub Ends is FromText {
  misfit = "must be two numbers with a dash between them, as in 10-70"

  // A dash may also be a number's sign, or its exponent's.
  fn read(text: Str) -> Ends? {
    for at, byte in text.bytes {
      if byte == '-' and parse_number(text.bytes[..at]) is some(from) {
        return Ends { from, to: try parse_number(text.bytes[at + 1..]) }
      }
    }

    none
  }
}

fn parse_strength(word: [u8]) -> Strength? { Strength.of(try parse_number(word)) }

// Returns ten-thousandths. It rounds to those, since instruments and spreadsheets print more digits
// than they know.
fn parse_any_number(word: [u8]) -> Int? {
  Number.from_float(try word.replace(",", ".").to_float(), :half_up)?.units
}

fn parse_number(word: [u8]) -> Int? { short_lines.number(word) else parse_any_number(word) }

// A line that short_lines.stet accepts is a peak here too, and has the same numbers.
pub proof fn reads_short_line(line: [u8], peak: Peak, line_number: Int) {
  require short_lines.spells_peak(short_lines.without_return(line), peak.spacing, peak.strength)
  require peak.angle is none
  claim content(line) is some(written)
    and written[0].is_digit()
    and parse_peak(written, line_number) == peak
}
