// Reads peaks as people write them: a spacing and a strength on each line.
//
//   # A comment
//   3.343 100
//   4,257;22
import masks
import ./peaks { Number, Peak, Spacing, Strength }

pub table Problem | message: Str {
  not_a_peak      | "expected a spacing and a strength, as in 3.343 100"
  bad_spacing     | "a spacing must be a number from 0.0001 to 429496 angstroms"
  bad_strength    | "a strength must be a number from 0.0001 to 900 trillion"
  bad_name        | "expected a name in brackets, saved as UTF-8, as in [Quartz]"
  no_name         | "expected a substance's name before its peaks, as in [Quartz]"
  no_pair         | "a substance needs at least two peaks, since it's looked up by pairs"
}

pub data Mistake { line_number: Int, problem: Problem }

Mistake is Shown {
  fn text(self) -> Text { "line {@line_number}: {@problem.message}" }
}

// A comma isn't one of these, since it's the decimal mark in French.
const separators = ascii_set(" \t;")
pub const byte_order_mark: [u8; 3] = [0xef, 0xbb, 0xbf]

// Returns a measurement's peaks, in the order that they're written.
pub fn parse_peaks(text: [u8]) -> List<Peak> {
  var measured = List<Peak>()
  for at, line in (text.strip_prefix(byte_order_mark) else text).lines() {
    if content(line) is some(written) { measured.push(parse_peak(written, at + 1)) }
  }

  measured
}

// Returns the line without the space around it, or none if it's blank or a comment.
pub fn content(line: [u8]) -> [u8]? {
  trimmed = line.trim()
  if trimmed.is_empty() or trimmed[0] == '#' { none } else { trimmed }
}

pub fn parse_peak(line: [u8], line_number: Int) -> Peak {
  (first, some(rest)) = line.cut_in(separators)
    else fail Mistake { line_number, problem: :not_a_peak }
  second = rest[rest.skip(0, separators)..]
  if second.find_in(separators) is not none { fail Mistake { line_number, problem: :not_a_peak } }

  Peak {
    spacing: parse_spacing(first) else fail Mistake { line_number, problem: :bad_spacing },
    strength: parse_strength(second) else fail Mistake { line_number, problem: :bad_strength },
  }
}

fn parse_spacing(word: [u8]) -> Spacing? { Spacing.of(try parse_number(word)) }
fn parse_strength(word: [u8]) -> Strength? { Strength.of(try parse_number(word)) }

// Returns ten-thousandths. It rounds to those, since instruments and spreadsheets print more digits
// than they know.
fn parse_any_number(word: [u8]) -> Int? {
  Number.from_float(try word.replace(",", ".").to_float(), :half_up)?.units
}

fn parse_number(word: [u8]) -> Int? {
  short_number(word.first_items(8).load_le64_padded(), word.size) else parse_any_number(word)
}

// `short_peak` looks at this many bytes, even if its line is shorter.
pub const look_ahead = 24

// Reads the usual kind of line from the start of `text`: two short numbers with one separator. It
// returns the peak and the size of the line with its ending, or none for any other line.
pub inline fn short_peak(text: [u8]) -> (Peak, Size)? {
  require text.size >= look_ahead

  line_feed = masks.bitmask_x16(k => text[k] == '\n').trailing_zeros()
  gap = masks
    .bitmask_x16(k => (text[k] == ' ') | (text[k] == '\t') | (text[k] == ';'))
    .trailing_zeros()
  if not (gap < line_feed < 16) { return none }

  end = line_feed - Int(text[line_feed - 1] == '\r')
  spacing = try Spacing.of(try short_number(text.load_le64(0), gap))
  strength = try Strength.of(try short_number(text.load_le64(gap + 1), end - gap - 1))
  (Peak { spacing, strength }, line_feed + 1)
}

const in_each_byte: u64 = 0x0101_0101_0101_0101
const powers_of_ten: [u16; 4] = [1, 10, 100, 1000]

// Like `parse_any_number`, for the first `size` bytes of a little-endian word. It returns none
// unless they're all digits, apart from one decimal mark between two of them.
inline fn short_number(word: u64, size: Int) -> Int? {
  if not (1 <= size <= 8) { return none }

  // This puts the last digit in the top byte, with zeros in front of the first.
  first_bit = 64 - 8 * size
  digits = (word ^ (in_each_byte * 0x30)) <<% first_bit
  others = ((digits +% in_each_byte * 0x76) | digits) & (in_each_byte * 0x80)
  if others == 0 { return value_of(digits) * 10_000 }

  mark_bit = others.trailing_zeros() & 56
  mark = u8.wrap(digits >> mark_bit) ^ 0x30
  if (others & (others - 1)) != 0 or mark is not '.' | ',' or not (first_bit < mark_bit < 56) {
    return none
  }

  whole = (u64(1) << mark_bit) - 1
  value = value_of(((digits & whole) <<% 8) | (digits & (~whole <<% 8)))
  places = 7 - mark_bit / 8
  if places <= 4 { return value * powers_of_ten[4 - places] }

  (value * powers_of_ten[7 - places] + 500) / 1000
}

// Joins eight digits, first into pairs and then into fours. What wraps is masked or shifted away.
inline fn value_of(digits: u64) -> Int {
  pairs = ((digits *% ((10 << 8) + 1)) >> 8) & 0x00ff_00ff_00ff_00ff
  fours = ((pairs *% ((100 << 16) + 1)) >> 16) & 0x0000_ffff_0000_ffff
  Int((fours *% ((10_000 << 32) + 1)) >> 32)
}
