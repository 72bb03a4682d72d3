// Reads a reference library, a piece at a time, so that its text is never all in memory. Each
// substance is a name in brackets, and then its peaks.
//
//   [Halite, NaCl]
//   2.821 100
//   1.994 55
import ./notation { Mistake, look_ahead }
import ./peaks { Peak }

// Calls `add` with each substance's name and peaks, and returns how many lines there were. A piece
// of a library has to start where the library or a substance does, and its lines count from there.
pub fn read<E>(piece: [u8], add: fn(Str, [Peak]) fails E | Mistake) -> Int {
  var rest = piece, line_number = 0, listed = List<Peak>()
  while not rest.is_empty() {
    (line, after) = rest.cut('\n')
    rest = after else []
    line_number += 1
    heading = notation.content(line) else continue
    if not is_heading(heading) { fail Mistake { line_number, problem: :no_name } }
    name = parse_name(heading) else fail Mistake { line_number, problem: :bad_name }

    heading_number = line_number
    listed.clear()
    rest = rest[read_peaks(rest, edit line_number, edit listed)..]
    if listed.size < 2 {
      fail Mistake { line_number: heading_number, problem: :no_pair }
    }

    add(name, listed)
  }

  line_number
}

// Reads up to the next substance, and returns how many bytes that took.
simd fn read_peaks(text: [u8], edit line_number: Int, edit listed: List<Peak>) -> Size {
  var at: Size = 0
  while at < text.size {
    known = listed.size
    while at + look_ahead <= text.size and notation.short_peak(text[at..]) is some((peak, size)) {
      listed.push(peak)
      at += size
    }

    line_number += listed.size - known
    line = text[at..].cut('\n').0
    if notation.content(line) is some(written) {
      if is_heading(written) { return at }
      listed.push(notation.parse_peak(written, line_number + 1))
    }

    line_number += 1
    at += line.size + 1
  }

  text.size
}

// Returns where the last substance starts, if that's on a line that starts after `from`.
pub fn last_heading(text: [u8], from: Size) -> Size? {
  var end = text.size
  loop {
    start = from + (try text[from..end].find_last('\n')) + 1
    if is_heading(text[start..end].trim_start()) { return start }
    end = start - 1
  }
}

fn is_heading(written: [u8]) -> Bool { written.starts_with("[") }

fn parse_name(line: [u8]) -> Str? {
  inside = try (try line.strip_prefix("[")).strip_suffix("]")
  name = try inside.trim().utf8()
  if name.is_empty() { none } else { name }
}
