// Reads a reference library, a piece at a time, so that its text is never all in memory. Each
// substance is a name in brackets, and then its peaks.
//
//   [Halite, NaCl]
//   2.821 100
//   1.994 55
import ./notation { Mistake }
import ./peaks { Peak }
import ./short_lines { Batch }

// Calls `add` with each substance's name and peaks, and returns how many lines there were. A piece
// of a library has to start where the library or a substance does, and its lines count from there.
pub fn read<E>(piece: [u8], add: fn(Str, edit List<Peak>) fails E | Mistake) -> Int {
  notation.check_is_not_utf16(piece)
  var batch = Batch.new(), lines_before = 0, heading: Heading? = none, listed = List<Peak>()
  while batch.next(piece) {
    for at in 0..batch.count {
      if batch.spacings[at] != 0 and heading is not none {
        listed.push(short_peak(batch, at, piece))
        continue
      }

      line_number = lines_before + at + 1
      line = piece[batch.starts[at]..batch.starts[at + 1] - 1]
      notation.check_is_one_line(line, line_number)
      written = notation.content(line) else continue
      if not is_heading(written) {
        if heading is none { fail Mistake { line_number, problem: :no_name } }
        listed.push(notation.parse_peak(written, line_number))
        continue
      }

      if heading is some(above) { add(above.name_for(listed), edit listed) }
      name = parse_name(written) else fail Mistake { line_number, problem: :bad_name }
      heading = Heading { name, line_number }
      listed.clear()
    }

    lines_before += batch.count
  }

  if heading is some(last) { add(last.name_for(listed), edit listed) }
  lines_before
}

inline fn short_peak(batch: Batch, at: Size, piece: [u8]) -> Peak {
  proved require batch.is_read_from(piece) and at < batch.count and batch.spacings[at] != 0

  // It's what reading the line in the ordinary way would give.
  claim notation.content(batch.line(piece, at)) is some(written)
    and not is_heading(written)
    and result == notation.parse_peak(written, 1)

  peak = Peak { spacing: batch.spacings[at], strength: batch.strengths[at] }
  proof notation.reads_short_line(batch.line(piece, at), peak, 1)
  peak
}

type Heading { name: Str, line_number: Int }

fn Heading.name_for(self, listed: [Peak]) -> Str {
  if listed.size < 2 {
    fail Mistake { line_number: @line_number, problem: :no_pair }
  }

  @name
}

// Returns where the last substance starts, if that's on a line that starts after `from`.
pub fn last_heading(text: [u8], from: Size) -> Size? {
  var end = text.size
  loop {
    start = from + (try text[from..end].find_last('\n')) + 1
    if notation.content(text[start..end]) is some(written) and is_heading(written) { return start }
    end = start - 1
  }
}

fn is_heading(written: [u8]) -> Bool { written.starts_with("[") }

fn parse_name(line: [u8]) -> Str? {
  inside = try (try line.strip_prefix("[")).strip_suffix("]")
  name = try inside.trim().utf8()
  if name.is_empty() { none } else { name }
}
