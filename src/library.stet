// Reads a reference library, a line at a time, so that its text is never all in memory. Each
// substance is a name in brackets, and then its peaks.
//
//   [Halite, NaCl]
//   2.821 100
//   1.994 55
import ./notation { Mistake }
import ./peaks { Peak }
import ./substance { Substance }

// A substance whose peaks are still being read.
type Entry { name: Text, line_number: Int, listed: List<Peak> = [] }

pub type Reader { line_number: Int = 0, entry: Entry? = none }

pub fn Reader.new() -> Reader { Reader {} }

// Returns the substance above this line, if the line starts another.
pub fn Reader.read_line(edit self, line: [u8]) -> Substance? {
  @line_number += 1
  written = try notation.content(line)
  if written.starts_with("[") {
    finished = @finish()
    name = parse_name(written) else fail Mistake { line_number: @line_number, problem: :bad_name }
    @entry = Entry { name, line_number: @line_number }
    return finished
  }

  edit entry = @entry else fail Mistake { line_number: @line_number, problem: :no_name }
  entry.listed.push(notation.parse_peak(written, @line_number))
  none
}

// Returns the last substance, or none if the library had none.
pub fn Reader.finish(edit self) -> Substance? {
  entry = try @entry.take()
  if entry.listed.size < 2 {
    fail Mistake { line_number: entry.line_number, problem: :no_pair }
  }

  Substance.of(entry.name, entry.listed)
}

fn parse_name(line: [u8]) -> Str? {
  inside = try (try line.strip_prefix("[")).strip_suffix("]")
  name = try inside.trim().utf8()
  if name.is_empty() { none } else { name }
}
