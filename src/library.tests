import random
import ./notation { Problem }
import ./peaks { Number }
import ./samples { substance_of }
import ./substance { Substance }

fn substances_in_text(text: [u8]) -> List<Substance> {
  var substances = List<Substance>()
  lines = read(text, (name, edit listed) => substances.push(substance_of(name, listed)))
  expect lines == text.lines().size
  substances
}

test "each name takes the peaks below it" {
  [salt, other] = substances_in_text(
    "# cards\n[ Sel gemme é ]\n2,821 100\n\n1.994 55\n[K4[Fe] #2]\n1 1\n2 4"
  ) else panic("expected two substances")
  expect salt.name == "Sel gemme é" and other.name == "K4[Fe] #2"
  expect salt.pattern.map(peak => (peak.spacing, peak.percent)) == [(1_9940, 55), (2_8210, 100)]
  expect other.pattern.map(peak => (peak.spacing, peak.percent)) == [(1_0000, 25), (2_0000, 100)]
}

test "a library may be only comments" { expect substances_in_text("# nothing yet\n") == [] }

test "a mistake is refused with its line" {
  (text, line_number, problem) = each(
    ("\n2.8 100", 2, Problem.no_name),
    ("[a]\n1 1\n2 2\n[b", 4, Problem.bad_name),
    ("[ ]", 1, Problem.bad_name),
    ("[a]\n1 1\n[b]\n1 1\n2 2", 1, Problem.no_pair),
    ("[a]\n1 1\n2 2\n[b]", 4, Problem.no_pair),
    ("[a]\n1 1\n2", 3, Problem.not_a_peak),
  )

  expect substances_in_text(text) fails Mistake { line_number, problem }
}

test "a name that isn't UTF-8 is refused" {
  expect substances_in_text(['[', 0xe9, ']']) fails Mistake { line_number: 1, problem: :bad_name }
}

// Returns a comment or a blank line, and then the line.
fn with_any_ends(edit rng: random.Rng, line: Str, ends: [Str]) -> Text {
  above = ["", "# a comment", "#"][rng.below(3)]
  "{above}{ends[rng.below(ends.size)]}{line}{ends[rng.below(ends.size)]}"
}

test "however a file's lines end, every peak is read or the file is refused" (seed: u32) {
  var rng = random.new(seed), text = ""
  is_library = each(true, false)
  has_returns = each(true, false)
  ends = ["\n", "\r\n", "\r\r\n", "\n\r", if has_returns { "\r" } else { "\n" }]
  count = 1 + rng.below(3)
  for _ in 0..count {
    if is_library { text.add(with_any_ends(edit rng, "[a]", ends)) }
    for _ in 0..3 { text.add(with_any_ends(edit rng, "2.821 100", ends)) }
  }

  sizes: List<Int> = {
    if is_library {
      substances_in_text(text).map(card => card.pattern.size)
    } else {
      [notation.parse_peaks(text).size]
    }
  } catch Mistake(_) {
    expect has_returns
    return
  }

  expect sizes == if is_library { List.filled(count, 3) } else { [3 * count] }
}

// Writes 2400.5 as 2,400.5 or 2400.5, or with the marks the other way around.
fn as_written(units: Int, is_french: Bool, has_thousands: Bool) -> Text {
  plain = Number.units(units).text().without_trailing_zeros()
  english = if has_thousands { plain.with_commas() } else { plain }
  if is_french {
    english.replace(",", "_").replace(".", ",").replace("_", ".")
  } else {
    english
  }
}

// The spacing has decimals, so the line shows which mark its writer uses for them.
test "in either country's style, a peak is read as it was meant or is refused" (seed: u32) {
  var rng = random.new(seed)
  is_library = each(true, false)
  for _ in 0..50 {
    meant = Peak {
      spacing: 1_0000 * rng.below(20) + 10 * (1 + rng.below(999)),
      strength: 1_0000 * (1 + rng.below(1 << rng.below(22))) + 5000 * rng.below(2),
    }

    (is_french, has_thousands) = (rng.below(2) == 0, rng.below(2) == 0)
    line = as_written(meant.spacing, is_french, has_thousands)
      + [" ", "\t", ";", " ; "][rng.below(4)]
      + as_written(meant.strength, is_french, has_thousands)
    text = "# a.b,c\n{line}" + ["\n", "\r\n"][rng.below(2)] + "1.5 2.5\n1,5 2,5\n"

    var found = List<Peak>()
    {
      if is_library {
        _ = read("[a.b,c]\n{text}", (_, edit listed) => found.extend(listed))
      } else {
        found = notation.parse_peaks(text)
      }
    } catch Mistake(mistake) {
      expect has_thousands and meant.strength >= 1000_0000
      expect mistake.line_number == 2 + Int(is_library)
      continue
    }

    expect found.size == 3 and found[0] == meant
  }
}

test "a piece may end before any substance's name" {
  text = "[a]\n1 1\n2 2\n \t[b]\n# [c]\n1 1"
  expect last_heading(text, each(0, 11)) == 12
  expect last_heading(text, 12) is none
}

// The plain reader takes a line at a time.
type Entry { name: Text, line_number: Int, listed: List<Peak> = [] }

type Reader { line_number: Int = 0, entry: Entry? = none }

fn Reader.new() -> Reader { Reader {} }

// Returns the substance above this line, if the line starts another.
fn Reader.read_line(edit self, line: [u8]) -> Substance? {
  @line_number += 1
  notation.check_is_one_line(line, @line_number)
  written = try notation.content(line)
  if written.starts_with("[") {
    finished = @finish()
    name = parse_name(written) else fail Mistake { line_number: @line_number, problem: :bad_name }
    @entry = Entry { name, line_number: @line_number }
    return finished
  }

  edit entry = @entry else fail Mistake { line_number: @line_number, problem: :no_name }
  entry.listed.push(notation.parse_peak(written, @line_number))
  none
}

// Returns the last substance, or none if the library had none.
fn Reader.finish(edit self) -> Substance? {
  entry = try @entry.take()
  if entry.listed.size < 2 {
    fail Mistake { line_number: entry.line_number, problem: :no_pair }
  }

  substance_of(entry.name, entry.listed)
}

fn plain_substances_in(text: [u8]) -> List<Substance> {
  var reader = Reader.new()
  var substances = text.lines().filter_map(line => reader.read_line(line))
  if reader.finish() is some(last) { substances.push(last) }
  substances
}

const good_lines = [
  "2.821 100", "11,9945;5,5", "1 2", "3.343\t1e2", " 1.5  20 ", "", "# [x]", "[a]", " [b c]",
]

const bad_lines = ["0 1", "1.5 0", "1.5", "1 2 3", "[", "999999 1", "1 2\r3 4", "1.5 2,400"]

test "a library is read, or refused, as the plain reader would" (seed: u32, size: u8) {
  var rng = random.new(seed), text = ""
  for _ in 0..size / 8 {
    line = if rng.below(40) == 0 { bad_lines[rng.below(8)] } else { good_lines[rng.below(9)] }
    text.add(line + ["\n", "\r\n", "\n7.25 9\n"][rng.below(3)])
  }

  library = each("[first]\n", "") + text + each("", "4 4")
  expected = plain_substances_in(library) catch mistake {
    expect substances_in_text(library) fails Mistake {
      line_number: mistake.line_number,
      problem: mistake.problem,
    }

    return
  }

  expect substances_in_text(library) == expected
}
