import random
import ./angles { Instrument }
import ./samples { copper, scan_over }

const quartz_peak = Peak { spacing: 3_3430, strength: 100_0000 }

test "a peak may have spaces, a tab or a semicolon, and either decimal mark" {
  line = each("3.343 100", "  3.343\t100  ", "3,343;100", "3,3430 ; 100,0", "3.343 1e2")
  expect parse_peaks(line) == [quartz_peak]
}

test "comments, blank lines and the marks that Windows leaves are passed over" {
  expect parse_peaks("\u{feff}# d I\r\n\r\n3.343 100\r\n") == [quartz_peak]
  expect parse_peaks("") == []
}

test "a comma alone is a decimal mark, and each line may have its own" {
  expect parse_peaks("# 2.4, twice\n3,345 2,400\n3.345 2.400\n")
    == List.filled(2, Peak { spacing: 3_3450, strength: 2_4000 })
}

test "numbers are rounded to four places" {
  expect parse_peaks("3.34304 99.99995\n3.34295 100") == [quartz_peak, quartz_peak]
}

test "a peak reads back as it was written" (spacing: Spacing, strength: u32) {
  line = "{Number.units(spacing)} {Number.units(Int(strength) + 1)}"
  expect parse_peaks(line) == [Peak { spacing, strength: Int(strength) + 1 }]
}

test "a mistake is refused with its line" {
  (line, problem) = each(
    ("3.343", Problem.not_a_peak),
    ("3.343,100", Problem.not_a_peak),
    ("3.343 12 500", Problem.not_a_peak),
    ("d I", Problem.bad_spacing),
    ("3.343, 100", Problem.bad_spacing),
    ("0 100", Problem.bad_spacing),
    ("-3.343 100", Problem.bad_spacing),
    ("nan 100", Problem.bad_spacing),
    (" \u{feff}3.343 100", Problem.bad_spacing),
    ("429497 100", Problem.bad_spacing),
    ("3.343;", Problem.bad_strength),
    ("3.343 0", Problem.bad_strength),
    ("3.343 100\u{feff}", Problem.bad_strength),
    ("3.343 1e300", Problem.bad_strength),
    ("3.343 2,400.5", Problem.bad_strength),
    ("3.343 0,0", Problem.bad_strength),
    ("3.345 2,400", Problem.mixed_marks),
    ("3,345 ; 2.4e3", Problem.mixed_marks),
  )

  expect parse_peaks("# d I\n4.257 22\n{line}\n") fails Mistake { line_number: 3, problem }
}

test "an angle is rounded, and then converted without the zero" {
  line = each("26.85 100", "26,85004;100", "26.84995 100")
  expect parse_peaks(line, Scan { instrument: copper(2000) })
    == [Peak { spacing: 3_3422, strength: 100_0000, angle: 26_8500 }]
}

test "an angle may be 0 or negative if the instrument reads low" {
  peaks = parse_peaks("0 1\n-4 1\n", Scan { instrument: copper(-5_0000) })
  expect peaks.map(peak => (peak.angle, peak.spacing)) == [(0, 17_6596), (-4_0000, 88_2710)]
}

test "a mistake in a list of angles speaks of angles" {
  (line, problem) = each(
    ("26.65", Problem.not_an_angle_peak),
    ("26.65 12 500", Problem.not_an_angle_peak),
    ("2theta I", Problem.bad_angle),
    ("1.1999 100", Problem.bad_angle),
    ("179.2001 100", Problem.bad_angle),
    ("-26.65 100", Problem.bad_angle),
    ("9e14 100", Problem.bad_angle),
    ("26.65 0", Problem.bad_strength),
    ("26.65 2,400", Problem.mixed_marks),
  )

  expect parse_peaks("1.2 1\n179.2 1\n{line}\n", Scan { instrument: copper(2000) }) fails Mistake {
    line_number: 3,
    problem,
  }
}

test "a line has to be in the range, as it's written and rounded" {
  (instrument, problem) =
    each<(Instrument?, Problem)>((none, :spacing_outside), (copper(2000), :angle_outside))
  scan = scan_over(10_0000, 40_0000, instrument)
  line = each("9.9999 1", "40.00005 1", "40.1 1", "0 1", "200 1")
  expect parse_peaks("9.99995 1\n40.00004 1\n{line}\n", scan) fails Mistake {
    line_number: 3,
    problem,
  }
}

test "a range's ends are read as a line's first number is" {
  for (text, from, to) in [
    ("10-41", 10_0000, 41_0000),
    ("2.23704-4,24995", 2_2370, 4_2500),
    ("-3--0,5", -3_0000, -5000),
    ("5e-1-4e1", 5000, 40_0000),
  ] {
    expect Ends.read(text) == Ends { from, to }
  }

  expect Ends.read(each("", "10", "-10", "10-", "10-20-30", "10 - 20", "a-b", "1-inf")) is none
}

// Digits are the likeliest, and the rest are those that might be taken for a part of a number.
const alphabet: List<u8> = concat(["00000123445567899999....,,e-+/:", [0, 0xb0, 0xfe]])

fn any_word(edit rng: random.Rng) -> List<u8> {
  List.filled_by(rng.below(11), _ => alphabet[rng.below(alphabet.size)])
}

test "a short number is read as a float would be" (seed: u32) {
  var rng = random.new(seed)
  for _ in 0..500 {
    word = any_word(edit rng)
    expect parse_number(word) == parse_any_number(word)
  }
}

test "no byte is mistaken for a digit or a decimal mark, and ties round up" {
  number = each("12345678", "1.234450", "9,999950")
  for byte in 0..256 {
    for at in 0..8 {
      var word = copy number.bytes
      word[at] = u8(byte)
      expect parse_number(word) == parse_any_number(word)
    }
  }
}

// Returns how many of the lines were short.
fn expect_same_lines(text: [u8]) -> Int {
  var batch = short_lines.Batch.new(), lines = List<[u8]>(), short = 0
  while batch.next(text) {
    for at in 0..batch.count {
      line = text[batch.starts[at]..batch.starts[at + 1] - 1]
      lines.push(line)
      if batch.spacings[at] == 0 { continue }

      short += 1
      expect parse_peaks(line)
        == [Peak { spacing: batch.spacings[at], strength: batch.strengths[at] }]
    }
  }

  expect lines == text.split_inclusive('\n').map(line => line.strip_suffix("\n") else line)
  short
}

test "the usual lines are short" {
  line = each("3.343 100\n", "3,3430;100,0\r\n", "3.34304\t12345678\n")
  expect expect_same_lines(line.repeat(600)) == 600
}

test "the marks in the lines around it don't keep a line from being short" {
  expect expect_same_lines(
    "# a.b,c.d,\n" + "1.5 2\n1 2,5\n1,5 2\n1 2.5\n".repeat(100) + "# a.b,c\n"
  ) == 400
}

test "lines are found however many or long they are" (count: u16) {
  expect expect_same_lines(each("\n", "#", "#\r\n").repeat(count % 700)) == 0
}

test "no byte makes a short line of one that would be read another way" {
  line = each("12.3456 12345678\n", "429496;1,5\r\n")
  for at in 0..line.size {
    var text = List<u8>()
    for byte in 0..256 {
      text.extend(line)
      text[byte * line.size + at] = u8(byte)
    }

    _ = expect_same_lines(text)
  }
}

test "a short line is read as any other" (seed: u32) {
  var rng = random.new(seed), text = List<u8>()
  for _ in 0..rng.below(2000) {
    text.extend(any_word(edit rng))
    text.extend([" ", " ", ";", "\t", "\n", "\n", "\r\n", "\r"][rng.below(8)])
  }

  _ = expect_same_lines(text)
}
