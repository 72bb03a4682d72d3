import random

const quartz_peak = Peak { spacing: 3_3430, strength: 100_0000 }

test "a peak may have spaces, a tab or a semicolon, and either decimal mark" {
  line = each("3.343 100", "  3.343\t100  ", "3,343;100", "3,3430 ; 100,0", "3.343 1e2")
  expect parse_peaks(line) == [quartz_peak]
}

test "comments, blank lines and the marks that Windows leaves are passed over" {
  expect parse_peaks("\u{feff}# d I\r\n\r\n3.343 100\r\n") == [quartz_peak]
  expect parse_peaks("") == []
}

test "numbers are rounded to four places" {
  expect parse_peaks("3.34304 99.99995\n3.34295 100") == [quartz_peak, quartz_peak]
}

test "a peak reads back as it was written" (spacing: Spacing, strength: u32) {
  line = "{Number.units(spacing)} {Number.units(Int(strength) + 1)}"
  expect parse_peaks(line) == [Peak { spacing, strength: Int(strength) + 1 }]
}

test "a mistake is refused with its line" {
  (line, problem) = each(
    ("3.343", Problem.not_a_peak),
    ("3.343,100", Problem.not_a_peak),
    ("3.343 12 500", Problem.not_a_peak),
    ("d I", Problem.bad_spacing),
    ("3.343, 100", Problem.bad_spacing),
    ("0 100", Problem.bad_spacing),
    ("-3.343 100", Problem.bad_spacing),
    ("nan 100", Problem.bad_spacing),
    ("429497 100", Problem.bad_spacing),
    ("3.343;", Problem.bad_strength),
    ("3.343 0", Problem.bad_strength),
    ("3.343 1e300", Problem.bad_strength),
  )

  expect parse_peaks("# d I\n4.257 22\n{line}\n") fails Mistake { line_number: 3, problem }
}

// Digits are the likeliest, and the rest are those that might be taken for a part of a number.
const alphabet: List<u8> = concat(["00000123445567899999....,,e-+/:", [0, 0xb0, 0xfe]])

fn any_word(edit rng: random.Rng) -> List<u8> {
  List.filled_by(rng.below(11), _ => alphabet[rng.below(alphabet.size)])
}

test "a short number is read as a float would be" (seed: u32) {
  var rng = random.new(seed)
  for _ in 0..500 {
    word = any_word(edit rng)
    expect parse_number(word) == parse_any_number(word)
  }
}

test "no byte is mistaken for a digit or a decimal mark, and ties round up" {
  number = each("12345678", "1.234450", "9,999950")
  for byte in 0..256 {
    for at in 0..8 {
      var word = copy number.bytes
      word[at] = u8(byte)
      expect parse_number(word) == parse_any_number(word)
    }
  }
}

test "the usual lines are short peaks" {
  line = each("3.343 100\n", "3,3430;100,0\r\n", "3.34304\t100\n")
  expect short_peak(line + line + line) == (quartz_peak, line.size)
}

test "a short peak is read as any other" (seed: u32) {
  var rng = random.new(seed)
  for _ in 0..500 {
    var text = List<u8>()
    while text.size < look_ahead {
      text.extend(any_word(edit rng))
      text.extend([" ", " ", ";", "\t", "\n", "\n", "\r\n", "\r"][rng.below(8)])
    }

    (peak, size) = short_peak(text) else continue
    expect text.find('\n') == size - 1 and parse_peaks(text[..size]) == [peak]
  }
}
