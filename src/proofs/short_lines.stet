// Why the tricks on words read what's written. A number is in a word's bytes from `first` on.
part of short_lines

spec fn byte_of(word: u64, at: Int) -> Int {
  if 0 <= at < 8 { Int((word >> (8 * at)) & 0xff) } else { 0 }
}

spec fn eight_digits(word: u64) -> Int {
  10_000_000 * byte_of(word, 0)
    + 1_000_000 * byte_of(word, 1)
    + 100_000 * byte_of(word, 2)
    + 10_000 * byte_of(word, 3)
    + 1000 * byte_of(word, 4)
    + 100 * byte_of(word, 5)
    + 10 * byte_of(word, 6)
    + byte_of(word, 7)
}

spec fn is_word_number(word: u64, first: Int, mark: Int) -> Bool {
  first < mark
    and (mark == 8 or (mark < 7 and (byte_of(word, mark) == '.' or byte_of(word, mark) == ',')))
    and every at in 0..8 { at < first or at == mark or '0' <= byte_of(word, at) <= '9' }
}

spec fn word_digit(word: u64, first: Int, at: Int) -> Int {
  if first <= at < 8 { byte_of(word, at) - '0' } else { 0 }
}

spec fn word_units(word: u64, first: Int, mark: Int) -> Int {
  100_000_000_000 * word_digit(word, first, mark - 8)
    + 10_000_000_000 * word_digit(word, first, mark - 7)
    + 1_000_000_000 * word_digit(word, first, mark - 6)
    + 100_000_000 * word_digit(word, first, mark - 5)
    + 10_000_000 * word_digit(word, first, mark - 4)
    + 1_000_000 * word_digit(word, first, mark - 3)
    + 100_000 * word_digit(word, first, mark - 2)
    + 10_000 * word_digit(word, first, mark - 1)
    + 1000 * word_digit(word, first, mark + 1)
    + 100 * word_digit(word, first, mark + 2)
    + 10 * word_digit(word, first, mark + 3)
    + word_digit(word, first, mark + 4)
    + Int(word_digit(word, first, mark + 5) >= 5)
}

proof fn only_numbers_pass(word: u64, first: Int) {
  require 0 <= first < 8
  claim if digits_of(word, u64(64 - 8 * first)).is_number {
    any mark in 1..9 { is_word_number(word, first, mark) }
  } by bits
}

spec fn places_after(mark: Int) -> Int { max(7 - mark, 0) }

// The digits before a mark move up a byte, to take its place.
proof fn digits_are_found(word: u64, first: Int, mark: Int) {
  require 0 <= first < 8, 1 <= mark <= 8, is_word_number(word, first, mark)

  spec found = digits_of(word, u64(64 - 8 * first))
  claim found.is_number by bits
  claim found.place_bits == 8 * places_after(mark) by bits
  claim every at in 0..8 {
    byte_of(found.digits, at) == word_digit(word, first, if at <= mark < 8 { at - 1 } else { at })
  } by bits
}

proof fn rounds_to_four_places(digits: u64, places: Int) {
  require 0 <= places <= 6, every at in 0..8 { byte_of(digits, at) <= 9 }
  claim rounded(digits, u64(8 * places))
      == if places <= 4 {
        eight_digits(digits) * [10_000, 1000, 100, 10, 1][places]
      } else if places == 5 {
        eight_digits(digits <<% 8) + Int(byte_of(digits, 7) >= 5)
      } else {
        eight_digits(digits <<% 16) + Int(byte_of(digits, 6) >= 5)
      } by {
    shifts_up(digits, 7)
    shifts_up(digits, 6)
    cases places
  }
}

proof fn word_is_read(word: u64, first: Int, mark: Int) {
  require 0 <= first < 8, 1 <= mark <= 8, is_word_number(word, first, mark)
  claim number_of(word, u64(64 - 8 * first)) == word_units(word, first, mark) by {
    digits_are_found(word, first, mark)
    digits = digits_of(word, u64(64 - 8 * first)).digits
    rounds_to_four_places(digits, places_after(mark))
    shifts_up(digits, 7)
    shifts_up(digits, 6)
    cases mark
  }
}

spec fn ends_word(text: [u8], word: u64) -> Bool {
  1 <= text.size <= 8
    and every at in 8 - text.size..8 { byte_of(word, at) == text[at - 8 + text.size] }
}

proof fn whole_digits(text: [u8], mark: Int) {
  require 0 <= mark <= text.size, mark <= 8
  claim whole_number(text[..mark])
    == 10_000_000 * digit_at(text, mark - 8)
      + 1_000_000 * digit_at(text, mark - 7)
      + 100_000 * digit_at(text, mark - 6)
      + 10_000 * digit_at(text, mark - 5)
      + 1000 * digit_at(text, mark - 4)
      + 100 * digit_at(text, mark - 3)
      + 10 * digit_at(text, mark - 2)
      + digit_at(text, mark - 1)

  if mark > 0 { whole_digits(text, mark - 1) }
}

proof fn same_number(word: u64, text: [u8], mark: Int) {
  require ends_word(text, word), 1 <= mark <= text.size

  spec first = 8 - text.size
  claim is_number(text, mark) == is_word_number(word, first, first + mark)
  claim units_of(text, mark) == word_units(word, first, first + mark) by {
    whole_digits(text, mark)
  }
}

proof fn reads_number(word: u64, text: [u8]) {
  require ends_word(text, word)

  spec read = number_of(word, u64(8 * text.size))
  claim read == 0 or spells(text, read)
  claim every units: Int {
    if spells(text, units) { read == units }
  }

  first = 8 - text.size
  only_numbers_pass(word, first)
  prove every mark in 1..9 {
    if is_word_number(word, first, mark) {
      is_number(text, mark - first) and read == units_of(text, mark - first)
    }
  } by {
    same_number(word, text, mark - first)
    word_is_read(word, first, mark)
  }

  prove every mark in 1..=text.size {
    if is_number(text, mark) { is_word_number(word, first, first + mark) }
  }
}

proof fn marks_are_found(word: u64, first: Int) {
  require 0 <= first < 8

  spec found = digits_of(word, u64(64 - 8 * first))
  claim every at in 0..8 {
    if found.is_number and at >= first {
      (found.has_point or byte_of(word, at) != '.')
        and (found.has_comma or byte_of(word, at) != ',')
    }
  } by bits

  claim not (found.is_number and found.has_point and found.has_comma) by bits
}

proof fn finds_marks(word: u64, text: [u8]) {
  require ends_word(text, word)

  spec found = digits_of(word, u64(8 * text.size))
  claim if found.is_number {
    (found.has_point or not text.has('.'))
      and (found.has_comma or not text.has(','))
      and not (found.has_point and found.has_comma)
  }

  marks_are_found(word, 8 - text.size)
}

proof fn shifts_up(word: u64, size: Int) {
  require 1 <= size <= 8
  claim every at in 0..8 {
    byte_of(word <<% (64 - 8 * size), at) == byte_of(word, at - 8 + size)
  } by bits
}

// ## A line

// The line is the first `size` bytes of `rest`.
spec fn is_loaded(rest: [u8], size: Int, head: u64, tail: u64, bit_count: u64) -> Bool {
  0 <= size <= rest.size
    and bit_count == 8 * size
    and (every at in 0..min(size, 8) { byte_of(head, at) == rest[at] })
    and every at in max(8 - size, 0)..8 { byte_of(tail, at) == rest[size - 8 + at] }
}

spec fn was_read(head: u64, tail: u64, bit_count: u64, spacing: Int, strength: Int) -> Bool {
  opaque

  found = peak_of(head, tail, bit_count)
  spacing == 0 or (spacing == found.0 and found.1 != 0 and strength == Int.wrap(found.1))
}

proof fn finds_gap(head: u64, bit_count: u64) {
  spec found = gap_of(head, bit_count)
  claim found.0 % 8 == 0 and found.0 <= 56
  claim if found.1 {
    found.0 > 0
      and found.0 + 8 < bit_count <= found.0 + 72
      and byte_of(head, Int(found.0) / 8) is 0x20 | 0x09 | 0x3b
  }
}

proof fn reads_peak(rest: [u8], size: Int, head: u64, tail: u64, bit_count: u64) {
  require is_loaded(rest, size, head, tail, bit_count)

  spec found = peak_of(head, tail, bit_count)
  claim if found.0 != 0 and found.1 != 0 {
    spells_peak(rest[..size], found.0, found.1) and found.1 < 1 << 62
  } by {
    finds_gap(head, bit_count)
    gap = Int(gap_of(head, bit_count).0) / 8
    shifts_up(head, gap)
    reads_number(head <<% (64 - 8 * gap), rest[..size][..gap])
    reads_number(tail, rest[..size][gap + 1..])
    finds_marks(head <<% (64 - 8 * gap), rest[..size][..gap])
    finds_marks(tail, rest[..size][gap + 1..])
    prove not mixes_marks(rest[..size])
  }
}

// ## The line feeds in a mask

spec fn without_first(mask: u64, count: Int) -> u64 {
  if count <= 0 { mask } else { masks.clear_first_set_bit(without_first(mask, count - 1)) }
}

spec fn past_first(mask: u64, count: Int) -> Int {
  if count <= 0 { 0 } else { masks.first_set_bit(without_first(mask, count - 1)) + 1 }
}

proof fn clears_one_bit(mask: u64) {
  claim (mask == 0) == (mask.count_ones() == 0) by bits
  claim mask == 0 or masks.clear_first_set_bit(mask).count_ones() == mask.count_ones() - 1 by bits
}

proof fn leaves_later_bits(mask: u64, count: Int) {
  require 0 <= count <= mask.count_ones()
  claim without_first(mask, count).count_ones() == mask.count_ones() - count
  claim 0 <= past_first(mask, count) <= 64
  claim every k in 0..64 {
    has_bit(without_first(mask, count), k) == (has_bit(mask, k) and k >= past_first(mask, count))
  }

  if count > 0 {
    leaves_later_bits(mask, count - 1)
    clears_one_bit(without_first(mask, count - 1))
  }
}

proof fn takes_next_bit(mask: u64, count: Int) {
  require 0 <= count < mask.count_ones()

  spec next = past_first(mask, count + 1)
  claim 0 <= past_first(mask, count) < next <= 64 and has_bit(mask, next - 1)
  claim every k in past_first(mask, count)..next - 1 { not has_bit(mask, k) }

  leaves_later_bits(mask, count)
  clears_one_bit(without_first(mask, count))
}

proof fn takes_every_bit(mask: u64) {
  claim 0 <= past_first(mask, mask.count_ones()) <= 64
  claim every k in past_first(mask, mask.count_ones())..64 { not has_bit(mask, k) }

  leaves_later_bits(mask, mask.count_ones())
  clears_one_bit(without_first(mask, mask.count_ones()))
}
