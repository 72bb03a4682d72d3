// Reads many lines side by side, if they're of the usual kind: two short numbers with one
// separator. A short number is up to eight digits, or up to seven with a decimal mark between two
// of them. If both have a mark, it's the same one. Whatever this reads, notation.stet would read
// the same way.
//
// A word here is eight bytes of text in a u64, with the first at the bottom. So that a loop over
// lines can be vectorized, nothing that's done to a word takes a branch.
part proofs/short_lines

import masks

const batch_size = 256
const lines_per_row = 16

// It has room for what's written past the end of a batch.
const capacity = batch_size + 64 + lines_per_row

// The number that these digits make.
spec fn whole_number(digits: [u8]) -> Int {
  last = digits.last() else return 0
  10 * whole_number(digits[..digits.size - 1]) + (last - '0')
}

spec fn digit_at(text: [u8], at: Int) -> Int {
  if 0 <= at < text.size { text[at] - '0' } else { 0 }
}

// Only digits, apart from a decimal mark at `mark`. If there's none, that's where the text ends.
spec fn is_number(text: [u8], mark: Int) -> Bool {
  0 < mark
    and (mark == text.size or (mark < text.size - 1 and text[mark] is '.' | ','))
    and every at, byte in text { at == mark or byte.is_digit() }
}

// In ten-thousandths, with a half rounded up.
spec fn units_of(text: [u8], mark: Int) -> Int {
  require 0 <= mark <= text.size

  10_000 * whole_number(text[..mark])
    + 1000 * digit_at(text, mark + 1)
    + 100 * digit_at(text, mark + 2)
    + 10 * digit_at(text, mark + 3)
    + digit_at(text, mark + 4)
    + Int(digit_at(text, mark + 5) >= 5)
}

pub spec fn spells(text: [u8], units: Int) -> Bool {
  text.size <= 8
    and any mark in 1..=text.size { is_number(text, mark) and units == units_of(text, mark) }
}

pub spec fn mixes_marks(text: [u8]) -> Bool {
  opaque

  text.has('.') and text.has(',')
}

// Two short numbers with one separator and one kind of mark, and nothing else.
pub spec fn spells_peak(text: [u8], spacing: Int, strength: Int) -> Bool {
  not mixes_marks(text) and any gap in 0..text.size {
    text[gap] is ' ' | '\t' | ';'
      and spells(text[..gap], spacing)
      and spells(text[gap + 1..], strength)
  }
}

pub spec fn without_return(line: [u8]) -> [u8] {
  if line.size > 0 and line[line.size - 1] == '\r' { line[..line.size - 1] } else { line }
}

// One whole line starts at `start`, and the next would start at `next`.
spec fn is_line(text: [u8], start: Int, next: Int) -> Bool {
  0 <= start < next <= text.size + 1
    and (next > text.size or text[next - 1] == '\n')
    and every at in start..next - 1 { text[at] != '\n' }
}

pub type Batch {
  pub readonly count: Int where 0 <= it < batch_size + 64 = 0,

  // Where each line starts, and then where the next one would.
  pub readonly starts: [Int; capacity] = [0; capacity],

  // Both are in ten-thousandths. The spacing is 0 unless the line is short and both are in range.
  pub readonly spacings: [u32; capacity] = [0; capacity],
  pub readonly strengths: [Int; capacity] = [0; capacity],
}

pub fn Batch.new() -> Batch { Batch {} }

pub spec fn Batch.line(self, text: [u8], at: Int) -> [u8] {
  require 0 <= at < @count, is_line(text, @starts[at], @starts[at + 1])

  text[@starts[at]..@starts[at + 1] - 1]
}

// It has consecutive lines of the text, and any numbers that it gives for one are what that spells.
pub spec fn Batch.is_read_from(self, text: [u8]) -> Bool {
  every at in 0..@count {
    is_line(text, @starts[at], @starts[at + 1])
      and if @spacings[at] != 0 {
        @strengths[at] > 0
          and spells_peak(without_return(@line(text, at)), @spacings[at], @strengths[at])
      }
  }
}

// Moves on to the text's next lines, and returns false if there are none.
pub simd fn Batch.next(edit self, text: [u8]) -> Bool {
  proved require @starts[@count] >= 0
  claim @is_read_from(text)

  // No line is skipped.
  claim @starts[0] == (old self).starts[old @count]
  claim result == (@starts[0] < text.size) and result == (@count > 0)

  @starts[0] = @starts[@count]
  @count = find_ends(text, edit @starts)

  var heads = [u64(0); capacity], tails = [u64(0); capacity], bit_counts = [u64(0); capacity]
  for at in 0..@count {
    invariant every done in 0..capacity {
      bit_counts[done] == 0
        or (done < at
          and is_loaded(
            text[@starts[done]..],
            without_return(text[@starts[done]..@starts[done + 1] - 1]).size,
            heads[done],
            tails[done],
            bit_counts[done],
          ))
    }

    (start, line_feed) = (@starts[at], @starts[at + 1] - 1)
    if start + 8 > text.size or line_feed < 9 { continue }

    end = line_feed - Int(text[line_feed - 1] == '\r')
    (heads[at], tails[at]) = (text.load_le64(start), text.load_le64(end - 8))
    bit_counts[at] = u64(8 * (end - start))
  }

  for first in 0..@count by lines_per_row {
    var spacings = [u64(0); lines_per_row], strengths = [u64(0); lines_per_row]
    for k in 0..lines_per_row {
      invariant every done in 0..k {
        was_read(
          heads[first + done],
          tails[first + done],
          bit_counts[first + done],
          u32.wrap(spacings[done]),
          Int.wrap(strengths[done]),
        )
      }

      (spacing, strength) = peak_of(heads[first + k], tails[first + k], bit_counts[first + k])
      spacings[k] = if (spacing <= 0xffff_ffff) & (strength != 0) { spacing } else { 0 }
      strengths[k] = strength
      prove was_read(
        heads[first + k],
        tails[first + k],
        bit_counts[first + k],
        u32.wrap(spacings[k]),
        Int.wrap(strength),
      )
    }

    for k in 0..lines_per_row { @spacings[first + k] = u32.wrap(spacings[k]) }
    for k in 0..lines_per_row { @strengths[first + k] = Int.wrap(strengths[k]) }
  }

  prove every at in 0..@count {
    if @spacings[at] != 0 {
      @strengths[at] > 0
        and spells_peak(without_return(@line(text, at)), @spacings[at], @strengths[at])
    }
  } by {
    prove was_read(heads[at], tails[at], bit_counts[at], @spacings[at], @strengths[at])
    size = without_return(@line(text, at)).size
    reads_peak(text[@starts[at]..], size, heads[at], tails[at], bit_counts[at])
  }

  @count > 0
}

// Finds a batch of lines from `starts[0]` on, and returns how many there are.
inline fn find_ends(text: [u8], edit starts: [Int; capacity]) -> Int {
  proved require starts[0] >= 0
  claim 0 <= result < batch_size + 64 and (result > 0) == (starts[0] < text.size)
  claim starts[0] == (old starts)[0]
  claim every line in 0..result { is_line(text, starts[line], starts[line + 1]) }

  var at = starts[0], count = 0
  while count < batch_size and at + 64 <= text.size {
    invariant 0 <= count < batch_size + 64
      and starts[0] == (old starts)[0]
      and starts[0] <= starts[count] <= at
    invariant if count > 0 { starts[0] < text.size }
    invariant every passed in starts[count]..at { text[passed] != '\n' }

    block = text[at..at + 64]
    var mask = masks.bitmask_x64(k => block[k] == '\n')
    found = mask.count_ones()

    spec ends = mask
    spec before = starts

    // Eight at a time is usually all of them, whereas their number can't be predicted.
    for done in 0..found by 8 {
      invariant every line in 0..=count { starts[line] == before[line] }
      invariant every line in count + 1..=count + done {
        starts[line] == at + past_first(ends, line - count)
      }

      edit next = starts[count + done + 1..count + done + 9]
      for k in 0..8 {
        invariant mask == without_first(ends, done + k)
        invariant every set in 0..k { next[set] == at + past_first(ends, done + set + 1) }

        next[k] = at + masks.first_set_bit(mask) + 1
        mask = masks.clear_first_set_bit(mask)
      }
    }

    proof takes_every_bit(ends)
    prove every line in count..count + found { is_line(text, starts[line], starts[line + 1]) } by {
      takes_next_bit(ends, line - count)
    }

    (at, count) = (at + 64, count + found)
  }

  if count > 0 or starts[0] >= text.size { return count }

  starts[1] = at + text[at..].find_or_end('\n') + 1
  1
}

const in_each_byte: u64 = 0x0101_0101_0101_0101
const zeros = in_each_byte * 0x30
const top_bits = in_each_byte * 0x80

// Returns the top bit of each byte that's above `limit`. A byte of over 127 may carry into the next
// one, but a word that has such a byte is never accepted.
inline fn bytes_above(word: u64, limit: u64) -> u64 {
  ((word +% (in_each_byte * (127 - limit))) | word) & top_bits
}

// Takes a line's first and last words, and returns its numbers. One is 0 unless the line is short.
inline fn peak_of(head: u64, tail: u64, bit_count: u64) -> (u64, u64) {
  (spacing_bits, is_short) = gap_of(head, bit_count)
  (front, strength_bits) = (head <<% ((64 - spacing_bits) & 63), bit_count -% spacing_bits -% 8)
  (one, other) = (digits_of(front, spacing_bits), digits_of(tail, strength_bits))
  is_mixed = (one.has_point & other.has_comma) | (one.has_comma & other.has_point)
  spacing = number_of(front, spacing_bits)
  (if is_short & (not is_mixed) { spacing } else { 0 }, number_of(tail, strength_bits))
}

// Returns how many bits come before a line's separator, and whether a word can hold each side.
inline fn gap_of(head: u64, bit_count: u64) -> (u64, Bool) {
  not_marks = bytes_above((head | (in_each_byte * 2)) ^ (in_each_byte * 0x2e), 0)
  stops = bytes_above(head ^ zeros, 9) & not_marks
  spacing_bits = u64(stops.trailing_zeros()) & 56
  separator = (head >> spacing_bits) & 0xff
  strength_bits = bit_count -% spacing_bits -% 8
  is_short = ((separator == 0x20) | (separator == 0x09) | (separator == 0x3b))
    & (spacing_bits != 0)
    & (strength_bits -% 1 < 64)
  (spacing_bits, is_short)
}

// Returns a short number in ten-thousandths, or none if it's any other text, or rounds to 0.
pub fn number(text: [u8]) -> Int? {
  claim if result is some(units) { spells(text, units) }
  claim every units: Int {
    if units != 0 and spells(text, units) { result == units }
  }

  if not (1 <= text.size <= 8) { return none }

  word = text.load_le64_padded() <<% (64 - 8 * text.size)
  proof shifts_up(text.load_le64_padded(), text.size)
  proof reads_number(word, text)
  units = number_of(word, u64(8 * text.size))
  if units == 0 { none } else { Int(units) }
}

// Reads the last 1 to 8 bytes of a word, and returns 0 unless they're a short number.
inline fn number_of(word: u64, bit_count: u64) -> u64 {
  found = digits_of(word, bit_count)
  units = rounded(found.digits, found.place_bits)
  if found.is_number { units } else { 0 }
}

// A number's digits without its mark. The top `place_bits` of them came after it.
type Digits { digits: u64, place_bits: u64, is_number: Bool, has_point: Bool, has_comma: Bool }

inline fn digits_of(word: u64, bit_count: u64) -> Digits {
  first_bit = (64 -% bit_count) & 63
  digits = (word ^ zeros) & (~u64(0) <<% first_bit)

  // This is the lowest bit of the decimal mark's byte, if there's just one byte that isn't a digit.
  mark = bytes_above(digits, 9) >> 7
  whole = mark -% 1
  fraction = 0 -% (mark <<% 8)
  is_mark = ((mark & whole) == 0)
    & ((((word | (in_each_byte * 2)) ^ (in_each_byte * 0x2e)) & ~(whole | fraction)) == 0)
    & (mark > u64(1) << first_bit)
    & (fraction != 0)
  Digits {
    digits: if mark == 0 { digits } else { ((digits & whole) <<% 8) | (digits & fraction) },
    place_bits: u64(fraction.count_ones()),
    is_number: (mark == 0) | is_mark,
    // The two marks only differ in their second bit.
    has_point: (word & (mark <<% 1)) != 0,
    has_comma: (~word & (mark <<% 1)) != 0,
  }
}

// Returns ten-thousandths. Past four places, only the first digit matters.
inline fn rounded(digits: u64, place_bits: u64) -> u64 {
  extra_bits = (max(place_bits, 32) - 32) & 31
  rounds_up = (((digits >> 8) >> (56 - extra_bits)) & 0xff) >= 5
  scale: u64 = if place_bits < 16 {
    if place_bits == 0 { 10_000 } else { 1000 }
  } else if place_bits < 32 {
    if place_bits == 16 { 100 } else { 10 }
  } else {
    1
  }

  value_of(digits <<% extra_bits) * scale + u64(rounds_up)
}

// Joins eight digits, first into pairs and then into fours. What wraps is masked away.
inline fn value_of(digits: u64) -> u64 {
  claim if every k in 0..8 { byte_of(digits, k) <= 9 } { result == eight_digits(digits) }

  pairs = (digits *% 10 +% (digits >> 8)) & 0x00ff_00ff_00ff_00ff
  fours = pairs *% 100 +% (pairs >> 16)
  (fours & 0xffff) * 10_000 + ((fours >> 32) & 0xffff)
}
