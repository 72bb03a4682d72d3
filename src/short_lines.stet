// Reads many lines side by side, if they're of the usual kind: two short numbers with one
// separator. A short number is up to eight digits, or up to seven with a decimal mark between two
// of them. Whatever this reads, notation.stet would read the same way.
//
// A word here is eight bytes of text in a u64, with the first at the bottom. So that a loop over
// lines can be vectorized, nothing that's done to a word takes a branch.
import masks

const batch_size = 256
const lines_per_row = 16

// It has room for what's written past the end of a batch.
const capacity = batch_size + 64 + lines_per_row

pub type Batch {
  pub readonly count: Int where 0 <= it < batch_size + 64 = 0,

  // Where each line starts, and then where the next one would.
  pub readonly starts: [Int; capacity] = [0; capacity],

  // Both are in ten-thousandths. The spacing is 0 unless the line is short and both are in range.
  pub readonly spacings: [u32; capacity] = [0; capacity],
  pub readonly strengths: [Int; capacity] = [0; capacity],
}

pub fn Batch.new() -> Batch { Batch {} }

// Moves on to the text's next lines, and returns false if there are none.
pub simd fn Batch.next(edit self, text: [u8]) -> Bool {
  @starts[0] = @starts[@count]
  @count = find_ends(text, edit @starts)

  var heads = [u64(0); capacity], tails = [u64(0); capacity], bit_counts = [u64(0); capacity]
  for at in 0..@count {
    (start, line_feed) = (@starts[at], @starts[at + 1] - 1)
    if start + 8 > text.size or line_feed < 9 { continue }

    end = line_feed - Int(text[line_feed - 1] == '\r')
    (heads[at], tails[at]) = (text.load_le64(start), text.load_le64(end - 8))
    bit_counts[at] = u64(8 * (end - start))
  }

  for first in 0..@count by lines_per_row {
    var spacings = [u64(0); lines_per_row], strengths = [u64(0); lines_per_row]
    for k in 0..lines_per_row {
      (spacing, strength) = peak_of(heads[first + k], tails[first + k], bit_counts[first + k])
      spacings[k] = if (spacing <= 0xffff_ffff) & (strength != 0) { spacing } else { 0 }
      strengths[k] = strength
    }

    for k in 0..lines_per_row { @spacings[first + k] = u32.wrap(spacings[k]) }
    for k in 0..lines_per_row { @strengths[first + k] = Int.wrap(strengths[k]) }
  }

  @count > 0
}

// Finds a batch of lines from `starts[0]` on, and returns how many there are.
inline fn find_ends(text: [u8], edit starts: [Int; capacity]) -> Int {
  var at = starts[0], count = 0
  while count < batch_size and at + 64 <= text.size {
    block = text[at..at + 64]
    var mask = masks.bitmask_x64(k => block[k] == '\n')
    found = mask.count_ones()

    // Eight at a time is usually all of them, whereas their number can't be predicted.
    for done in 0..found by 8 {
      edit next = starts[count + done + 1..count + done + 9]
      for k in 0..8 {
        next[k] = at + masks.first_set_bit(mask) + 1
        mask = masks.clear_first_set_bit(mask)
      }
    }

    (at, count) = (at + 64, count + found)
  }

  if count > 0 or starts[0] >= text.size { return count }

  starts[1] = at + text[at..].find_or_end('\n') + 1
  1
}

const in_each_byte: u64 = 0x0101_0101_0101_0101
const zeros = in_each_byte * 0x30
const top_bits = in_each_byte * 0x80

// Returns the top bit of each byte that's above `limit`. A byte of over 127 may carry into the next
// one, but a word that has such a byte is never accepted.
inline fn bytes_above(word: u64, limit: u64) -> u64 {
  ((word +% (in_each_byte * (127 - limit))) | word) & top_bits
}

// Takes a line's first and last words, and returns its numbers. One is 0 unless the line is short.
inline fn peak_of(head: u64, tail: u64, bit_count: u64) -> (u64, u64) {
  not_marks = bytes_above((head | (in_each_byte * 2)) ^ (in_each_byte * 0x2e), 0)
  stops = bytes_above(head ^ zeros, 9) & not_marks
  spacing_bits = u64(stops.trailing_zeros()) & 56
  separator = (head >> spacing_bits) & 0xff
  strength_bits = bit_count -% spacing_bits -% 8
  is_short = ((separator == 0x20) | (separator == 0x09) | (separator == 0x3b))
    & (spacing_bits != 0)
    & (strength_bits -% 1 < 64)

  spacing = number_of(head <<% ((64 - spacing_bits) & 63), spacing_bits)
  (if is_short { spacing } else { 0 }, number_of(tail, strength_bits))
}

// Returns a short number in ten-thousandths, or none if it's any other text, or rounds to 0.
pub fn number(text: [u8]) -> Int? {
  if not (1 <= text.size <= 8) { return none }

  units = number_of(text.load_le64_padded() <<% (64 - 8 * text.size), u64(8 * text.size))
  if units == 0 { none } else { Int(units) }
}

// Reads the last 1 to 8 bytes of a word, and returns 0 unless they're a short number.
inline fn number_of(word: u64, bit_count: u64) -> u64 {
  first_bit = (64 -% bit_count) & 63
  digits = (word ^ zeros) & (~u64(0) <<% first_bit)

  // This is the lowest bit of the decimal mark's byte, if there's just one byte that isn't a digit.
  mark = bytes_above(digits, 9) >> 7
  whole = mark -% 1
  fraction = 0 -% (mark <<% 8)
  is_mark = ((mark & whole) == 0)
    & ((((word | (in_each_byte * 2)) ^ (in_each_byte * 0x2e)) & ~(whole | fraction)) == 0)
    & (mark > u64(1) << first_bit)
    & (fraction != 0)
  joined = if mark == 0 { digits } else { ((digits & whole) <<% 8) | (digits & fraction) }

  // Past four places, only the first digit matters.
  place_bits = u64(fraction.count_ones())
  extra_bits = (max(place_bits, 32) - 32) & 31
  rounds_up = (((joined >> 8) >> (56 - extra_bits)) & 0xff) >= 5
  scale: u64 = if place_bits < 16 {
    if place_bits == 0 { 10_000 } else { 1000 }
  } else if place_bits < 32 {
    if place_bits == 16 { 100 } else { 10 }
  } else {
    1
  }

  units = value_of(joined <<% extra_bits) * scale + u64(rounds_up)
  if (mark == 0) | is_mark { units } else { 0 }
}

// Joins eight digits, first into pairs and then into fours. What wraps is masked away.
inline fn value_of(digits: u64) -> u64 {
  pairs = (digits *% 10 +% (digits >> 8)) & 0x00ff_00ff_00ff_00ff
  fours = pairs *% 100 +% (pairs >> 16)
  (fours & 0xffff) * 10_000 + ((fours >> 32) & 0xffff)
}
