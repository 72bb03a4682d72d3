// Packs a pattern so that it can be checked without being unpacked. Each peak has a slot of three
// bytes. So that a vector can load many at once, all the first bytes come first, and so on:
//
//   the high byte of its spacing's code
//   the low byte of that code
//   its percent, with its spacing's lowest bit on top
//
// A narrow spacing's code is the rest of its bits. A wide one's only says which bin it's in, so two
// more slots follow, with the low and the high half of the spacing as their codes. Their percent is
// 0, so they add nothing to a sum. The peaks may be in any order.
import masks
import ./bins { bin_of, bins_are_in_order }
import ./index_format { Damaged }
import ./peaks { Spacing }
import ./substance { Percent, ReferencePeak }

pub const slot_size = 3
pub const percent_mask = 0x7f

// This leaves just enough codes for the bins above it.
const first_wide_code = 0xf000
const first_wide_spacing = 2 * first_wide_code

// A wider spacing never has a lower code.
pub fn code_of(spacing: Spacing) -> u16 {
  if spacing < first_wide_spacing { return u16(spacing / 2) }

  u16(first_wide_code + bin_of(spacing) - bin_of(first_wide_spacing))
}

pub proof fn codes_are_in_order(narrow: Spacing, wide: Spacing) {
  require narrow <= wide
  claim code_of(narrow) <= code_of(wide)

  if narrow >= first_wide_spacing { bins_are_in_order(narrow, wide) }
}

pub spec fn slot_count(pattern: [ReferencePeak]) -> Int {
  pattern.size + 2 * pattern.count(peak => peak.spacing >= first_wide_spacing)
}

spec fn has_slot(packed: [u8], count: Int, at: Int, code: Int, last: Int) -> Bool {
  packed.size == slot_size * count
    and 0 <= at < count
    and packed[at] == code / 256
    and packed[count + at] == code % 256
    and packed[2 * count + at] == last
}

spec fn has_peak(packed: [u8], count: Int, at: Int, peak: ReferencePeak) -> Bool {
  has_slot(packed, count, at, code_of(peak.spacing), peak.spacing % 2 * 128 + peak.percent)
    and if peak.spacing >= first_wide_spacing {
      has_slot(packed, count, at + 1, peak.spacing % 0x1_0000, 0)
        and has_slot(packed, count, at + 2, peak.spacing / 0x1_0000, 0)
    }
}

// These are the pattern's slots, and nothing more.
pub spec fn is_packed(packed: [u8], pattern: [ReferencePeak]) -> Bool {
  packed.size == slot_size * slot_count(pattern) and every at, peak in pattern {
    has_peak(packed, slot_count(pattern), slot_count(pattern[..at]), peak)
  }
}

// Returns how many slots it added.
pub inline fn pack(pattern: [ReferencePeak], edit out: List<u8>) -> Size {
  claim result == slot_count(pattern) and out.size == (old out).size + slot_size * result
  claim out[..(old out).size] == old out
  claim is_packed(out[(old out).size..], pattern)

  count = pattern.size + 2 * pattern.count(peak => peak.spacing >= first_wide_spacing)
  start = out.size
  out.grow_by(slot_size * count, 0)
  edit packed = out[start..]
  if count == pattern.size {
    pack_narrow(
      pattern,
      edit packed[..count],
      edit packed[count..2 * count],
      edit packed[2 * count..],
    )
    return count
  }

  pack_wide(pattern, edit packed, count)
  count
}

inline fn pack_wide(pattern: [ReferencePeak], edit packed: [u8], count: Size) {
  proved require count == slot_count(pattern) and packed.size == slot_size * count
  claim is_packed(packed, pattern)

  var at: Size = 0
  for done, peak in pattern {
    invariant at == slot_count(pattern[..done])
    invariant every k in 0..done {
      has_peak(packed, count, slot_count(pattern[..k]), pattern[k])
        and slot_count(pattern[..k]) + slot_count([pattern[k]]) <= at
    }

    store(edit packed, count, at, code_of(peak.spacing), last_byte_of(peak))
    at += 1
    if peak.spacing >= first_wide_spacing {
      store(edit packed, count, at, u16.wrap(peak.spacing), 0)
      store(edit packed, count, at + 1, u16(peak.spacing >> 16), 0)
      at += 2
    }
  }
}

// Without wide spacings, the loop can be vectorized.
inline fn pack_narrow(pattern: [ReferencePeak], edit high: [u8], edit low: [u8], edit last: [u8]) {
  require high.size == pattern.size, low.size == pattern.size, last.size == pattern.size
  claim every at, peak in pattern {
    if peak.spacing < first_wide_spacing {
      high[at] == code_of(peak.spacing) / 256
        and low[at] == code_of(peak.spacing) % 256
        and last[at] == last_byte_of(peak)
    }
  }

  for at, peak in pattern {
    high[at] = u8.wrap(peak.spacing >> 9)
    low[at] = u8.wrap(peak.spacing >> 1)
    last[at] = last_byte_of(peak)
  }
}

fn last_byte_of(peak: ReferencePeak) -> u8 { u8(peak.spacing % 2 * 128 + peak.percent) }

inline fn store(edit packed: [u8], count: Size, at: Size, code: u16, last: u8) {
  packed[at] = u8(code >> 8)
  packed[count + at] = u8.wrap(code)
  packed[2 * count + at] = last
}

// This many bytes have to follow a pattern, so that a vector can be loaded from any of its slots.
pub const lanes = 64

pub data Slots { padded: [u8], count: Size } where padded.size == slot_size * count + lanes

pub inline fn Slots.at(bytes: [u8], at: u32, count: u32) -> Slots {
  Slots { padded: bytes[Int(at)..at + slot_size * Int(count) + lanes], count }
}

pub spec fn Slots.holds(self, pattern: [ReferencePeak]) -> Bool {
  is_packed(@padded[..slot_size * @count], pattern)
}

// A slot's percent if its code is marked, and otherwise 0.
pub spec fn Slots.marked_percent(self, at: Int, is_marked: fn(u16) -> Bool) -> Int {
  claim 0 <= result <= percent_mask

  if 0 <= at < @count and is_marked(@code(at)) { @last_byte(at) % 128 } else { 0 }
}

// A sum over the slots leaves out no peak.
pub proof fn weighs_every_peak(
  packed: Slots,
  pattern: [ReferencePeak],
  end: Int,
  is_marked: fn(u16) -> Bool,
) {
  require packed.holds(pattern), 0 <= end <= pattern.size
  claim range_list(0, slot_count(pattern[..end])).sum(at => packed.marked_percent(at, is_marked))
    >= pattern[..end].sum(peak => if is_marked(code_of(peak.spacing)) { peak.percent } else { 0 })

  if end > 0 {
    weighs_every_peak(packed, pattern, end - 1, is_marked)
    prove has_peak(
      packed.padded[..slot_size * packed.count],
      packed.count,
      slot_count(pattern[..end - 1]),
      pattern[end - 1],
    )
    prove packed.code(slot_count(pattern[..end - 1])) == code_of(pattern[end - 1].spacing)
  }
}

pub fn Slots.code(self, at: Size) -> u16 {
  require at < @count

  (u16(@padded[at]) << 8) | @padded[@count + at]
}

pub fn Slots.last_byte(self, at: Size) -> u8 {
  require at < @count

  @padded[2 * @count + at]
}

// Replaces what's in `pattern`, so that one list can serve every candidate. It's left in the order
// of a Substance's.
pub fn Slots.unpack(self, edit pattern: List<ReferencePeak>) {
  claim never panics
  claim every listed: List<ReferencePeak> {
    if @holds(listed) {
      succeeds and pattern == listed.sorted_by(peak => peak.spacing)
    }
  }

  pattern.clear()
  var at: Size = 0
  while at < @count {
    invariant every listed: List<ReferencePeak> {
      if @holds(listed) {
        pattern.size <= listed.size
          and pattern == listed[..pattern.size]
          and at == slot_count(listed[..pattern.size])
      }
    }

    prove every listed: List<ReferencePeak> {
      if @holds(listed) {
        pattern.size < listed.size
          and has_peak(@padded[..slot_size * @count], @count, at, listed[pattern.size])
      }
    }

    percent = Percent.of(@last_byte(at) & percent_mask) else fail Damaged {}
    var spacing = 2 * Int(@code(at)) + Int(@last_byte(at) >> 7)
    at += 1
    if spacing >= first_wide_spacing {
      if at + 2 > @count { fail Damaged {} }
      spacing = Int(@code(at + 1)) * 0x1_0000 + @code(at)
      at += 2
    }

    pattern.push(ReferencePeak { spacing: Spacing.of(spacing) else fail Damaged {}, percent })
  }

  pattern.sort_by(peak => peak.spacing)
}

// The codes from `first` to `last`, inclusive.
pub data Codes { first: u16, last: u16 }

pub inline fn Slots.has_any(self, codes: Codes) -> Bool {
  claim never panics
  claim result == any at in 0..@count { codes.first <= @code(at) <= codes.last }

  (first_high, first_low) = (u8(codes.first >> 8), u8.wrap(codes.first))
  (last_high, last_low) = (u8(codes.last >> 8), u8.wrap(codes.last))
  for done in 0..@count by lanes {
    high = @padded[done..done + lanes]
    low = @padded[@count + done..@count + done + lanes]
    inside = masks.bitmask_x64(k => {
      ((high[k] > first_high) | ((high[k] == first_high) & (low[k] >= first_low)))
        & ((high[k] < last_high) | ((high[k] == last_high) & (low[k] <= last_low)))
    })

    if masks.first_set_bit(inside) < min(@count - done, lanes) { return true }
  }

  false
}
