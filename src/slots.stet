// Packs a pattern so that it can be checked without being unpacked. Each peak has a slot:
//
//   2 bytes   its spacing's code, little-endian
//   1 byte    its percent, with its spacing's lowest bit on top
//
// A narrow spacing's code is the rest of its bits. A wide one's only says which bin it's in, so two
// more slots follow, with the low and the high half of the spacing as their codes. Their percent is
// 0, so they add nothing to a sum. The peaks may be in any order.
import ./bins { bin_of }
import ./index_format { Damaged }
import ./peaks { Spacing }
import ./substance { Percent, ReferencePeak }

pub const slot_size = 3
pub const percent_mask = 0x7f

// This leaves just enough codes for the bins above it.
const first_wide_code = 0xf000
const first_wide_spacing = 2 * first_wide_code

// A wider spacing never has a lower code.
pub fn code_of(spacing: Spacing) -> u16 {
  if spacing < first_wide_spacing { return u16(spacing / 2) }

  u16(first_wide_code + bin_of(spacing) - bin_of(first_wide_spacing))
}

pub fn pack(pattern: [ReferencePeak], edit out: List<u8>) {
  for peak in pattern {
    out.put_le16(code_of(peak.spacing))
    out.push(u8(peak.spacing % 2 * 128 + peak.percent))
    if peak.spacing >= first_wide_spacing {
      for half in [peak.spacing & 0xffff, peak.spacing >> 16] {
        out.put_le16(u16(half))
        out.push(0)
      }
    }
  }
}

// Replaces what's in `pattern`, so that one list can serve every candidate. It's left in the order
// of a Substance's.
pub fn unpack(packed: [u8], edit pattern: List<ReferencePeak>) {
  tested claim never panics

  pattern.clear()
  var rest = packed
  while not rest.is_empty() {
    if rest.size < slot_size { fail Damaged {} }
    percent = Percent.of(rest[2] & percent_mask) else fail Damaged {}
    var spacing = 2 * Int(rest.load_le16(0)) + Int(rest[2] >> 7)
    rest = rest[slot_size..]
    if spacing >= first_wide_spacing {
      if rest.size < 2 * slot_size { fail Damaged {} }
      spacing = Int(rest.load_le16(slot_size)) * 0x1_0000 + rest.load_le16(0)
      rest = rest[2 * slot_size..]
    }

    pattern.push(ReferencePeak { spacing: Spacing.of(spacing) else fail Damaged {}, percent })
  }

  pattern.sort_by(peak => peak.spacing)
}

// Calls `visit` with each slot's code and last byte.
pub inline fn each_slot(packed: [u8], visit: fn(u16, u8)) {
  var at = 0
  while at + slot_size <= packed.size {
    visit(packed.load_le16(at), packed[at + 2])
    at += slot_size
  }
}
