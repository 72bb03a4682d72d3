import ./peaks { max_spacing }

fn packed(pattern: [ReferencePeak]) -> List<u8> {
  var bytes = List<u8>()
  _ = pack(pattern, edit bytes)
  bytes
}

fn with_padding(bytes: [u8]) -> List<u8> { concat([bytes, [u8(0); lanes]]) }

fn unpacked(bytes: [u8]) -> List<ReferencePeak> {
  var pattern = List<ReferencePeak>()
  Slots.at(with_padding(bytes), 0, u32(bytes.size / slot_size)).unpack(edit pattern)
  pattern
}

test "the format, worked by hand" {
  expect packed([ReferencePeak { spacing: 0x1_dfff, percent: 100 }]) == [0xef, 0xff, 128 + 100]
  expect packed([ReferencePeak { spacing: 0x1_e102, percent: 1 }])
    == [0xf0, 0xe1, 0x00, 0x01, 0x02, 0x01, 1, 0, 0]
}

test "a pattern is read back, from its narrowest spacing" (pattern: List<ReferencePeak>) {
  expect unpacked(packed(pattern)) == pattern.sorted_by(peak => peak.spacing)
}

test "codes rise with spacings, and fit even the widest" {
  for spacing in first_wide_spacing - 600..first_wide_spacing + 600 {
    expect code_of(spacing) <= code_of(spacing + 1)
  }

  expect code_of(max_spacing) == 0xff1f
}

test "slots that make no sense are refused" {
  expect unpacked([0, 0, 1]) fails Damaged {}
  expect unpacked([5, 0, each(0, 101)]) fails Damaged {}
  expect unpacked([0xf0, 0xe0, 0, 0, 1, 0]) fails Damaged {}
}

test "a code is found in any slot, and never past the last" (count: u8, first: u16, width: u8) {
  pattern = List.filled_by(count, at => ReferencePeak { spacing: 200 + 30 * at, percent: 1 })
  codes = Codes { first: first % 4200, last: first % 4200 + width % 20 }
  expect Slots.at(with_padding(packed(pattern)), 0, count).has_any(codes)
    == pattern.any(peak => codes.first <= peak.spacing / 2 <= codes.last)
}
