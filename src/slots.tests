import ./peaks { max_spacing }

fn packed(pattern: [ReferencePeak]) -> List<u8> {
  var bytes = List<u8>()
  pack(pattern, edit bytes)
  bytes
}

fn unpacked(bytes: [u8]) -> List<ReferencePeak> {
  var pattern = List<ReferencePeak>()
  unpack(bytes, edit pattern)
  pattern
}

test "the format, worked by hand" {
  expect packed([ReferencePeak { spacing: 0x1_dfff, percent: 100 }]) == [0xff, 0xef, 128 + 100]
  expect packed([ReferencePeak { spacing: 0x1_e102, percent: 1 }])
    == [0x01, 0xf0, 1, 0x02, 0xe1, 0, 0x01, 0x00, 0]
}

test "a pattern is read back, from its narrowest spacing" (pattern: List<ReferencePeak>) {
  expect unpacked(packed(pattern)) == pattern.sorted_by(peak => peak.spacing)
}

test "codes rise with spacings, and fit even the widest" {
  for spacing in first_wide_spacing - 600..first_wide_spacing + 600 {
    expect code_of(spacing) <= code_of(spacing + 1)
  }

  expect code_of(max_spacing) == 0xff1f
}

test "slots that make no sense are refused" {
  expect unpacked([5, 0]) fails Damaged {}
  expect unpacked([0, 0, 1]) fails Damaged {}
  expect unpacked([5, 0, each(0, 101)]) fails Damaged {}
  expect unpacked([0, 0xf0, 1, 0, 0xe0, 0]) fails Damaged {}
}
