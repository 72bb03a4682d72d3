import ./peaks { Spacing, Window }

fn table_of(records: [List<Spacing>]) -> List<u8> {
  var postings = List<Posting>()
  for position, keys in records {
    add_pairs(edit postings, u16(position), keys.map(key => u16(bins.bin_of(key))))
  }

  pack(postings)
}

fn bins_of(spacings: [Spacing]) -> Wanted {
  Wanted.of(bins.touched_by(spacings.map(spacing => Window { low: spacing, high: spacing })))
}

test "the format, worked by hand" {
  // Below 512, each spacing has a bin of its own.
  expect table_of([[5, 9], [9, 2, 11]]) == concat([
    [9, 0, 3, 0],  // The rows are 9 to 11.
    [0, 0, 9, 0, 2, 0, 5, 0, 2, 0, 5, 0, 4, 0, 9, 0],
    [0xf8, 0x17, 0, 0x02, 0x08, 0],  // Row 9 has record 1 in cell 2, and record 0 in cell 5.
    [0xfc, 0x17, 0, 0x06, 0x18, 0],  // Row 11 has record 1 in cells 2 and 9.
    [0],
  ])
}

// Few enough that pairs often meet, and some are far enough apart to need bridges.
type Slot = Int where 0 <= it < 7

fn spacings_of(slots: [Slot]) -> List<Spacing> { slots.map(slot => 1 + slot * slot * 3000) }

test "a search finds just what a scan of every record does" (
  first: [Slot; 4],
  more: List<[Slot; 4]>,
  measured: List<Slot>,
) {
  records = more + [first]
  packed = table_of(records.map(keys => spacings_of(keys)))
  expect search(packed, bins_of(spacings_of(measured)))[..records.size]
    == records.map(keys => keys.count(key => measured.has(key)) >= 2)
}

test "a full table may need the longest bridges in every row" {
  // Each record has two of the 4,096 widest bins.
  wide = List.filled_by(4096, bin => (256 + bin % 256) << (8 + bin / 256))
  records: List<List<Spacing>> = List.filled_by(max_records, at => [1, 1, wide[at], wide[at + 1]])
  found = search(table_of(records), bins_of([wide[4000], wide[4001], wide[4094], wide[4095]]))
  expect List.filled_by(max_records, at => at).filter(at => found[at]) == [4000, 4094]
}

test "a table that makes no sense is refused" {
  var packed = table_of([[5, 5]])
  expect search(packed, bins_of([5]))[0]
  for size in 0..packed.size { expect search(packed[..size], bins_of([5])) fails Damaged {} }

  (at, byte) = each(
    (4, 2),     // The row starts after its end.
    (7, 0xff),  // There's no such cell to start from.
    (12, 0),    // The gap leads below the first cell.
  )

  packed[at] = u8(byte)
  expect search(packed, bins_of([5])) fails Damaged {}
}
