import ./peaks { Spacing, Window }

fn table_of(records: [List<Spacing>]) -> List<u8> {
  var postings = List<Posting>()
  for position, keys in records {
    add_pairs(edit postings, u16(position), keys.map(key => u16(bins.bin_of(key))))
  }

  pack(postings, u16(records.size))
}

fn bins_of(spacings: [Spacing]) -> BinSet {
  bins.touched_by(spacings.map(spacing => Window { low: spacing, high: spacing }))
}

test "the format, worked by hand" {
  // Below 512, each spacing has a bin of its own.
  expect table_of([[5, 9], [9, 2, 300]]) == concat([
    [9, 0, 2, 0, 4, 0, 0, 3, 1, 0],  // Row 9 has record 0 in cell 5, and record 1 in cell 2.
    [0x23, 1, 3, 0, 255, 2, 0, 36, 1, 0, 7, 1, 0],  // Row 300 has a bridge to its cells 9 and 2.
  ])
}

// Few enough that pairs often meet, and some are far enough apart to need bridges.
type Slot = Int where 0 <= it < 7

fn spacings_of(slots: [Slot]) -> List<Spacing> { slots.map(slot => 1 + slot * slot * 3000) }

test "a search finds just what a scan of every record does" (
  records: List<[Slot; 4]>,
  measured: List<Slot>,
) {
  packed = table_of(records.map(keys => spacings_of(keys)))
  expect search(packed, u16(records.size), bins_of(spacings_of(measured)))
    == records.map(keys => keys.count(key => measured.has(key)) >= 2)
}

test "a table that makes no sense is refused" {
  wanted = bins_of([5])
  expect search([5, 0, 1, 0, 0, 1, 0], 2, wanted) == [false, true]
  expect search([5, 0, 1, 0, 0, 3, 0], 2, wanted) fails Damaged {}  // There's no record 3.
  expect search([5, 0, 1, 0, 6, 1, 0], 2, wanted) fails Damaged {}  // There's no cell -1.
  expect search([5, 0, 2, 0, 0, 1, 0], 2, wanted) fails Damaged {}  // The row is cut short.
  expect search([5, 0, 0], 2, wanted) fails Damaged {}              // So is its header.
  expect search([0xff, 0x7f, 0, 0], 2, wanted) fails Damaged {}     // There's no such row.
}
