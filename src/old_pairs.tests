import ./old_writer { Posting, add_pairs, pack }
import ./peaks { Spacing, Window }

fn table_of(library: [List<Spacing>]) -> List<u8> {
  var postings = List<Posting>()
  for id, keys in library { add_pairs(edit postings, u32(id), keys) }
  pack(postings)
}

fn bins_of(spacings: [Spacing]) -> BinSet {
  bins.touched_by(spacings.map(spacing => Window { low: spacing, high: spacing }))
}

test "the format, worked by hand" {
  // Below 512, each spacing has a bin of its own.
  expect table_of([[5, 9], [9, 2, 200], [9, 5, 5]]) == concat([
    [5, 3, 5, 1, 2],  // Row 5 has cell 5, with id 2.
    [4, 7, 2, 1, 1, 3, 2, 0, 2],  // Row 9 has cell 2, with id 1, and cell 5, with ids 0 and 2.
    [0xbf, 0x01, 6, 2, 1, 1, 7, 1, 1],  // Row 200 has cells 2 and 9, each with id 1.
  ])
}

// Few enough that pairs often meet, and far enough apart to need gaps of two bytes.
type Slot = Int where 0 <= it < 7

fn spacings_of(slots: [Slot]) -> List<Spacing> { slots.map(slot => 1 + slot * slot * 3000) }

test "a search finds just what a scan of every substance does" (
  library: List<[Slot; 4]>,
  measured: List<Slot>,
) {
  var expected = List<Size>()
  for id, keys in library {
    if keys.count(key => measured.has(key)) >= 2 { expected.push(id) }
  }

  packed = table_of(library.map(keys => spacings_of(keys)))
  found = search(packed, library.size, bins_of(spacings_of(measured)))
  expect found.list() == expected
}

test "long gaps between ids, and long cells, are read back" {
  library: List<List<Spacing>> =
    List.filled_by(20_000, id => if id % 19_999 == 0 { [7, 8] } else { [7, 9] })
  packed = table_of(library)
  expect search(packed, 20_000, bins_of([7, 8])).list() == [0, 19_999]
  expect search(packed, 20_000, bins_of([7, 9])).count() == 19_998
}

test "a table that makes no sense is refused" {
  wanted = bins_of([5])
  expect search([5, 3, 5, 1, 2], 3, wanted).list() == [2]
  expect search([5, 3, 5, 1, 3], 3, wanted) fails Damaged {}  // There's no id 3.
  expect search([5, 4, 5, 1, 2], 3, wanted) fails Damaged {}  // The row is cut short.
  expect search([0xff, 0x7f, 0], 3, wanted) fails Damaged {}  // There's no such bin.
}
