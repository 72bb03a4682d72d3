// Finds substances by pairs of their key peaks. The table is searched in its packed form.
//
// It's a list of rows, one for each bin that has a pair's wider spacing. A row is a list of cells,
// one for each bin that has the narrower spacing. Rows and cells are written alike, in rising
// order, and empty ones are left out:
//
//   varint    the gap from the bin before, or from 0
//   varint    the size of the contents, so that a search can step over them
//   bytes     the contents
//
// A cell's contents are its substances' ids in rising order, each a varint gap from the one before.
import bitset { BitSet }
import cursor
import leb128
import ./bins { Bin, BinSet, bin_count, bin_of }
import ./index_format { Damaged }
import ./peaks { Spacing }

// One pair of one substance. The fields are narrow because a library has many of these.
pub type Posting { row: u16, cell: u16, id: u32 }

// Adds every pair among a substance's key peaks.
pub fn add_pairs(edit postings: List<Posting>, id: u32, keys: [Spacing]) {
  for at, first in keys {
    for second in keys[..at] {
      row = u16(bin_of(max(first, second)))
      cell = u16(bin_of(min(first, second)))
      postings.push(Posting { row, cell, id })
    }
  }
}

pub fn pack(take postings: List<Posting>) -> List<u8> {
  postings.sort_by_int(
    posting => (Int(posting.row) * bin_count + posting.cell) * (1 << 32) + posting.id
  )
  postings.dedup()
  pack_bins(
    postings,
    posting => posting.row,
    row => pack_bins(row, posting => posting.cell, pack_ids),
  )
}

inline fn pack_bins(
  sorted: [Posting],
  bin: fn(Posting) -> u16,
  contents: fn([Posting]) -> List<u8>,
) -> List<u8> {
  var packed = List<u8>(), previous = u16(0)
  for group in sorted.chunks_by(bin) {
    leb128.put(edit packed, bin(group[0]) - previous)
    cursor.put_length_prefixed(edit packed, contents(group))
    previous = bin(group[0])
  }

  packed
}

fn pack_ids(sorted: [Posting]) -> List<u8> {
  var packed = List<u8>(), previous = u32(0)
  for posting in sorted {
    leb128.put(edit packed, posting.id - previous)
    previous = posting.id
  }

  packed
}

// Returns the ids that have a pair with both of its bins in `measured`, and at least one of them in
// `unexplained`. Every id has to be below `id_count`.
pub fn search(packed: [u8], id_count: Size, measured: BinSet, unexplained: BinSet) -> BitSet {
  claim never panics

  var found = BitSet.new()
  each_bin_in(packed, measured, (row, cells) => {
    each_bin_in(cells, measured, (cell, ids) => {
      if unexplained.has(row) or unexplained.has(cell) { add_ids(edit found, ids, id_count) }
    })
  }) catch cursor.Error(_) {
    fail Damaged {}
  }

  found
}

// Calls `visit` with each of the wanted bins that's there, and its contents.
inline fn each_bin_in(
  packed: [u8],
  wanted: BinSet,
  visit: fn(Bin, [u8]) fails Damaged | cursor.Error,
) {
  var input = cursor.new(packed), bin: Bin = 0
  while not input.is_at_end() {
    bin = Bin.of(bin + input.varint_size()) else fail Damaged {}
    contents = input.length_prefixed()
    if wanted.has(bin) { visit(bin, contents) }
  }
}

fn add_ids(edit found: BitSet, packed: [u8], id_count: Size) {
  var input = cursor.new(packed), id: Size = 0
  while not input.is_at_end() {
    gap = input.varint_size()
    if gap >= id_count - id { fail Damaged {} }
    id += gap
    found.add(id)
  }
}
