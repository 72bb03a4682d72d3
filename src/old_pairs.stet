// The pair table of an old index. The table is searched in its packed form.
//
// It's a list of rows, one for each bin that has a pair's wider spacing. A row is a list of cells,
// one for each bin that has the narrower spacing. Rows and cells are written alike, in rising
// order, and empty ones are left out:
//
//   varint    the gap from the bin before, or from 0
//   varint    the size of the contents, so that a search can step over them
//   bytes     the contents
//
// A cell's contents are its substances' ids in rising order, each a varint gap from the one before.
import bitset { BitSet }
import cursor
import ./bins { Bin, BinSet }
import ./index_format { Damaged }

// Returns the ids that have a pair with both of its bins in `measured`. Every id has to be below
// `id_count`.
pub fn search(packed: [u8], id_count: Size, measured: BinSet) -> BitSet {
  claim never panics
  claim if succeeds {
    every id: Size {
      if result.has(id) { id < id_count }
    }
  }

  var found = BitSet.new()
  each_bin_in(packed, measured, cells => {
    each_bin_in(cells, measured, ids => add_ids(edit found, ids, id_count))
  }) catch cursor.Error(_) {
    fail Damaged {}
  }

  found
}

// Calls `visit` with the contents of each of the wanted bins that's there.
inline fn each_bin_in(packed: [u8], wanted: BinSet, visit: fn([u8]) fails Damaged | cursor.Error) {
  var input = cursor.new(packed), bin: Bin = 0
  while not input.is_at_end() {
    bin = Bin.of(bin + input.varint_size()) else fail Damaged {}
    contents = input.length_prefixed()
    if wanted.has(bin) { visit(contents) }
  }
}

fn add_ids(edit found: BitSet, packed: [u8], id_count: Size) {
  var input = cursor.new(packed), id: Size = 0
  while not input.is_at_end() {
    gap = input.varint_size()
    if gap >= id_count - id { fail Damaged {} }
    id += gap
    found.add(id)
  }
}
