// Finds a block's records by pairs of their key peaks. The table is searched in its packed form.
//
// It's a list of rows in rising order, one for each bin that has a pair's wider spacing:
//
//   2 bytes   the gap from the row before, or from 0
//   2 bytes   how many postings follow, so that a search can step over them
//
// A posting is one pair of one record. They're in the order of their cells, which are the bins of
// their narrower spacings:
//
//   1 byte    the gap from the cell before, or for the first, from the row, going down
//   2 bytes   the record's position in its block
//
// A longer gap is bridged by postings for the position after the last record's.
import ./bins { Bin, BinSet, bin_count }
import ./index_format { Damaged }

const row_header_size = 4
const posting_size = 3
const max_gap = 255

// One pair of one record.
pub type Posting { row: u16, cell: u16, position: u16 }

// Adds every pair among the bins of a record's key peaks.
pub fn add_pairs(edit postings: List<Posting>, position: u16, keys: [u16]) {
  for at, first in keys {
    for second in keys[..at] {
      postings.push(Posting { row: max(first, second), cell: min(first, second), position })
    }
  }
}

pub fn pack(take postings: List<Posting>, record_count: u16) -> List<u8> {
  postings.sort_by_int(posting => Int(posting.row) * bin_count - posting.cell)
  var packed = List<u8>(), row = u16(0)
  for group in postings.chunks_by(posting => posting.row) {
    packed.put_le16(group[0].row - row)
    packed.put_le16(0)
    row = group[0].row
    start = packed.size
    var cell = row
    for posting in group {
      while cell - posting.cell > max_gap {
        packed.push(max_gap)
        packed.put_le16(record_count)
        cell -= max_gap
      }

      packed.push(u8(cell - posting.cell))
      packed.put_le16(posting.position)
      cell = posting.cell
    }

    packed.store_le16(start - 2, u16((packed.size - start) / posting_size))
  }

  packed
}

// Returns whether each record has a pair with both of its bins in `wanted`.
pub fn search(packed: [u8], record_count: u16, wanted: BinSet) -> List<Bool> {
  tested claim never panics

  var found = List.filled(Int(record_count) + 1, false)
  var rest = packed, row: Bin = 0
  while not rest.is_empty() {
    if rest.size < row_header_size { fail Damaged {} }
    row = Bin.of(row + rest.load_le16(0)) else fail Damaged {}
    end = row_header_size + posting_size * Int(rest.load_le16(2))
    if end > rest.size { fail Damaged {} }
    if wanted.has(row) {
      search_row(rest[row_header_size..end], row, wanted, edit found)
    }

    rest = rest[end..]
  }

  found.truncate(record_count)
  found
}

inline fn search_row(postings: [u8], row: Bin, wanted: BinSet, edit found: [Bool]) {
  var cell = row, at = 0
  while at + posting_size <= postings.size {
    cell = Bin.of(cell - postings[at]) else fail Damaged {}
    position = Int(postings.load_le16(at + 1))
    if position >= found.size { fail Damaged {} }
    found[position] |= wanted.has(cell)
    at += posting_size
  }
}
