// Finds a block's records by pairs of their key peaks. The table is searched in its packed form.
//
// A posting is one pair of one record. Its row is the bin of its wider spacing, and its cell is the
// bin of the narrower. The postings are in order of rows and then of cells, so a search can take
// all the rows that a measured peak touches in one stretch.
//
//   2 bytes   the first row
//   2 bytes   how many rows there are, up to the last that has a posting
//   4 bytes   for each row, and then for the end: how many postings come before it, and the cell
//             of the last of those, or the first row if there's none
//   3 bytes   for each posting: 12 bits for the gap from the cell before, plus `max_gap`, and
//             above them 12 for the record's position in its block
//   1 byte    a zero, so that every posting can be loaded as 4 bytes
//
// A longer gap is bridged by postings whose position is `max_records`.
import ./bins { Bin, BinSet, bin_count }
import ./index_format { Damaged }

pub const max_records = 0xfff
const max_gap = 0x7ff
const header_size = 4
const row_size = 4
const posting_size = 3

pub type Posting { row: u16, cell: u16, position: u16 }

// Adds every pair among the bins of a record's key peaks.
pub inline fn add_pairs(edit postings: List<Posting>, position: u16, keys: [u16]) {
  for at, first in keys {
    for second in keys[..at] {
      postings.push(Posting { row: max(first, second), cell: min(first, second), position })
    }
  }
}

pub fn pack(take postings: List<Posting>, edit out: List<u8>) {
  require postings.size > 0

  var by_cell = copy postings
  sort_into(edit by_cell, postings, posting => posting.cell)
  sort_into(edit postings, by_cell, posting => posting.row)

  first_row = postings[0].row
  row_count = postings[postings.size - 1].row - first_row + 1
  out.put_le16(first_row)
  out.put_le16(row_count)
  rows_at = out.size
  out.put_le16(0)
  out.put_le16(first_row)
  out.grow_by(row_size * Int(row_count), 0)

  var cell = Int(first_row), count = u16(0)
  for posting in postings {
    while (posting.cell - cell).abs() > max_gap {
      gap = max_gap * (posting.cell - cell).sign()
      put_posting(edit out, gap, max_records)
      (cell, count) = (cell + gap, count + 1)
    }

    put_posting(edit out, posting.cell - cell, posting.position)
    (cell, count) = (posting.cell, count + 1)
    next_row_at = rows_at + row_size * (Int(posting.row - first_row) + 1)
    out.store_le32(next_row_at, (u32(posting.cell) << 16) | count)
  }

  out.push(0)

  // An empty row ends where the one before it did.
  var end = out.load_le32(rows_at)
  for row in 1..=Int(row_count) {
    stored = out.load_le32(rows_at + row_size * row)
    end = stored + end * u32(stored == 0)
    out.store_le32(rows_at + row_size * row, end)
  }
}

inline fn put_posting(edit out: List<u8>, gap: Int, position: u16) {
  out.put_le32((u32(position) << 12) | u32(gap + max_gap))
  out.truncate(out.size - 1)
}

// A stable counting sort.
inline fn sort_into(edit sorted: [Posting], postings: [Posting], bin: fn(Posting) -> u16) {
  var starts = [u16(0); bin_count], total = u16(0)
  for posting in postings { starts[Int(bin(posting))] += 1 }
  for edit start in starts { (start, total) = (total, total + start) }
  for posting in postings {
    edit start = starts[Int(bin(posting))]
    sorted[Int(start)] = posting
    start += 1
  }
}

// The bins to search for, both as a set and as stretches from a first bin to the one after the
// last.
pub type Wanted { bins: BinSet, stretches: List<(Bin, Size)> }

pub fn Wanted.of(bins: BinSet) -> Wanted {
  var stretches = List<(Bin, Size)>()
  for bin in 0..bin_count {
    if not bins.has(bin) { continue }
    if edit stretches.last() is some(last) and last.1 == bin {
      last.1 = bin + 1
    } else {
      stretches.push((bin, bin + 1))
    }
  }

  Wanted { bins, stretches }
}

// It has room to read a vector that starts at any record.
pub type Found = [Bool; max_records + 65]

// Says whether each record has a pair with both of its bins wanted.
pub fn search(packed: [u8], wanted: Wanted) -> Found {
  claim never panics

  if packed.size < header_size { fail Damaged {} }
  first_row = Int(packed.load_le16(0))
  row_count = Int(packed.load_le16(2))
  postings_at = header_size + row_size * (row_count + 1)
  if packed.size < postings_at { fail Damaged {} }

  var found: Found = [false; max_records + 65]
  for (from_bin, to_bin) in wanted.stretches {
    from = header_size + row_size * (from_bin - first_row).clamp(0, row_count)
    to = header_size + row_size * (to_bin - first_row).clamp(0, row_count)
    postings = packed.slice(
      postings_at + posting_size * Int(packed.load_le16(from)),
      postings_at + posting_size * Int(packed.load_le16(to)) + 1,
    ) else fail Damaged {}
    search_stretch(postings, packed.load_le16(from + 2), wanted.bins, edit found)
  }

  found
}

inline fn search_stretch(postings: [u8], cell_before: u16, wanted: BinSet, edit found: Found) {
  var cell = Bin.of(cell_before) else fail Damaged {}
  for at in 0..postings.size - posting_size by posting_size {
    posting = postings.load_le32(at)
    cell = Bin.of(cell + (Int(posting & 0xfff) - max_gap)) else fail Damaged {}
    found[Int((posting >> 12) & 0xfff)] |= wanted.has(cell)
  }
}
