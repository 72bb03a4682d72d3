// Finds a block's records by pairs of their key peaks. The table is searched in its packed form.
//
// A posting is one pair of one record. Its row is the bin of its wider spacing, and its cell is the
// bin of the narrower. The postings are in order of rows and then of cells, so a search can take
// all the rows that a measured peak touches in one stretch.
//
//   2 bytes   the first row
//   2 bytes   how many rows there are, up to the last that has a posting
//   4 bytes   for each row, and then for the end: how many postings come before it, and the cell
//             of the last of those, or the first row if there's none
//   3 bytes   for each posting: 12 bits for the gap from the cell before, plus `max_gap`, and
//             above them 12 for the record's position in its block
//   1 byte    a zero, so that every posting can be loaded as 4 bytes
//
// A longer gap is bridged by postings whose position is `max_records`.
part proofs/pair_table

import ./bins { Bin, BinSet, bin_count }
import ./index_format { Damaged }

// Even this many fit, since a table has room for 65,535 postings and bridges. A record has at most
// 6 postings. Each of the 6,400 rows needs at most 3 bridges to reach its first cell, and 3 more as
// its cells rise. That's 62,970 in all.
pub const max_records = 0xfff
const max_gap = 0x7ff
const header_size = 4
const row_size = 4
const posting_size = 3

pub type Posting { pub readonly row: u16, pub readonly cell: u16, pub readonly position: u16 }
  claim @row < bin_count and @cell < bin_count and @position < max_records

pub spec fn has_pair(postings: [Posting], position: Int, one: Int, other: Int) -> Bool {
  any posting in postings {
    posting.position == position
      and posting.row == max(one, other)
      and posting.cell == min(one, other)
  }
}

// Adds every pair among the bins of a record's key peaks.
pub inline fn add_pairs(edit postings: List<Posting>, position: u16, keys: [u16]) {
  proved require position < max_records and keys.size <= 4 and every key in keys { key < bin_count }
  claim (old postings).is_prefix_of(postings)
  claim 2 * (postings.size - (old postings).size) == keys.size * (keys.size - 1)
  claim every at, first in keys {
    every second in keys[..at] { has_pair(postings, position, first, second) }
  }

  for at, first in keys {
    for second in keys[..at] {
      postings.push(Posting { row: max(first, second), cell: min(first, second), position })
    }
  }
}

// A posting without its row, or a bridge.
type Step { cell: u16, position: u16 }
  claim @cell < bin_count and @position <= max_records

// A table before it's packed. `starts` says how many steps come before each row.
type Table { first_row: u16, starts: List<Size>, steps: List<Step> }
  claim @first_row < bin_count and @first_row + @starts.size <= bin_count
  claim is_laid_out(@first_row, @starts, @steps)

spec fn Table.has(self, posting: Posting) -> Bool {
  is_listed(@first_row, @starts, @steps, posting)
}

// These bytes are a table that has each of the postings.
pub spec fn lists(packed: [u8], postings: [Posting]) -> Bool {
  opaque

  any table: Table {
    is_packed(packed, table) and every posting in postings { table.has(posting) }
  }
}

pub inline fn pack(take postings: List<Posting>) -> List<u8> {
  require postings.size > 0
  claim lists(result, old postings)

  var by_cell = copy postings
  sort_into(edit by_cell, postings, :cell)
  sort_into(edit postings, by_cell, :row)
  Table.of(postings).packed()
}

fn Table.of(postings: [Posting]) -> Table {
  require postings.size > 0
  proved require is_in_order(postings.map(posting => posting.row))
  claim never panics
  claim every posting in postings { result.has(posting) }
  claim result.steps.size <= 4 * postings.size

  first_row = postings[0].row
  var starts = List<Size>(), steps = List<Step>(), cell = Int(first_row)
  steps.reserve(postings.size)
  for at, posting in postings {
    invariant is_laid_out(first_row, starts, steps) and steps.size <= 4 * at
    invariant cell == cell_before(first_row, steps, steps.size)
    invariant starts.size == if at == 0 { 0 } else { postings[at - 1].row - first_row + 1 }
    invariant every done in postings[..at] { is_listed(first_row, starts, steps, done) }

    starts.grow_to(Int(posting.row - first_row) + 1, steps.size)
    add_steps(edit steps, cell, posting)
    cell = posting.cell
  }

  Table { first_row, starts, steps }
}

// Adds the posting's step, after any bridges that it needs from the cell before.
inline fn add_steps(edit steps: List<Step>, from: Int, posting: Posting) {
  proved require 0 <= from < bin_count
  claim (old steps).is_prefix_of(steps) and 1 <= steps.size - (old steps).size <= 4
  claim steps[steps.size - 1] == Step { cell: posting.cell, position: posting.position }
  claim are_close(from, steps[(old steps).size..])

  var cell = from
  while (posting.cell - cell).abs() > max_gap {
    invariant (old steps).is_prefix_of(steps) and are_close(from, steps[(old steps).size..])
    invariant (posting.cell - cell).abs() + max_gap * (steps.size - (old steps).size) < bin_count

    cell += max_gap * (posting.cell - cell).sign()
    steps.push(Step { cell: u16(cell), position: max_records })
  }

  steps.push(Step { cell: posting.cell, position: posting.position })
}

fn Table.packed(self) -> List<u8> {
  require @steps.size <= u16.max_value()
  claim never panics
  claim is_packed(result, self)

  postings_at = header_size + row_size * (@starts.size + 1)
  var out = List.filled(postings_at + posting_size * @steps.size + 1, u8(0))
  out.store_le16(0, @first_row)
  out.store_le16(2, u16(@starts.size))
  for row in 0..@starts.size + 1 {
    invariant out.size == postings_at + posting_size * @steps.size + 1 and has_header(out, self)
    invariant every done in 0..row { has_row(out, self, done) }

    start = @starts.get(row) else @steps.size
    out.store_le16(header_size + row_size * row, u16(start))
    out.store_le16(
      header_size + row_size * row + 2,
      if start == 0 { @first_row } else { @steps[start - 1].cell },
    )
  }

  spec rows = out[..postings_at]
  var cell = Int(@first_row)
  for at, step in @steps {
    invariant out.size == postings_at + posting_size * @steps.size + 1
      and out[..postings_at] == rows
    invariant cell == cell_before(@first_row, @steps, at)
    invariant every done in 0..at { has_step(out, self, done) }

    posting = u32(step.position) * 0x1000 + u32(step.cell - cell + max_gap)
    out.store_le32(postings_at + posting_size * at, posting)
    cell = step.cell
  }

  out
}

type Axis = row | cell

inline fn Posting.bin(self, axis: Axis) -> u16 {
  if axis is :row { @row } else { @cell }
}

// A stable counting sort.
inline fn sort_into(edit sorted: [Posting], postings: [Posting], axis: Axis) {
  require postings.size <= u16.max_value()
  proved require sorted.size == postings.size
  claim never panics
  claim every posting in postings { sorted.has(posting) }
  claim is_in_order(sorted.map(item => item.bin(axis)))

  spec keys = postings.map(item => item.bin(axis))
  var starts = [u16(0); bin_count], total = u16(0)
  for at, posting in postings {
    invariant every key in 0..bin_count { starts[key] == count_in(keys[..at], key) }

    starts[Int(posting.bin(axis))] += 1
  }

  for key in 0..bin_count {
    invariant total == count_below(keys, key)
    invariant every other in 0..bin_count {
      starts[other] == if other < key { count_below(keys, other) } else { count_in(keys, other) }
    }

    proof counts_add_up(keys, key)
    (starts[key], total) = (total, total + starts[key])
  }

  for at, posting in postings {
    invariant sorted.size == postings.size
    invariant every key in 0..bin_count {
      starts[key] == count_below(keys, key) + count_in(keys[..at], key)
    }

    invariant every key in 0..bin_count {
      every place in count_below(keys, key)..starts[key] {
        place < sorted.size and sorted[place].bin(axis) == key
      }
    }

    invariant every done in 0..at {
      place_of(keys, done) < sorted.size and sorted[place_of(keys, done)] == postings[done]
    }

    proof place_is_free(keys, at)
    edit start = starts[Int(posting.bin(axis))]
    sorted[Int(start)] = posting
    start += 1
  }

  proof fills_in_order(keys, sorted.map(item => item.bin(axis)))
}

// The bins to search for, both as a set and as stretches from a first bin to the one after the
// last.
pub type Wanted { pub readonly bins: BinSet, stretches: List<(Bin, Size)> }
  claim every bin: Bin {
    if @bins.has(bin) { is_among(@stretches, bin) }
  }
  claim every stretch in @stretches { stretch.0 <= stretch.1 }

spec fn is_among(stretches: [(Bin, Size)], bin: Int) -> Bool {
  any stretch in stretches { stretch.0 <= bin < stretch.1 }
}

pub fn Wanted.of(bins: BinSet) -> Wanted {
  claim result.bins == bins

  var stretches = List<(Bin, Size)>()
  for bin in 0..bin_count {
    invariant every stretch in stretches { stretch.0 <= stretch.1 }

    if not bins.has(bin) { continue }
    if edit stretches.last() is some(last) and last.1 == bin {
      last.1 = bin + 1
    } else {
      stretches.push((bin, bin + 1))
    }
  }

  Wanted { bins, stretches }
}

// There's a flag for each record, and one that the bridges set. Then there's room to read a vector
// of flags that starts at any of those.
const flags_per_vector = 64
const found_size = max_records + 1 + flags_per_vector
pub type Found = [Bool; found_size]

// Says whether each record has a pair with both of its bins wanted.
pub fn search(packed: [u8], wanted: Wanted) -> Found {
  claim never panics
  claim every postings: List<Posting> {
    if lists(packed, postings) {
      succeeds and every posting in postings {
        if wanted.bins.has(posting.row) and wanted.bins.has(posting.cell) {
          result[Int(posting.position)]
        }
      }
    }
  }

  if packed.size < header_size { fail Damaged {} }
  first_row = Int(packed.load_le16(0))
  row_count = Int(packed.load_le16(2))
  postings_at = header_size + row_size * (row_count + 1)
  if packed.size < postings_at { fail Damaged {} }

  var found: Found = [false; found_size]
  for done, (from_bin, to_bin) in wanted.stretches {
    invariant every table: Table {
      if is_packed(packed, table) {
        every stretch in wanted.stretches[..done] {
          are_found(
            table,
            start_of(table, stretch.0),
            start_of(table, stretch.1),
            wanted.bins,
            found,
          )
        }
      }
    }

    from = header_size + row_size * (from_bin - first_row).clamp(0, row_count)
    to = header_size + row_size * (to_bin - first_row).clamp(0, row_count)
    prove every table: Table {
      if is_packed(packed, table) {
        has_row(packed, table, (from_bin - first_row).clamp(0, row_count))
          and has_row(packed, table, (to_bin - first_row).clamp(0, row_count))
      }
    }

    postings = packed.slice(
      postings_at + posting_size * Int(packed.load_le16(from)),
      postings_at + posting_size * Int(packed.load_le16(to)) + 1,
    ) else fail Damaged {}
    prove every table: Table {
      if is_packed(packed, table) {
        is_stretch(
          postings,
          packed.load_le16(from + 2),
          table,
          start_of(table, from_bin),
          start_of(table, to_bin),
        )
      }
    } by {
      cuts_stretch(packed, table, start_of(table, from_bin), start_of(table, to_bin))
    }

    search_stretch(postings, packed.load_le16(from + 2), wanted.bins, edit found)
  }

  prove every table: Table {
    every posting: Posting {
      if is_packed(packed, table)
          and table.has(posting)
          and wanted.bins.has(posting.row)
          and wanted.bins.has(posting.cell) {
        found[Int(posting.position)]
      }
    }
  }

  found
}

inline fn search_stretch(postings: [u8], cell_before: u16, wanted: BinSet, edit found: Found) {
  claim every position, was_found in old found {
    if was_found { found[position] }
  }

  claim every table: Table {
    every from: Size {
      every to: Size {
        if is_stretch(postings, cell_before, table, from, to) {
          succeeds and are_found(table, from, to, wanted, found)
        }
      }
    }
  }

  var cell = Bin.of(cell_before) else fail Damaged {}
  for at in 0..(postings.size - 1) / posting_size {
    invariant every table: Table {
      every from: Size {
        every to: Size {
          if is_stretch(postings, cell_before, table, from, to) {
            cell == table.cell_before(from + at)
              and are_found(table, from, from + at, wanted, found)
          }
        }
      }
    }

    posting = postings.load_le32(posting_size * at)
    prove every table: Table {
      every from: Size {
        every to: Size {
          if is_stretch(postings, cell_before, table, from, to) {
            from + at < to
              and posting % 0x100_0000 == table.code_of(from + at)
              and cell + (Int(posting & 0xfff) - max_gap) == table.steps[from + at].cell
          }
        }
      }
    }

    cell = Bin.of(cell + (Int(posting & 0xfff) - max_gap)) else fail Damaged {}
    found[Int((posting >> 12) & 0xfff)] |= wanted.has(cell)
  }
}
