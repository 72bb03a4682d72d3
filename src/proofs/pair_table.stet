// What a pair table's bytes mean, and why packing and searching lose no posting.
part of pair_table

// ## The counting sort

spec fn is_in_order(keys: [u16]) -> Bool {
  every later in 0..keys.size {
    every earlier in 0..later { keys[earlier] <= keys[later] }
  }
}

spec fn count_in(keys: [u16], key: Int) -> Int { keys.count(bin => bin == key) }
spec fn count_below(keys: [u16], key: Int) -> Int { keys.count(bin => bin < key) }

// Where the sort puts an item.
spec fn place_of(keys: [u16], at: Int) -> Int {
  require 0 <= at < keys.size

  count_below(keys, keys[at]) + count_in(keys[..at], keys[at])
}

proof fn counts_add_up(keys: [u16], key: Int) {
  claim count_below(keys, key + 1) == count_below(keys, key) + count_in(keys, key)
}

proof fn bins_are_apart(keys: [u16], low: Int, high: Int) {
  require low < high
  claim count_below(keys, low) + count_in(keys, low) <= count_below(keys, high)
}

proof fn places_differ(keys: [u16], earlier: Int, at: Int) {
  require 0 <= earlier < at < keys.size
  claim place_of(keys, earlier) != place_of(keys, at)

  if keys[earlier] < keys[at] { bins_are_apart(keys, keys[earlier], keys[at]) }
  if keys[at] < keys[earlier] { bins_are_apart(keys, keys[at], keys[earlier]) }
}

proof fn place_is_free(keys: [u16], at: Int) {
  require 0 <= at < keys.size
  claim place_of(keys, at) < keys.size by { counts_add_up(keys, keys[at]) }
  claim every earlier in 0..at { place_of(keys, earlier) != place_of(keys, at) } by {
    places_differ(keys, earlier, at)
  }

  claim every key in 0..bin_count {
    not (count_below(keys, key)
      <= place_of(keys, at)
      < count_below(keys, key) + count_in(keys[..at], key))
  } by {
    if key < keys[at] { bins_are_apart(keys, key, keys[at]) }
  }
}

// Each place below `key`'s is in the stretch of the bin that it has.
proof fn fills_below(keys: [u16], sorted: [u16], key: Int) {
  require 0 <= key <= bin_count, is_filled(keys, sorted)
  claim every place in 0..count_below(keys, key) {
    count_below(keys, sorted[place])
      <= place
      < count_below(keys, sorted[place]) + count_in(keys, sorted[place])
  }

  if key > 0 { fills_below(keys, sorted, key - 1) }
}

spec fn is_filled(keys: [u16], sorted: [u16]) -> Bool {
  sorted.size == keys.size and every key in 0..bin_count {
    every place in count_below(keys, key)..count_below(keys, key) + count_in(keys, key) {
      place < sorted.size and sorted[place] == key
    }
  }
}

proof fn fills_in_order(keys: [u16], sorted: [u16]) {
  require is_filled(keys, sorted), every bin in keys { bin < bin_count }
  claim is_in_order(sorted)

  fills_below(keys, sorted, bin_count)
}

// ## A table before it's packed

spec fn cell_before(first_row: Int, steps: [Step], at: Int) -> Int {
  if 0 < at <= steps.size { steps[at - 1].cell } else { first_row }
}

spec fn Table.cell_before(self, at: Int) -> Int { cell_before(@first_row, @steps, at) }

spec fn are_close(from: Int, steps: [Step]) -> Bool {
  every at, step in steps { (step.cell - cell_before(from, steps, at)).abs() <= max_gap }
}

spec fn is_laid_out(first_row: Int, starts: [Size], steps: [Step]) -> Bool {
  are_close(first_row, steps) and every row, start in starts {
    start <= steps.size and every earlier in 0..row { starts[earlier] <= start }
  }
}

spec fn row_start(starts: [Size], steps: [Step], row: Int) -> Int {
  starts.get(max(row, 0)) else steps.size
}

spec fn start_of(table: Table, bin: Int) -> Int {
  row_start(table.starts, table.steps, bin - table.first_row)
}

spec fn is_listed(first_row: Int, starts: [Size], steps: [Step], posting: Posting) -> Bool {
  row = posting.row - first_row
  0 <= row < starts.size and any at, step in steps {
    starts[row] <= at < row_start(starts, steps, row + 1)
      and step.cell == posting.cell
      and step.position == posting.position
  }
}

// ## Its bytes

spec fn le16_at(bytes: [u8], at: Int) -> Int {
  if 0 <= at and at + 2 <= bytes.size { bytes[at] + 256 * bytes[at + 1] } else { -1 }
}

spec fn le24_at(bytes: [u8], at: Int) -> Int {
  if 0 <= at and at + 3 <= bytes.size {
    bytes[at] + 256 * bytes[at + 1] + 65_536 * bytes[at + 2]
  } else {
    -1
  }
}

spec fn Table.postings_at(self) -> Int { header_size + row_size * (@starts.size + 1) }

spec fn has_header(packed: [u8], table: Table) -> Bool {
  le16_at(packed, 0) == table.first_row and le16_at(packed, 2) == table.starts.size
}

spec fn has_row(packed: [u8], table: Table, row: Int) -> Bool {
  start = row_start(table.starts, table.steps, row)
  le16_at(packed, header_size + row_size * row) == start
    and le16_at(packed, header_size + row_size * row + 2) == table.cell_before(start)
}

spec fn Table.code_of(self, at: Int) -> Int {
  require 0 <= at < @steps.size

  @steps[at].position * 0x1000 + @steps[at].cell - @cell_before(at) + max_gap
}

spec fn has_step(packed: [u8], table: Table, at: Int) -> Bool {
  0 <= at < table.steps.size
    and le24_at(packed, table.postings_at() + posting_size * at) == table.code_of(at)
}

spec fn is_packed(packed: [u8], table: Table) -> Bool {
  packed.size == table.postings_at() + posting_size * table.steps.size + 1
    and has_header(packed, table)
    and (every row in 0..table.starts.size + 1 { has_row(packed, table, row) })
    and every at in 0..table.steps.size { has_step(packed, table, at) }
}

// ## A search

// The bytes are those of the steps from `from` to `to`, and one more.
spec fn is_stretch(bytes: [u8], cell: Int, table: Table, from: Int, to: Int) -> Bool {
  0 <= from <= to <= table.steps.size
    and cell == table.cell_before(from)
    and bytes.size == posting_size * (to - from) + 1
    and every at in 0..to - from {
      le24_at(bytes, posting_size * at) == table.code_of(from + at)
    }
}

proof fn cuts_stretch(packed: [u8], table: Table, from: Int, to: Int) {
  require is_packed(packed, table), 0 <= from <= to <= table.steps.size

  spec bytes =
    packed[table.postings_at() + posting_size * from..table.postings_at() + posting_size * to + 1]
  claim is_stretch(bytes, table.cell_before(from), table, from, to)
}

spec fn are_found(table: Table, from: Int, to: Int, wanted: BinSet, found: Found) -> Bool {
  every at, step in table.steps {
    if from <= at < to and wanted.has(step.cell) { found[Int(step.position)] }
  }
}
