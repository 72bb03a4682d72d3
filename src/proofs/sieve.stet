// Why a pattern's weight leaves out none of its peaks.
part of sieve

proof fn looks_up_entries(tables: Tables, any_code: u16) {
  spec code = any_code / codes_per_mark * codes_per_mark
  claim tables.has(any_code)
    == ((tables.marks[row_of(code, marks_bit)][lane_of(code)] & mark_of(u8.wrap(code))) != 0
      and tables.strengths[row_of(code, strengths_bit)][lane_of(code)] != 0)
}

spec fn Tables.percent_in(self, packed: Slots, from: Int, to: Int) -> Int {
  range_list(from, to).sum(at => packed.marked_percent(at, code => @has(code)))
}

proof fn adds_row(tables: Tables, packed: Slots, done: Int, percents: Row, end: Int) {
  require 0 <= done < packed.count, 0 <= end <= lanes
  require every k in 0..lanes {
    percents[k] == packed.marked_percent(done + k, code => tables.has(code))
  }

  claim tables.percent_in(packed, 0, min(done + end, packed.count))
    == tables.percent_in(packed, 0, done) + percents[..end].sum()

  if end > 0 { adds_row(tables, packed, done, percents, end - 1) }
}
