// Some consecutive substances of a library, with a pair table of their own. A block is packed and
// searched by itself, so it stays in one core's cache.
//
// Its records are in runs of the same size, so that the processor can predict the loop over their
// slots. A run starts with two varints: how many bytes of slots each has, and how many there are.
// A record is:
//
//   2 bytes   the substance's place in the block, in the library's order
//   2 bytes   the total of its percents, or 65,535 if that's less
//   slots     see slots.stet
//
// The names are in the library's order, each after its size as a varint.
import cursor
import leb128
import masks
import ./bins { bin_of }
import ./index_format { Damaged }
import ./pair_table { Posting, Wanted }
import ./slots
import ./substance { Keys, ReferencePeak, key_peak_count }

pub const max_substances = pair_table.max_records
const record_header_size = 4

// The bytes are its pairs, its records and then its names.
pub data Block { count: u16, bytes: List<u8>, records_at: Size, names_at: Size }

// A substance whose record is at `at` in its builder.
type Added { at: Size, size: Size, key_bins: [u16; key_peak_count], key_count: Size }

pub type Builder { added: List<Added> = [], records: List<u8> = [], names: List<u8> = [] }

pub fn Builder.new() -> Builder { Builder {} }
pub fn Builder.count(self) -> Size { @added.size }

// The pattern's peaks may be in any order.
pub fn Builder.add(edit self, name: Str, pattern: [ReferencePeak]) {
  require @count() < max_substances, pattern.size >= 2

  at = @records.size
  @records.put_le16(u16(@count()))
  @records.put_le16(u16(min(pattern.sum(peak => peak.percent), 0xffff)))
  slots.pack(pattern, edit @records)

  keys = Keys.of(pattern)
  var key_bins = [u16(0); key_peak_count]
  for k in 0..key_peak_count {
    if keys.spacing(k) is some(spacing) { key_bins[k] = u16(bin_of(spacing)) }
  }

  key_count = min(pattern.size, key_peak_count)
  @added.push(Added { at, size: @records.size - at, key_bins, key_count })
  cursor.put_length_prefixed(edit @names, name)
}

pub fn Builder.finish(take self) -> Block {
  require @count() > 0

  @added.sort_by_int(added => added.size)
  var postings = List<Posting>()
  for position, added in @added {
    pair_table.add_pairs(edit postings, u16(position), added.key_bins[..added.key_count])
  }

  var bytes = List<u8>()
  pair_table.pack(postings, edit bytes)
  records_at = bytes.size
  runs = @added.chunks_by(added => added.size)
  bytes.reserve_exact(2 * leb128.max_size * runs.size + @records.size + @names.size)
  for run in runs {
    leb128.put(edit bytes, u64(run[0].size - record_header_size))
    leb128.put(edit bytes, u64(run.size))
    for added in run { bytes.extend(@records[added.at..added.at + added.size]) }
  }

  names_at = bytes.size
  bytes.extend(@names)
  Block { count: u16(@count()), bytes, records_at, names_at }
}

// `at` is where its slots are among the records. `total_percent` is no more than their total.
pub data Candidate { at: u32, slots: [u8], place: u16, total_percent: u16 }

// Calls `visit` with each substance that has two key peaks in the wanted bins.
pub inline fn each_candidate(pairs: [u8], records: [u8], wanted: Wanted, visit: fn(Candidate)) {
  if u32.of(records.size) is none { fail Damaged {} }
  found = pair_table.search(pairs, wanted)

  var input = cursor.new(records), first: Size = 0
  while not input.is_at_end() {
    (slots_size, length) = (input.varint_size(), input.varint_size()) catch cursor.Error(_) {
      fail Damaged {}
    }

    if slots_size > records.size or length > max_substances - first { fail Damaged {} }
    size = record_header_size + slots_size
    run_at = input.position()
    _ = input.bytes(length * size) catch cursor.Error(_) { fail Damaged {} }

    for done in 0..length by 64 {
      var mask =
        masks.bitmask_x64(k => found[first + done + k]) & (~u64(0) >> max(done + 64 - length, 0))
      while mask != 0 {
        at = run_at + (done + masks.first_set_bit(mask)) * size
        mask = masks.clear_first_set_bit(mask)
        record = records[at..at + size]
        visit(Candidate {
          at: u32(at + record_header_size),
          slots: record[record_header_size..],
          place: record.load_le16(0),
          total_percent: record.load_le16(2),
        })
      }
    }

    first += length
  }
}

pub fn name_at(names: [u8], place: u16) -> Text {
  tested claim never panics

  var input = cursor.new(names)
  name = {
    for _ in 0..Int(place) { _ = input.length_prefixed() }
    input.length_prefixed()
  } catch cursor.Error(_) {
    fail Damaged {}
  }

  name.utf8() else fail Damaged {}
}
