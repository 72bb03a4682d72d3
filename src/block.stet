// Some consecutive substances of a library, with a pair table of their own. A block is packed and
// searched by itself, so it stays in one core's cache.
//
// Its records are in runs of the same size, so that the processor can predict the loop over their
// slots. A run starts with two varints: how many slots each has, and how many there are.
// A record is:
//
//   2 bytes   the substance's place in the block, in the library's order
//   2 bytes   the total of its percents, or 65,535 if that's less
//   slots     see slots.stet
//
// The last run is followed by the padding that slots need.
//
// The names are in the library's order, each after its size as a varint.
import cursor
import leb128
import masks
import sorted/numbers
import ./bins { bin_count, bin_of }
import ./index_format { Damaged }
import ./pair_table { Posting, Wanted }
import ./slots { Slots, lanes, slot_size }
import ./substance { Keys, ReferencePeak, key_peak_count }

pub const max_substances = pair_table.max_records
const record_header_size = 4

// The bytes are its pairs, its records and then its names.
pub data Block { count: u16, bytes: List<u8>, records_at: Size, names_at: Size }

// A substance whose record is at `at` in its builder.
type Added { at: Size, size: Size, key_bins: [u16; key_peak_count], key_count: Size }
  claim 2 <= @key_count <= key_peak_count and every bin in @key_bins { bin < bin_count }

pub type Builder { added: List<Added> = [], records: List<u8> = [], names: List<u8> = [] }
  claim @added.size <= max_substances

pub fn Builder.new() -> Builder { Builder {} }
pub fn Builder.count(self) -> Size { @added.size }

// The pattern's peaks may be in any order.
pub simd fn Builder.add(edit self, name: Str, pattern: [ReferencePeak]) {
  require @count() < max_substances, pattern.size >= 2

  at = @records.size
  @records.put_le16(u16(@count()))
  @records.put_le16(u16(min(pattern.sum(peak => peak.percent), 0xffff)))
  _ = slots.pack(pattern, edit @records)

  keys = Keys.of(pattern)
  var key_bins = [u16(0); key_peak_count]
  for k in 0..key_peak_count {
    if keys.spacing(k) is some(spacing) { key_bins[k] = u16(bin_of(spacing)) }
  }

  key_count = min(pattern.size, key_peak_count)
  @added.push(Added { at, size: @records.size - at, key_bins, key_count })
  cursor.put_length_prefixed(edit @names, name)
}

pub fn Builder.finish(take self) -> Block {
  require @count() > 0

  var order = List.filled_by(@count(), place => @added[place].size * max_substances + place)
  numbers.sort_ints(edit order)
  @added = order.map(key => @added[key % max_substances])

  var postings = List<Posting>()
  postings.reserve_exact(@count() * key_peak_count * (key_peak_count - 1) / 2)
  for position, added in @added {
    pair_table.add_pairs(edit postings, u16(position), added.key_bins[..added.key_count])
  }

  var bytes = pair_table.pack(postings)
  records_at = bytes.size
  runs = @added.chunks_by(added => added.size)
  bytes.reserve_exact(2 * leb128.max_size * runs.size + @records.size + lanes + @names.size)
  for run in runs {
    leb128.put(edit bytes, u64((run[0].size - record_header_size) / slot_size))
    leb128.put(edit bytes, u64(run.size))
    for added in run { bytes.extend(@records[added.at..added.at + added.size]) }
  }

  bytes.grow_by(lanes, 0)
  names_at = bytes.size
  bytes.extend(@names)
  Block { count: u16(@count()), bytes, records_at, names_at }
}

// It has `count` slots, at `at` among the records. `total_percent` is no more than their total.
pub data Candidate { at: u32 = 0, count: u32 = 0, place: u16 = 0, total_percent: u16 = 0 }

pub inline fn Candidate.slots(self, records: [u8]) -> Slots { Slots.at(records, @at, @count) }

// Returns the substances that have two key peaks in the wanted bins.
pub simd fn candidates(pairs: [u8], records: [u8], wanted: Wanted) -> List<Candidate> {
  claim never panics
  claim if succeeds {
    every listed in result {
      listed.at + slot_size * Int(listed.count) + lanes <= records.size
    }
  }

  if records.size < lanes or u32.of(records.size) is none { fail Damaged {} }
  has_pair = pair_table.search(pairs, wanted)

  var found = List<Candidate>()
  found.reserve_exact(has_pair.count(is_found => is_found))
  var input = cursor.new(records[..records.size - lanes]), first: Size = 0
  while not input.is_at_end() {
    (count, length) = (input.varint_size(), input.varint_size()) catch cursor.Error(_) {
      fail Damaged {}
    }

    if count > records.size or length > max_substances - first { fail Damaged {} }
    size = record_header_size + slot_size * count
    run_at = input.position()
    _ = input.bytes(length * size) catch cursor.Error(_) { fail Damaged {} }

    for done in 0..length by 64 {
      var mask = masks.bitmask_x64(k => has_pair[first + done + k])
      while masks.first_set_bit(mask) < min(length - done, 64) {
        at = run_at + (done + masks.first_set_bit(mask)) * size
        mask = masks.clear_first_set_bit(mask)
        found.push(Candidate {
          at: u32(at + record_header_size),
          count: u32(count),
          place: records.load_le16(at),
          total_percent: records.load_le16(at + 2),
        })
      }
    }

    first += length
  }

  found
}

pub fn name_at(names: [u8], place: u16) -> Text {
  claim never panics

  var input = cursor.new(names)
  name = {
    for _ in 0..Int(place) { _ = input.length_prefixed() }
    input.length_prefixed()
  } catch cursor.Error(_) {
    fail Damaged {}
  }

  name.utf8() else fail Damaged {}
}
