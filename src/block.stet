// Some consecutive substances of a library, with a pair table of their own. A block is packed and
// searched by itself, so it stays in one core's cache.
//
// Its records are in runs of the same size, so that the processor can predict the loop over their
// slots. A run starts with two varints: how many bytes of slots each has, and how many there are.
// A record is:
//
//   2 bytes   the substance's place in the block, in the library's order
//   2 bytes   the total of its percents, or 65,535 if that's less
//   slots     see slots.stet
//
// The names are in the library's order, each after its size as a varint.
import cursor
import leb128
import ./bins { BinSet, bin_of }
import ./index_format { Damaged, TooLarge }
import ./pair_table { Posting }
import ./shortlist { Candidate }
import ./slots
import ./substance { ReferencePeak }

// Even if all their pairs are in one row, its 16 bits can count them.
pub const max_substances = 8192
const record_header_size = 4

pub data Block { count: u16, pairs: List<u8>, records: List<u8>, names: List<u8> }

// A substance whose record is at `at` in its builder.
type Added { at: Size, size: Size, keys: List<u16> }

pub type Builder { added: List<Added> = [], records: List<u8> = [], names: List<u8> = [] }

pub fn Builder.new() -> Builder { Builder {} }
pub fn Builder.count(self) -> Size { @added.size }

pub fn Builder.add(edit self, name: Str, pattern: [ReferencePeak]) {
  require @count() < max_substances

  at = @records.size
  @records.put_le16(u16(@count()))
  @records.put_le16(u16(min(pattern.sum(peak => peak.percent), 0xffff)))
  slots.pack(pattern, edit @records)
  keys = substance.key_spacings(pattern).map(key => u16(bin_of(key)))
  @added.push(Added { at, size: @records.size - at, keys })
  cursor.put_length_prefixed(edit @names, name)
}

pub fn Builder.finish(take self) -> Block {
  count = u16(@count())
  @added.sort_by_int(added => added.size)
  var records = List<u8>(), postings = List<Posting>()
  for run in @added.chunks_by(added => added.size) {
    leb128.put(edit records, u64(run[0].size - record_header_size))
    leb128.put(edit records, u64(run.size))
    for added in run { records.extend(@records[added.at..added.at + added.size]) }
  }

  if u32.of(records.size + @names.size) is none { fail TooLarge {} }
  for position, added in @added {
    pair_table.add_pairs(edit postings, u16(position), added.keys)
  }

  Block { count, pairs: pair_table.pack(postings, count), records, names: take @names }
}

// Returns the substances that have two key peaks in the `measured` bins.
pub fn candidates(count: u16, pairs: [u8], records: [u8], measured: BinSet) -> List<Candidate> {
  tested claim never panics

  if u32.of(records.size) is none { fail Damaged {} }
  has_pair = pair_table.search(pairs, count, measured)

  // Every record is written here, and the next overwrites it unless it has a pair.
  var found = List.filled(has_pair.size, Candidate { at: 0, size: 0, place: 0, total_percent: 0 })
  var input = cursor.new(records), position: Size = 0, found_count: Size = 0
  while not input.is_at_end() {
    (size, length) = (input.varint_size(), input.varint_size()) catch cursor.Error(_) {
      fail Damaged {}
    }

    if size > records.size or length > has_pair.size - position { fail Damaged {} }
    var at = input.position()
    _ = input.bytes(length * (record_header_size + size)) catch cursor.Error(_) { fail Damaged {} }
    for is_found in has_pair[position..position + length] {
      found[found_count] = Candidate {
        at: u32(at + record_header_size),
        size: u32(size),
        place: records.load_le16(at),
        total_percent: records.load_le16(at + 2),
      }

      found_count += Int(is_found)
      at += record_header_size + size
    }

    position += length
  }

  if position != has_pair.size { fail Damaged {} }
  found.truncate(found_count)
  found
}

pub fn name_at(names: [u8], place: u16) -> Text {
  tested claim never panics

  var input = cursor.new(names)
  name = {
    for _ in 0..Int(place) { _ = input.length_prefixed() }
    input.length_prefixed()
  } catch cursor.Error(_) {
    fail Damaged {}
  }

  name.utf8() else fail Damaged {}
}
