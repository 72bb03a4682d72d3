// Reads an index that the program's first version made. Nothing in it is unpacked until it's asked
// for. Fixed-width numbers are little-endian.
//
//   7 bytes     the signature
//   1 byte      the format's version
//   4 bytes     how many substances there are
//   4 bytes     the size of the records
//   records     one for each substance, in the library's order, which gives it its id
//   4 bytes     for each record, where it starts among the records, and then where the last ends
//   pair table  see old_pairs.stet
//   4 bytes     the CRC-32 of everything before it
//
// A record is its name's size as a varint, and the name. Then each peak has a varint for the gap
// from the spacing before it, or from 0, and a byte for its percent.
import bitset { BitSet }
import crc
import cursor
import ./bins { BinSet }
import ./index
import ./index_format { Damaged, Unreadable, signature }
import ./old_pairs
import ./peaks { Spacing }
import ./substance { Percent, ReferencePeak }

const version = 1
const count_at = 8
const records_size_at = 12
const header_size = 16
const checksum_size = 4

// A file whose checksum is right. Its parts are still checked as they're read.
pub type Index { pub readonly count: Size, file: List<u8>, offsets_at: Size, pairs_at: Size }
  claim header_size <= @offsets_at and @pairs_at == @offsets_at + 4 * (@count + 1)
  claim @pairs_at <= @file.size - checksum_size

fn Index.records(self) -> [u8] { @file[header_size..@offsets_at] }
fn Index.pairs(self) -> [u8] { @file[@pairs_at..@file.size - checksum_size] }

pub fn is_old(file: [u8]) -> Bool {
  file.starts_with(signature) and file.get(signature.size) == version
}

pub fn open(take file: List<u8>) -> Index {
  claim never panics

  if not file.starts_with(signature) { fail Unreadable.not_an_index }
  if file.size < header_size + checksum_size { fail Damaged {} }
  if file[signature.size] != version { fail Unreadable.other_version }
  end = file.size - checksum_size
  if crc.crc32(0, file[..end]) != file.load_le32(end) { fail Damaged {} }

  count = Int(file.load_le32(count_at))
  offsets_at = header_size + Int(file.load_le32(records_size_at))
  pairs_at = offsets_at + 4 * (count + 1)
  if pairs_at > end { fail Damaged {} }

  Index { count, file, offsets_at, pairs_at }
}

// Returns an index in today's format, of just the substances that have two key peaks in the
// `measured` bins, or that answer to one of the `known` names.
pub fn Index.excerpt(self, measured: BinSet, known: [List<u8>] = []) -> List<u8> {
  claim never panics

  var ids = @candidates(measured)
  for name in known {
    invariant every listed: Size {
      if ids.has(listed) { listed < @count }
    }

    for id in 0..@count {
      if substance.answers_to(@record(id).name, name) { ids.add(id) }
    }
  }

  var builder = index.Builder.new(), pattern = List<ReferencePeak>()
  for id in ids.iter() {
    @read_pattern(id, edit pattern)
    if pattern.size < 2 { fail Damaged {} }
    builder.add(@name(id), pattern)
  }

  builder.finish()
}

// Returns the ids of the substances that have two key peaks in the `measured` bins.
pub fn Index.candidates(self, measured: BinSet) -> BitSet {
  claim never panics
  claim if succeeds {
    every id: Size {
      if result.has(id) { id < @count }
    }
  }

  old_pairs.search(@pairs(), @count, measured)
}

fn Index.name(self, id: Size) -> Str {
  require id < @count
  claim never panics

  @record(id).name.utf8() else fail Damaged {}
}

// Replaces what's in `pattern`, so that one list can serve every candidate.
pub fn Index.read_pattern(self, id: Size, edit pattern: List<ReferencePeak>) {
  require id < @count
  claim never panics

  pattern.clear()
  var input = cursor.new(@record(id).packed_pattern), previous: Size = 0
  while not input.is_at_end() {
    (gap, byte) = (input.varint_size(), input.u8()) catch cursor.Error(_) { fail Damaged {} }
    spacing = Spacing.of(previous + gap) else fail Damaged {}
    pattern.push(ReferencePeak { spacing, percent: Percent.of(byte) else fail Damaged {} })
    previous = spacing
  }
}

type Record { name: [u8], packed_pattern: [u8] }

fn Index.record(self, id: Size) -> Record {
  require id < @count

  at = @offsets_at + 4 * id
  bytes = @records().slice(@file.load_le32(at), @file.load_le32(at + 4)) else fail Damaged {}
  var input = cursor.new(bytes)
  name = input.length_prefixed() catch cursor.Error(_) { fail Damaged {} }
  Record { name, packed_pattern: input.rest }
}
