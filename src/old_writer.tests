// Writes an index as the program's first version did, to test that those still open.
import crc
import cursor
import leb128
import ./bins { bin_count, bin_of }
import ./index_format { TooLarge, signature }
import ./peaks { Spacing }
import ./substance { Substance }

const version = 1
const count_at = 8
const records_size_at = 12
const header_size = 16

pub fn packed(library: [Substance]) -> List<u8> {
  var builder = Builder.new()
  for added in library { builder.add(added) }
  builder.finish()
}

type Builder {
  bytes: List<u8> = List.filled(header_size, u8(0)),  // The records are written after the header.
  offsets: List<u32> = [0],
  postings: List<Posting> = [],
}

fn Builder.new() -> Builder { Builder {} }
fn Builder.count(self) -> Int { @offsets.size - 1 }

fn Builder.add(edit self, added: Substance) {
  cursor.put_length_prefixed(edit @bytes, added.name)
  var previous = 0
  for peak in added.pattern {
    leb128.put(edit @bytes, u64(peak.spacing - previous))
    @bytes.push(u8(peak.percent))
    previous = peak.spacing
  }

  id = u32(@count())
  @offsets.push(u32.of(@bytes.size - header_size) else fail TooLarge {})
  add_pairs(edit @postings, id, substance.key_spacings(added.pattern))
}

fn Builder.finish(take self) -> List<u8> {
  count = @count()
  var bytes = take @bytes
  bytes[..signature.size].copy_from(signature)
  bytes[signature.size] = version
  bytes.store_le32(count_at, u32(count))
  bytes.store_le32(records_size_at, @offsets[count])
  for offset in @offsets { bytes.put_le32(offset) }
  bytes.extend(pack(take @postings))
  bytes.put_le32(crc.crc32(0, bytes))
  bytes
}

// One pair of one substance. The fields are narrow because a library has many of these.
pub type Posting { row: u16, cell: u16, id: u32 }

// Adds every pair among a substance's key peaks.
pub fn add_pairs(edit postings: List<Posting>, id: u32, keys: [Spacing]) {
  for at, first in keys {
    for second in keys[..at] {
      row = u16(bin_of(max(first, second)))
      cell = u16(bin_of(min(first, second)))
      postings.push(Posting { row, cell, id })
    }
  }
}

pub fn pack(take postings: List<Posting>) -> List<u8> {
  postings.sort_by_int(
    posting => (Int(posting.row) * bin_count + posting.cell) * (1 << 32) + posting.id
  )
  postings.dedup()
  pack_bins(
    postings,
    posting => posting.row,
    row => pack_bins(row, posting => posting.cell, pack_ids),
  )
}

inline fn pack_bins(
  sorted: [Posting],
  bin: fn(Posting) -> u16,
  contents: fn([Posting]) -> List<u8>,
) -> List<u8> {
  var packed = List<u8>(), previous = u16(0)
  for group in sorted.chunks_by(bin) {
    leb128.put(edit packed, bin(group[0]) - previous)
    cursor.put_length_prefixed(edit packed, contents(group))
    previous = bin(group[0])
  }

  packed
}

fn pack_ids(sorted: [Posting]) -> List<u8> {
  var packed = List<u8>(), previous = u32(0)
  for posting in sorted {
    leb128.put(edit packed, posting.id - previous)
    previous = posting.id
  }

  packed
}
