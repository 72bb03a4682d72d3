// The index file, which holds all that a search needs. It's read a block at a time, and no part is
// used before its checksum has been checked. Numbers are little-endian.
//
//   7 bytes     the signature
//   1 byte      the format's version
//   blocks      in the library's order, each with three parts: its pairs, records and names
//   directory   for each part of each block, 4 bytes for its size and 4 for its CRC-32
//   4 bytes     how many blocks there are
//   4 bytes     the CRC-32 of the directory and that number
import crc
import io
import ./bins { BinSet }
import ./block { Block }
import ./index_format { Damaged, TooLarge, Unreadable, signature }
import ./jobs
import ./pair_table { Wanted }
import ./shortlist { Id, Shortlist }
import ./sieve { Sieve }
import ./substance { ReferencePeak }

const version = 2
pub const header: List<u8> = concat([signature, [version]])
const listing_size = 24
const trailer_size = 8

// Keeps track of the blocks that have been written. `count` is how many substances they have.
pub type Writer {
  directory: List<u8> = [],
  pub readonly count: Int = 0,
  // This is the whole file's, once it's ended.
  pub readonly size: Int = header.size + trailer_size,
}

pub fn Writer.new() -> Writer { Writer {} }

// A block as it's written, and its line in the directory.
pub type Sealed { pub readonly bytes: List<u8>, count: u16, listing: List<u8> }

pub fn seal(take packed: Block) -> Sealed {
  Block { count, bytes, records_at, names_at } = take packed
  var listing = List<u8>()
  for part in [bytes[..records_at], bytes[records_at..names_at], bytes[names_at..]] {
    listing.put_le32(u32.of(part.size) else fail TooLarge {})
    listing.put_le32(crc.crc32(0, part))
  }

  Sealed { bytes, count, listing }
}

// The caller writes the block's bytes.
pub fn Writer.list(edit self, sealed: Sealed) {
  @directory.extend(sealed.listing)
  @count += sealed.count
  @size += sealed.bytes.size + listing_size
}

// Returns what follows the last block.
pub fn Writer.ending(self) -> List<u8> {
  var bytes = copy @directory
  bytes.put_le32(u32(@directory.size / listing_size))
  bytes.put_le32(crc.crc32(0, bytes))
  bytes
}

// Builds a whole index in memory.
pub type Builder {
  block_size: Size,
  bytes: List<u8> = header,
  writer: Writer = Writer.new(),
  unsealed: block.Builder = block.Builder.new(),
}

pub fn Builder.new(block_size: Size = 1024) -> Builder { Builder { block_size } }

pub fn Builder.add(edit self, name: Str, pattern: [ReferencePeak]) {
  @unsealed.add(name, pattern)
  if @unsealed.count() == @block_size { @end_block() }
}

pub fn Builder.finish(take self) -> List<u8> {
  if @unsealed.count() > 0 { @end_block() }
  @bytes.extend(@writer.ending())
  take @bytes
}

fn Builder.end_block(edit self) {
  sealed = seal(replace(edit @unsealed, block.Builder.new()).finish())
  @writer.list(sealed)
  @bytes.extend(sealed.bytes)
}

// Where an index's bytes are.
pub trait Source {
  size(self) -> Size

  // Returns how many bytes it read, which only falls short at the end.
  read_at(self, at: Int, edit into: [u8]) -> Int fails io.Error
}

type Part { at: Int, size: Size, checksum: u32 }
type Listing { pairs: Part, records: Part, names: Part }

pub type Index<S: Source> { source: S, blocks: List<Listing> }

pub fn open<S: Source>(take source: S) -> Index<S> {
  claim never panics

  size = source.size()
  var start = [u8(0); 8]
  if not start[..source.read_at(0, edit start)].starts_with(signature) {
    fail Unreadable.not_an_index
  }

  if size < header.size + trailer_size { fail Damaged {} }
  if start[signature.size] != version { fail Unreadable.other_version }

  trailer = read_exact(source, size - trailer_size, trailer_size)
  directory_size = Int(trailer.load_le32(0)) * listing_size
  directory_at = size - trailer_size - directory_size
  if directory_at < header.size { fail Damaged {} }
  directory = read_exact(source, directory_at, directory_size)
  if crc.crc32(crc.crc32(0, directory), trailer[..4]) != trailer.load_le32(4) { fail Damaged {} }

  Index { source, blocks: read_directory(directory, directory_at) }
}

// The blocks have to fill the file up to `end`, so that every byte is under a checksum.
fn read_directory(directory: [u8], end: Size) -> List<Listing> {
  claim never panics

  var blocks = List<Listing>(), rest = directory, at: Size = header.size
  while rest.size >= listing_size {
    pairs = Part { at, size: rest.load_le32(0), checksum: rest.load_le32(4) }
    records = Part { at: at + pairs.size, size: rest.load_le32(8), checksum: rest.load_le32(12) }
    names = Part {
      at: records.at + records.size,
      size: rest.load_le32(16),
      checksum: rest.load_le32(20),
    }

    blocks.push(Listing { pairs, records, names })
    at = Size.of(names.at + names.size) else fail Damaged {}
    rest = rest[listing_size..]
  }

  if at != end { fail Damaged {} }
  blocks
}

fn read_exact<S: Source>(source: S, at: Int, size: Size) -> List<u8> {
  var bytes = List.filled(size, u8(0))
  if source.read_at(at, edit bytes) != size { fail Damaged {} }
  bytes
}

// `bytes` are the file's from `at` on.
fn Part.checked(self, bytes: [u8], at: Int) -> [u8] {
  part = bytes.slice(@at - at, @at - at + @size) else fail Damaged {}
  if crc.crc32(0, part) != @checksum { fail Damaged {} }
  part
}

// Checks every byte of the index, and returns the first round's shortlists, in any order.
pub fn Index.shortlists(self, measured: BinSet, sieve: Sieve) -> List<Shortlist> {
  wanted = Wanted.of(measured)
  jobs.run(
    @blocks.size,
    @source.size(),
    (number, edit buffer) => @shortlist(number, wanted, sieve, edit buffer),
  )
}

// Calls `use` with the records that the list refers to.
pub inline fn Index.with_records<S: Source, R: Owned, E>(
  self,
  list: Shortlist,
  edit buffer: List<u8>,
  use: fn([u8]) -> R fails E | Damaged | io.Error,
) -> R {
  if list.kept is some(kept) { return use(kept) }

  part = @blocks[list.block].records
  @fill(edit buffer, part.at, part.size)
  use(part.checked(buffer, part.at))
}

fn Index.fill(self, edit buffer: List<u8>, at: Int, size: Size) {
  // Blocks are much the same size, so with a little to spare it seldom has to grow again.
  if buffer.size < size { buffer = List.filled(size + size / 16, u8(0)) }
  if @source.read_at(at, edit buffer[..size]) != size { fail Damaged {} }
}

fn Index.shortlist(
  self,
  number: Size,
  wanted: Wanted,
  sieve: Sieve,
  edit buffer: List<u8>,
) -> Shortlist {
  listing = @blocks[number]
  at = listing.pairs.at
  @fill(edit buffer, at, listing.pairs.size + listing.records.size + listing.names.size)

  pairs = listing.pairs.checked(buffer, at)
  records = listing.records.checked(buffer, at)
  _ = listing.names.checked(buffer, at)
  Shortlist.first(number, records, block.candidates(pairs, records, wanted), sieve)
}

// Checks every byte of the index, for a run that won't search it.
pub fn Index.check(self) {
  for listing in @blocks {
    for part in [listing.pairs, listing.records, listing.names] { _ = @read(part) }
  }
}

pub fn Index.name(self, id: Id) -> Text { block.name_at(@read(@blocks[id.block].names), id.place) }

fn Index.read(self, part: Part) -> List<u8> {
  bytes = read_exact(@source, part.at, part.size)
  _ = part.checked(bytes, part.at)
  bytes
}
