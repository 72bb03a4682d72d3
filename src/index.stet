// The index file, which holds all that a search needs. It's read a block at a time, and no part is
// used before its checksum has been checked. Numbers are little-endian.
//
//   7 bytes     the signature
//   1 byte      the format's version
//   blocks      in the library's order, each with three parts: its pairs, records and names
//   directory   for each part of each block, 4 bytes for its size and 4 for its CRC-32
//   4 bytes     how many blocks there are
//   4 bytes     the CRC-32 of the directory and that number
part proofs/index

import cores
import crc
import io
import ./bins { BinSet, bin_of }
import ./block { Block }
import ./index_format { Damaged, TooLarge, Unreadable, signature }
import ./jobs { Share }
import ./pair_table { Wanted }
import ./peaks { Spacing }
import ./rules { Stage }
import ./shortlist { Id, Shortlist, Sought, is_allowed, is_on }
import ./sieve { Sieve }
import ./substance { ReferencePeak }

const version = 2
pub const header: List<u8> = concat([signature, [version]])
const listing_size = 24
const trailer_size = 8

// Keeps track of the blocks that have been written. `count` is how many substances they have.
pub type Writer {
  directory: List<u8> = [],
  pub readonly count: Int = 0,
  // This is the whole file's, once it's ended.
  pub readonly size: Int = header.size + trailer_size,
}

pub fn Writer.new() -> Writer { Writer {} }

// A block as it's written, and its line in the directory.
pub type Sealed { pub readonly bytes: List<u8>, count: u16, listing: List<u8> }
  claim @listing.size == listing_size

pub fn seal(take packed: Block) -> Sealed {
  claim if succeeds { result.count == (old packed).count }

  Block { count, bytes, records_at, names_at } = take packed
  var listing = List<u8>()
  for part in [bytes[..records_at], bytes[records_at..names_at], bytes[names_at..]] {
    listing.put_le32(u32.of(part.size) else fail TooLarge {})
    listing.put_le32(crc.crc32(0, part))
  }

  Sealed { bytes, count, listing }
}

// The caller writes the block's bytes.
pub inline fn Writer.list(edit self, sealed: Sealed) {
  @directory.extend(sealed.listing)
  @count += sealed.count
  @size += sealed.bytes.size + listing_size
}

// Returns what follows the last block.
pub fn Writer.ending(self) -> List<u8> {
  var bytes = copy @directory
  bytes.put_le32(u32.of(@directory.size / listing_size) else fail TooLarge {})
  bytes.put_le32(crc.crc32(0, bytes))
  bytes
}

type BlockSize = Int where 1 <= it <= block.max_substances

// Puts substances into blocks, and seals each block as it fills.
pub type Filler { block_size: BlockSize, unsealed: block.Builder = block.Builder.new() }
  claim @unsealed.count() < @block_size

pub fn Filler.new(block_size: BlockSize) -> Filler { Filler { block_size } }

// Returns the substance's block, if that's now full.
pub inline fn Filler.add(edit self, name: Str, pattern: [ReferencePeak]) -> Sealed? {
  require pattern.size >= 2

  @unsealed.add(name, pattern)
  if @unsealed.count() < @block_size { none } else { seal_and_restart(edit @unsealed) }
}

// Returns a block of the substances that aren't in one yet, if there are any.
pub inline fn Filler.flush(edit self) -> Sealed? {
  if @unsealed.count() == 0 { none } else { seal_and_restart(edit @unsealed) }
}

fn seal_and_restart(edit unsealed: block.Builder) -> Sealed {
  seal(replace(edit unsealed, block.Builder.new()).finish())
}

// `identify` is proved never to panic, and it builds an index from an old one. That proof allows
// for three bridges at every posting, so it needs smaller blocks than a saved index has. Those are
// safe too, for the reason that pair_table.stet gives at `max_records`.
const builder_block_size = 1024
type BuilderBlockSize = Int where 1 <= it <= builder_block_size

// Builds a whole index in memory.
pub type Builder { filler: Filler, bytes: List<u8> = header, writer: Writer = Writer.new() }
  claim @filler.block_size <= builder_block_size
  claim @writer.size == @bytes.size + @writer.directory.size + trailer_size
  claim 0 <= listing_size * @writer.count <= builder_block_size * @writer.directory.size

pub fn Builder.new(block_size: BuilderBlockSize = builder_block_size) -> Builder {
  Builder { filler: Filler.new(block_size) }
}

pub fn Builder.add(edit self, name: Str, pattern: [ReferencePeak]) {
  require pattern.size >= 2
  claim never panics

  if @filler.add(name, pattern) is some(sealed) { @append(sealed) }
}

pub fn Builder.finish(take self) -> List<u8> {
  claim never panics

  if @filler.flush() is some(sealed) { @append(sealed) }
  ending = @writer.ending()
  var bytes = take @bytes
  bytes.extend(ending)
  bytes
}

fn Builder.append(edit self, sealed: Sealed) {
  proved require sealed.count <= builder_block_size

  @writer.list(sealed)
  @bytes.extend(sealed.bytes)
}

// Where an index's bytes are.
pub trait Source {
  size(self) -> Size

  // All of the bytes, if they can't change. Another program might change a file's.
  contents(self) -> ProofOnly<List<u8>?>

  // Returns how many bytes it read, which only falls short at the end.
  read_at(self, at: Size, edit into: [u8]) -> Int fails io.Error
    claim if succeeds { 0 <= result <= into.size }
    claim if succeeds and @contents() is some(contents) and result > 0 {
      at + result <= contents.size and into[..result] == contents[at..at + result]
    }
}

type Part { at: Size, size: u32, checksum: u32 }

type Listing { pairs: Part, records: Part, names: Part }
  claim @records.at == @pairs.at + @pairs.size and @names.at == @records.at + @records.size

pub type Index<S: Source> { source: S, blocks: List<Listing> }

pub spec fn Index.contents(self) -> List<u8>? { @source.contents() }

spec fn Part.within(self, contents: [u8]) -> [u8] { contents.slice(@at, @at + @size) else [] }

// The directory lists a block that was packed with this substance.
pub spec fn Index.has(self, contents: [u8], sought: Sought) -> Bool {
  @blocks.get(sought.id.block) is some(listing)
    and block.holds(
      listing.pairs.within(contents),
      listing.records.within(contents),
      sought.id.place,
      sought.pattern,
    )
}

pub spec fn Index.name_of(self, contents: [u8], id: Id) -> [u8]? {
  block.name_in((try @blocks.get(id.block)).names.within(contents), id.place)
}

// The ids are those of all its substances that answer to the name, and no others.
pub spec fn Index.are_answering(self, contents: [u8], ids: Set<Id>, name: [u8]) -> Bool {
  every id: Id {
    ids.has(id) == (@name_of(contents, id) is some(whole) and substance.is_name_for(whole, name))
  }
}

// The list is of one of its blocks.
pub spec fn Index.owns(self, list: Shortlist) -> Bool {
  list.block < @blocks.size
    and (list.kept is not none or list.records.size == @blocks[list.block].records.size)
}

// Reading the list's block again would give the bytes that it refers to.
pub spec fn Index.is_current(self, contents: [u8], list: Shortlist) -> Bool {
  list.block < @blocks.size
    and (list.kept is not none or list.records == @blocks[list.block].records.within(contents))
}

// Every substance in the index that could be proposed at this stage is on one of the lists.
pub spec fn Index.hides_none(self, contents: [u8], lists: [Shortlist], stage: Stage) -> Bool {
  (every list in lists { @is_current(contents, list) }) and every sought: Sought {
    if @has(contents, sought) and is_allowed(sought, stage) { is_on(lists, sought) }
  }
}

pub fn open<S: Source>(take source: S) -> Index<S> {
  claim never panics
  claim if succeeds { result.contents() == (old source).contents() }

  size = source.size()
  var start = [u8(0); 8]
  if not start[..source.read_at(0, edit start)].starts_with(signature) {
    fail Unreadable.not_an_index
  }

  if size < header.size + trailer_size { fail Damaged {} }
  if start[signature.size] != version { fail Unreadable.other_version }

  trailer = read_exact(source, size - trailer_size, trailer_size)
  directory_size = Int(trailer.load_le32(0)) * listing_size
  directory_at = size - trailer_size - directory_size
  if directory_at < header.size { fail Damaged {} }
  directory = read_exact(source, directory_at, directory_size)
  if crc.crc32(crc.crc32(0, directory), trailer[..4]) != trailer.load_le32(4) { fail Damaged {} }

  Index { source, blocks: read_directory(directory, directory_at) }
}

// The blocks have to fill the file up to `end`, so that every byte is under a checksum.
fn read_directory(directory: [u8], end: Size) -> List<Listing> {
  claim never panics

  var blocks = List<Listing>(), rest = directory, at: Size = header.size
  while rest.size >= listing_size {
    pairs = Part { at, size: rest.load_le32(0), checksum: rest.load_le32(4) }
    records = Part { at: pairs.end(), size: rest.load_le32(8), checksum: rest.load_le32(12) }
    names = Part { at: records.end(), size: rest.load_le32(16), checksum: rest.load_le32(20) }

    blocks.push(Listing { pairs, records, names })
    at = names.end()
    rest = rest[listing_size..]
  }

  if at != end { fail Damaged {} }
  blocks
}

fn Part.end(self) -> Size { Size.of(@at + @size) else fail Damaged {} }

fn read_exact<S: Source>(source: S, at: Size, size: Size) -> List<u8> {
  var bytes = List.filled(size, u8(0))
  if source.read_at(at, edit bytes) != size { fail Damaged {} }
  bytes
}

// `bytes` are the file's from `at` on.
fn Part.checked(self, bytes: [u8], at: Size) -> [u8] {
  claim if succeeds {
    at <= @at and @at - at + @size <= bytes.size and result == bytes[@at - at..@at - at + @size]
  }

  part = bytes.slice(@at - at, @at - at + @size) else fail Damaged {}
  if crc.crc32(0, part) != @checksum { fail Damaged {} }
  part
}

// Checks every byte of the index, and returns the first round's shortlists.
pub fn Index.shortlists(self, measured: BinSet, sieve: Sieve) -> List<Shortlist> {
  proved require is_first_round(measured, sieve.stage)
  claim never panics
  claim if succeeds {
    every list in result { @owns(list) }
  }

  claim if succeeds and @contents() is some(contents) { @hides_none(contents, result, sieve.stage) }

  wanted = Wanted.of(measured)
  shares = jobs.shares(@blocks.size, @source.size())
  found = @shortlists_by_share(shares, wanted, sieve)
  spec by_share = found
  lists = jobs.joined(found)

  // These steps aren't needed, but they spare the prover a long search.
  proof owns_all(self, by_share, lists)
  proof if @contents() is some(contents) {
    covers_every_block(self, contents, shares, by_share, lists, sieve.stage)
  }

  lists
}

fn Index.shortlists_by_share(
  self,
  shares: [Share],
  wanted: Wanted,
  sieve: Sieve,
) -> List<List<Shortlist>> {
  proved require is_first_round(wanted.bins, sieve.stage)
  proved require every share in shares { share.from <= share.to <= @blocks.size }
  claim if succeeds {
    result.size == shares.size
      and every at in 0..shares.size { @are_shortlists_of(shares[at], result[at], sieve.stage) }
  }

  cores.map(shares, share => @shortlists_in(share, wanted, sieve))
}

// Nothing is explained yet, and the bins have every spacing that matches.
spec fn is_first_round(measured: BinSet, stage: Stage) -> Bool {
  stage.unexplained == stage.measured and every spacing: Spacing {
    if stage.is_measured(spacing) { measured.has(bin_of(spacing)) }
  }
}

fn Index.shortlists_in(self, share: Share, wanted: Wanted, sieve: Sieve) -> List<Shortlist> {
  proved require is_first_round(wanted.bins, sieve.stage) and share.from <= share.to <= @blocks.size
  claim if succeeds { @are_shortlists_of(share, result, sieve.stage) }

  var lists = List<Shortlist>(), buffer = List<u8>()
  for number in share.from..share.to { lists.push(@shortlist(number, wanted, sieve, edit buffer)) }

  lists
}

// Calls `use` with the records that the list refers to.
pub inline fn Index.with_records<S: Source, R: Owned, E>(
  self,
  list: Shortlist,
  edit buffer: List<u8>,
  use: fn([u8]) -> R fails E | Damaged | io.Error,
) -> R {
  if list.kept is some(kept) { return use(kept) }

  part = @blocks[list.block].records
  @fill(edit buffer, part.at, part.size)
  use(part.checked(buffer, part.at))
}

fn Index.fill(self, edit buffer: List<u8>, at: Size, size: Size) {
  proved require size <= 3 * u32.max_value()
  claim if succeeds { buffer.size >= size }
  claim if succeeds and @contents() is some(contents) and size > 0 {
    at + size <= contents.size and buffer[..size] == contents[at..at + size]
  }

  // Blocks are much the same size, so with a little to spare it seldom has to grow again.
  if buffer.size < size { buffer = List.filled(size + size / 16, u8(0)) }
  if @source.read_at(at, edit buffer[..size]) != size { fail Damaged {} }
}

fn Index.shortlist(
  self,
  number: Size,
  wanted: Wanted,
  sieve: Sieve,
  edit buffer: List<u8>,
) -> Shortlist {
  proved require is_first_round(wanted.bins, sieve.stage) and number < @blocks.size
  claim never panics
  claim if succeeds { @owns(result) }
  claim if succeeds and @contents() is some(contents) {
    @is_shortlist_of(contents, number, result, sieve.stage)
  }

  listing = @blocks[number]
  at = listing.pairs.at
  @fill(edit buffer, at, Int(listing.pairs.size) + listing.records.size + listing.names.size)

  pairs = listing.pairs.checked(buffer, at)
  records = listing.records.checked(buffer, at)
  _ = listing.names.checked(buffer, at)
  prove if @contents() is some(contents) {
    pairs == listing.pairs.within(contents) and records == listing.records.within(contents)
  }

  prove every sought: Sought {
    if is_allowed(sought, sieve.stage) { block.has_wanted_pair(sought.pattern, wanted.bins) }
  } by {
    has_pair_of_bins(wanted.bins, sieve.stage, sought.pattern)
  }

  Shortlist.first(number, records, block.candidates(pairs, records, wanted), sieve)
}

// Checks every byte of the index, for a run that won't search it.
pub fn Index.check(self) {
  claim never panics

  for listing in @blocks {
    for part in [listing.pairs, listing.records, listing.names] { _ = @read(part) }
  }
}

pub spec fn Index.has_block(self, number: Int) -> Bool { number < @blocks.size }

pub fn Index.name(self, id: Id) -> Text {
  proved require @has_block(id.block)
  claim never panics
  claim if succeeds and @contents() is some(contents) {
    @name_of(contents, id) == some(result.bytes)
  }

  block.name_at(@read(@blocks[id.block].names), id.place)
}

// Returns every substance that answers to the name, whatever its peaks.
pub fn Index.answering(self, name: [u8]) -> Set<Id> {
  claim never panics
  claim if succeeds and @contents() is some(contents) { @are_answering(contents, result, name) }

  var ids = Set<Id>(), buffer = List<u8>()
  for number, listing in @blocks {
    invariant if @contents() is some(contents) {
      every id: Id {
        ids.has(id)
          == (id.block < number
            and block.answers_at(@blocks[id.block].names.within(contents), id.place, name))
      }
    }

    @fill(edit buffer, listing.names.at, listing.names.size)
    names = listing.names.checked(buffer, listing.names.at)
    places = block.places_answering(names, name)
    spec before = ids
    for done, place in places {
      invariant every id: Id {
        ids.has(id) == (before.has(id) or (id.block == number and places[..done].has(id.place)))
      }

      ids.add(Id { block: number, place })
    }
  }

  ids
}

fn Index.read(self, part: Part) -> List<u8> {
  bytes = read_exact(@source, part.at, part.size)
  _ = part.checked(bytes, part.at)
  bytes
}
