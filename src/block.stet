// Some consecutive substances of a library, with a pair table of their own. A block is packed and
// searched by itself, so it stays in one core's cache.
//
// Its records are in runs of the same size, so that the processor can predict the loop over their
// slots. A run starts with two varints: how many slots each has, and how many there are.
// A record is:
//
//   2 bytes   the substance's place in the block, in the library's order
//   2 bytes   the total of its percents, or 65,535 if that's less
//   slots     see slots.stet
//
// The last run is followed by the padding that slots need.
//
// The names are in the library's order, each after its size as a varint.
part proofs/block

import cursor
import leb128
import masks
import sorted/numbers
import ./bins { Bin, BinSet, bin_count, bin_of }
import ./index_format { Damaged, TooLarge }
import ./peaks { Spacing }
import ./pair_table { Found, Posting, Wanted }
import ./slots { Slots, lanes, slot_size }
import ./substance { Keys, ReferencePeak, key_peak_count, key_spacing, key_total }

pub const max_substances = pair_table.max_records
const record_header_size = 4

// The bytes are its pairs, its records and then its names.
pub data Block { count: u16, bytes: List<u8>, records_at: Size, names_at: Size }
  where records_at <= names_at <= bytes.size

// A block with these parts has the pattern at this place.
pub spec fn holds(pairs: [u8], records: [u8], place: Int, pattern: [ReferencePeak]) -> Bool {
  opaque

  any runs: List<List<Added>> {
    any postings: List<Posting> {
      are_records(records, runs)
        and pair_table.lists(pairs, postings)
        and any position, added in all_in(runs) {
          added.place == place
            and added.pattern == pattern
            and has_pairs(postings, position, pattern)
        }
    }
  }
}

// A substance whose record is at `at` in its builder.
type Added {
  at: Size,
  size: u32,
  key_bins: [u16; key_peak_count],
  key_count: Size,
  place: ProofOnly<Size>,
  pattern: ProofOnly<List<ReferencePeak>>,
  record: ProofOnly<List<u8>>,
}
  claim @record.size == @size and is_record(@record, @place, @pattern)
  claim 2 <= @key_count == key_total(@pattern)
  claim every k in 0..@key_count { @key_bins[k] == key_bin(@pattern, k) }

pub type Builder { added: List<Added> = [], records: List<u8> = [], names: List<u8> = [] }
  claim @added.size <= max_substances
  claim every place, added in @added { added.place == place and is_stored(@records, added) }

pub spec fn Builder.patterns(self) -> List<List<ReferencePeak>> {
  @added.map(added => added.pattern)
}

pub fn Builder.new() -> Builder { Builder {} }
pub fn Builder.count(self) -> Size { @added.size }

// The pattern's peaks may be in any order.
pub simd fn Builder.add(edit self, name: Str, pattern: [ReferencePeak]) {
  require @count() < max_substances, pattern.size >= 2
  claim never panics
  claim if succeeds { @patterns() == (old self).patterns() + [pattern] }
  claim @count() == (old self).count() + Int(succeeds)

  at = @records.size
  put_record(edit @records, u16(@added.size), pattern)
  size = u32.of(@records.size - at) else fail TooLarge {}

  keys = Keys.of(pattern)
  var key_bins = [u16(0); key_peak_count]
  for k in 0..key_peak_count {
    if keys.spacing(k) is some(spacing) { key_bins[k] = u16(bin_of(spacing)) }
  }

  @added.push(Added {
    at,
    size,
    key_bins,
    key_count: min(pattern.size, key_peak_count),
    place: proof_only(@added.size),
    pattern: proof_only(pattern),
    record: proof_only(@records[at..]),
  })

  cursor.put_length_prefixed(edit @names, name)
}

inline fn put_record(edit records: List<u8>, place: u16, pattern: [ReferencePeak]) {
  claim (old records).is_prefix_of(records)
  claim is_record(records[(old records).size..], place, pattern)

  records.put_le16(place)
  records.put_le16(u16(min(pattern.sum(peak => peak.percent), 0xffff)))
  _ = slots.pack(pattern, edit records)
}

pub inline fn Builder.finish(take self) -> Block {
  require @count() > 0
  claim result.count == (old self).count()

  // The block has every pattern that was added.
  claim every place, pattern in (old self).patterns() {
    holds(
      result.bytes[..result.records_at],
      result.bytes[result.records_at..result.names_at],
      place,
      pattern,
    )
  }

  sorted = by_size(@added)
  postings = postings_of(sorted)
  spec all_postings = postings
  var bytes = pair_table.pack(postings)
  records_at = bytes.size
  spec pairs = bytes

  runs = sorted.chunks_by(added => added.size)
  bytes.reserve_exact(2 * leb128.max_size * runs.size + @records.size + lanes + @names.size)
  put_runs(edit bytes, runs, @records)
  bytes.grow_by(lanes, 0)
  names_at = bytes.size
  spec records = bytes[records_at..]
  proof holds_all(pairs, records, sorted, all_postings)

  bytes.extend(@names)
  prove bytes[..records_at] == pairs and bytes[records_at..names_at] == records
  Block { count: u16(@count()), bytes, records_at, names_at }
}

// Puts the smallest records first, and keeps those of one size in the library's order.
fn by_size(added: [Added]) -> List<Added> {
  proved require added.size <= max_substances
  claim never panics
  claim result.size == added.size
  claim every one in added {
    any other in result { identical(one, other) }
  }

  claim every other in result {
    any one in added { identical(one, other) }
  }

  var order = List.filled_by(added.size, place => sort_key(added[place].size, place))
  spec unsorted = order
  numbers.sort_ints(edit order)
  prove every place, key in unsorted { place_in(key) == place and order.has(key) }
  order.map(key => added[place_in(key)])
}

// Plain integers are the quickest to sort, so a key packs a record's size above its place.
inline fn sort_key(size: u32, place: Size) -> Int { Int(size) * max_substances + place }
inline fn place_in(key: Int) -> Int { key % max_substances }

fn postings_of(sorted: [Added]) -> List<Posting> {
  proved require sorted.size <= max_substances
  claim never panics
  claim sorted.size <= result.size <= 6 * sorted.size
  claim every position, added in sorted { has_pairs(result, position, added.pattern) }

  var postings = List<Posting>()
  postings.reserve_exact(sorted.size * key_peak_count * (key_peak_count - 1) / 2)
  for position, added in sorted {
    invariant every done in 0..position { has_pairs(postings, done, sorted[done].pattern) }

    pair_table.add_pairs(edit postings, u16(position), added.key_bins[..added.key_count])
  }

  postings
}

fn put_runs(edit bytes: List<u8>, runs: [[Added]], records: [u8]) {
  proved require every run in runs {
    run.size > 0 and every added in run { is_stored(records, added) }
  }

  claim never panics

  claim bytes == old bytes + runs.flat_map(run => run_bytes(run))

  for done, run in runs {
    invariant bytes == old bytes + runs[..done].flat_map(earlier => run_bytes(earlier))

    leb128.put(edit bytes, u64((run[0].size - record_header_size) / slot_size))
    leb128.put(edit bytes, u64(run.size))
    spec header = bytes
    for at, added in run {
      invariant bytes == header + body_of(run[..at])

      bytes.extend(records[added.at..added.at + added.size])
    }
  }
}

// It has `count` slots, at `at` among the records. `total_percent` is no more than their total.
pub data Candidate { at: u32 = 0, count: u32 = 0, place: u16 = 0, total_percent: u16 = 0 }

pub spec fn Candidate.fits(self, size: Int) -> Bool { @at + slot_size * @count + lanes <= size }

pub spec fn Candidate.is_for(self, records: [u8], pattern: [ReferencePeak]) -> Bool {
  @fits(records.size)
    and slots.is_packed(records[Int(@at)..@at + slot_size * @count], pattern)
    and @total_percent <= substance.total_percent(pattern)
}

pub inline fn Candidate.slots(self, records: [u8]) -> Slots {
  claim every pattern: List<ReferencePeak> {
    if @is_for(records, pattern) { result.holds(pattern) }
  }

  Slots.at(records, @at, @count)
}

pub spec fn key_bin(pattern: [ReferencePeak], place: Int) -> Bin {
  spacing = Spacing.of(key_spacing(pattern, place)) else return 0
  bin_of(spacing)
}

pub spec fn has_wanted_pair(pattern: [ReferencePeak], wanted: BinSet) -> Bool {
  any one in 0..key_total(pattern) {
    any other in 0..one {
      wanted.has(key_bin(pattern, one)) and wanted.has(key_bin(pattern, other))
    }
  }
}

// Returns the substances that have two key peaks in the wanted bins.
pub simd fn candidates(pairs: [u8], records: [u8], wanted: Wanted) -> List<Candidate> {
  claim never panics
  claim if succeeds {
    result.size <= max_substances and records.size <= u32.max_value()
  }

  claim if succeeds {
    every listed in result { listed.fits(records.size) }
  }

  // A block that was packed is never refused, and hides none of them.
  claim every place: u16 {
    every pattern: List<ReferencePeak> {
      if holds(pairs, records, place, pattern) and records.size <= u32.max_value() {
        succeeds
          and if has_wanted_pair(pattern, wanted.bins) {
            any listed in result { listed.place == place and listed.is_for(records, pattern) }
          }
      }
    }
  }

  if records.size < lanes or u32.of(records.size) is none { fail Damaged {} }
  pick(records, pair_table.search(pairs, wanted))
}

// Returns the records whose positions were found.
inline fn pick(records: [u8], has_pair: Found) -> List<Candidate> {
  proved require lanes <= records.size <= u32.max_value()
  claim if succeeds {
    result.size <= max_substances and every listed in result { listed.fits(records.size) }
  }

  claim every runs: List<List<Added>> {
    if are_records(records, runs) {
      succeeds and are_picked(all_in(runs), has_pair, records, result)
    }
  }

  var found = List<Candidate>()
  found.reserve_exact(has_pair.count(is_found => is_found))
  var input = cursor.new(records[..records.size - lanes]), first: Size = 0
  spec var passed = 0
  while not input.is_at_end() {
    invariant passed >= 0 and found.size <= first <= max_substances
    invariant input.rest.size <= records.size - lanes
      and input.rest == records[records.size - lanes - input.rest.size..records.size - lanes]
    invariant every runs: List<List<Added>> {
      if are_records(records, runs) {
        passed <= runs.size
          and input.rest == runs[passed..].flat_map(run => run_bytes(run))
          and first == all_in(runs[..passed]).size
          and are_picked(all_in(runs[..passed]), has_pair, records, found)
      }
    }

    spec (rest, found_before) = (input.rest, found)
    prove every runs: List<List<Added>> {
      if are_records(records, runs) {
        passed < runs.size
          and rest == run_bytes(runs[passed]) + runs[passed + 1..].flat_map(run => run_bytes(run))
          and is_even(runs[passed])
          and first + runs[passed].size <= max_substances
          and all_in(runs[..passed + 1]) == all_in(runs[..passed]) + runs[passed]
      }
    } by {
      splits_at(runs, passed)
    }

    (count, length) = read_run(edit input, max_substances - first)
    size = record_header_size + slot_size * count
    run_at = records.size - lanes - input.remaining() - length * size
    pick_in_run(edit found, records, run_at, count, length, has_pair, first)
    prove every runs: List<List<Added>> {
      if are_records(records, runs) {
        are_picked(all_in(runs[..passed + 1]), has_pair, records, found)
      }
    } by {
      prove records[run_at..run_at + length * size] == body_of(runs[passed])
      picks_run(
        all_in(runs[..passed]),
        runs[passed],
        has_pair,
        records,
        run_at,
        count,
        found_before,
        found,
      )
    }

    first += length
    spec passed += 1
  }

  prove every runs: List<List<Added>> {
    if are_records(records, runs) { passed == runs.size }
  } by {
    if passed < runs.size { splits_at(runs, passed) }
  }

  found
}

// Moves past a run of up to `room` records. Returns how many slots each has, and how many there
// are.
inline fn read_run(edit input: cursor.Cursor, room: Size) -> (Size, Size) {
  proved require room <= max_substances and input.rest.size <= u32.max_value()
  spec rest = old input.rest
  claim if succeeds {
    result.0 <= u32.max_value()
      and result.1 <= room
      and result.1 * (record_header_size + slot_size * result.0) + input.rest.size <= rest.size
      and input.rest == rest[rest.size - input.rest.size..]
  }

  claim every run: List<Added> {
    if is_even(run) and run.size <= room and rest.starts_with(run_bytes(run)) {
      succeeds
        and result.0 == slots_in(run)
        and result.1 == run.size
        and rest == run_bytes(run) + input.rest
        and body_of(run).size == result.1 * (record_header_size + slot_size * result.0)
    }
  }

  prove every run: List<Added> {
    if is_even(run) {
      body_of(run).size == run.size * run[0].size and run[0].size <= body_of(run).size
    }
  } by {
    body_has(run, run[0].size, 0)
  }

  (count, length) = (input.varint_size(), input.varint_size()) catch cursor.Error(_) {
    fail Damaged {}
  }

  if count > input.remaining() or length > room { fail Damaged {} }
  _ = input.bytes(length * (record_header_size + slot_size * count)) catch cursor.Error(_) {
    fail Damaged {}
  }

  (count, length)
}

// The run has the records from position `first` on.
inline fn pick_in_run(
  edit found: List<Candidate>,
  records: [u8],
  run_at: Size,
  count: Size,
  length: Size,
  has_pair: Found,
  first: Size,
) {
  spec record_size = record_header_size + slot_size * count
  proved require first + length <= max_substances and count <= u32.max_value()
  proved require run_at + length * record_size + lanes <= records.size <= u32.max_value()
  claim (old found).is_prefix_of(found) and found.size <= (old found).size + length
  claim every listed in found[(old found).size..] { listed.fits(records.size) }
  claim every k in 0..length {
    if has_pair[first + k] { has_record(found, records, run_at + k * record_size, count) }
  }

  size = record_header_size + slot_size * count
  for done in 0..length by 64 {
    invariant (old found).is_prefix_of(found) and found.size <= (old found).size + min(done, length)
    invariant every listed in found[(old found).size..] { listed.fits(records.size) }

    var mask = masks.bitmask_x64(k => has_pair[first + done + k])
    spec var from = 0
    while masks.first_set_bit(mask) < min(length - done, 64) {
      invariant 0 <= from <= min(length - done, 64)
      invariant every k in 0..64 {
        has_bit(mask, k) == (k >= from and has_pair[first + done + k])
      }

      invariant (old found).is_prefix_of(found) and found.size <= (old found).size + done + from
      invariant every k in 0..done + from {
        if has_pair[first + k] { has_record(found, records, run_at + k * size, count) }
      }

      at = run_at + (done + masks.first_set_bit(mask)) * size
      spec from = masks.first_set_bit(mask) + 1
      prove (done + from) * size <= length * size
      mask = masks.clear_first_set_bit(mask)
      found.push(Candidate {
        at: u32(at + record_header_size),
        count: u32(count),
        place: records.load_le16(at),
        total_percent: records.load_le16(at + 2),
      })
    }
  }
}

pub fn name_at(names: [u8], place: u16) -> Text {
  claim never panics
  claim if succeeds { name_in(names, place) == some(result.bytes) }

  var input = cursor.new(names)
  name = {
    for done in 0..Int(place) {
      invariant input.rest == names_after(names, done)

      _ = input.length_prefixed()
    }

    input.length_prefixed()
  } catch cursor.Error(_) {
    fail Damaged {}
  }

  name.utf8() else fail Damaged {}
}

// Returns the places of the substances that answer to the name.
pub fn places_answering(names: [u8], name: [u8]) -> List<u16> {
  claim never panics
  claim if succeeds {
    every place: u16 { result.has(place) == answers_at(names, place, name) }
  }

  var input = cursor.new(names), places = List<u16>(), count = 0
  while not input.is_at_end() {
    invariant 0 <= count <= max_substances and input.rest == names_after(names, count)
    invariant every place: u16 {
      places.has(place) == (place < count and answers_at(names, place, name))
    }

    if count == max_substances { fail Damaged {} }
    whole = input.length_prefixed() catch cursor.Error(_) { fail Damaged {} }
    if substance.answers_to(whole, name) { places.push(u16(count)) }
    count += 1
  }

  prove every place: u16 {
    if place >= count { name_in(names, place) is none }
  } by {
    no_names_follow(names, count, place)
  }

  places
}
