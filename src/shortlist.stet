// The substances of one block that may still be good enough to propose.
//
// A substance's missing peaks never change, and a round can only take new peaks from it. So one
// that isn't good enough in some round never is again, and each round only sifts the last one's
// list.
import ./block { Candidate, each_candidate }
import ./pair_table { Wanted }
import ./sieve { Sieve }

// Substances are in the library's order if their ids are in order.
pub data Id { block: Size, place: u16 }

Id is Ordered

// `missing_percent` is no more than the total of its missing peaks.
type Entry { at: u32, size: u32, place: u16, missing_percent: u16 }

fn Entry.slots(self, records: [u8]) -> [u8] { records[Int(@at)..Int(@at) + @size] }

pub type Shortlist {
  block: Size,
  entries: List<Entry> = [],
  records: List<u8> = [],
  pub readonly ceiling: F64 = 0.0,  // None of them scores this much.
}

pub fn Shortlist.size(self) -> Size { @entries.size }

// Makes the first round's list, with a sieve in which nothing is explained.
pub simd fn Shortlist.first(
  number: Size,
  pairs: [u8],
  records: [u8],
  wanted: Wanted,
  sieve: Sieve,
) -> Shortlist {
  var list = Shortlist { block: number }
  each_candidate(pairs, records, wanted, candidate => {
    Candidate { at, slots, place, total_percent } = candidate
    new_percent = sieve.weigh(slots).new_percent
    missing_percent = u16(max(Int(total_percent) - new_percent, 0))
    entry = Entry { at, size: u32(slots.size), place, missing_percent }
    list.consider(entry, new_percent, records, sieve)
  })

  list.copy_records(records)
  list
}

// `rivals` has every substance that may look like the one that the last round chose.
pub data Sifted { remaining: Shortlist, rivals: Shortlist }

pub fn Shortlist.sift(self, sieve: Sieve) -> Sifted {
  var remaining = Shortlist { block: @block }
  var rivals = Shortlist { block: @block, ceiling: @ceiling }
  for entry in @entries {
    weight = sieve.weigh(entry.slots(@records))
    if weight.may_look_alike { rivals.entries.push(entry) }
    remaining.consider(entry, weight.new_percent, @records, sieve)
  }

  remaining.copy_records(@records)
  rivals.copy_records(@records)
  Sifted { remaining, rivals }
}

inline fn Shortlist.consider(
  edit self,
  entry: Entry,
  new_percent: Int,
  records: [u8],
  sieve: Sieve,
) {
  if new_percent <= entry.missing_percent { return }

  @entries.push(entry)
  @ceiling = max(@ceiling, sieve.ceiling(entry.slots(records), new_percent, entry.missing_percent))
}

fn Shortlist.copy_records(edit self, records: [u8]) {
  @records.reserve_exact(@entries.sum(entry => Int(entry.size)))
  for edit entry in @entries {
    at = u32(@records.size)
    @records.extend(entry.slots(records))
    entry.at = at
  }
}

// Calls `visit` with each substance's id and slots, and a score that it can't reach.
pub fn Shortlist.each<E>(self, sieve: Sieve, visit: fn(Id, [u8], F64) fails E) {
  for entry in @entries {
    packed = entry.slots(@records)
    ceiling = sieve.ceiling(packed, sieve.weigh(packed).new_percent, entry.missing_percent)
    visit(Id { block: @block, place: entry.place }, packed, ceiling)
  }
}
