// The substances of one block that may still be good enough to propose.
//
// A substance's missing peaks never change, and a round can only take new peaks from it. So one
// that isn't good enough in some round never is again, and each round only sifts the last one's
// list.
import ./block { Candidate, each_candidate, max_substances }
import ./pair_table { Wanted }
import ./sieve { Sieve, Weight }

// Substances are in the library's order if their ids are in order.
pub data Id { block: Size, place: u16 }

Id is Ordered

// `missing_percent` is no more than the total of its missing peaks.
type Entry { at: u32, size: u32, place: u16, missing_percent: u16 }

fn Entry.slots(self, records: [u8]) -> [u8] { records[Int(@at)..Int(@at) + @size] }

pub type Shortlist {
  pub readonly block: Size,
  entries: List<Entry>,

  // A copy of their slots. If it's none, they have to be read from the block's records again.
  pub readonly kept: Frozen<List<u8>>?,

  // None of them scores this much.
  pub readonly ceiling: F64,
}

pub fn Shortlist.size(self) -> Size { @entries.size }

// Collects entries without a branch, since nobody can predict which will pass.
type Passed { entries: [Entry; max_substances], count: Size = 0, ceiling: F64 = 0.0 }

inline fn Passed.new() -> Passed {
  Passed { entries: [Entry { at: 0, size: 0, place: 0, missing_percent: 0 }; max_substances] }
}

inline fn Passed.consider(edit self, entry: Entry, weight: Weight, sieve: Sieve) {
  passes = weight.new_percent > entry.missing_percent
  @entries[@count] = entry
  @count += Int(passes)
  ceiling = sieve.ceiling(weight, entry.missing_percent)
  if passes & (ceiling > @ceiling) { @ceiling = ceiling }
}

// Makes the first round's list, with a sieve in which nothing is explained.
pub simd fn Shortlist.first(
  number: Size,
  pairs: [u8],
  records: [u8],
  wanted: Wanted,
  sieve: Sieve,
) -> Shortlist {
  var passed = Passed.new()
  each_candidate(pairs, records, wanted, candidate => {
    Candidate { at, slots, place, total_percent } = candidate
    size = u32(slots.size)
    weight = sieve.weigh(slots)
    missing_percent = u16(max(Int(total_percent) - weight.new_percent, 0))
    passed.consider(Entry { at, size, place, missing_percent }, weight, sieve)
  })

  Shortlist.of(number, passed, records, none)
}

// Returns the next round's list. It calls `visit_rival` with the id and the slots of every
// substance that may look like the one that this round chose.
pub simd fn Shortlist.sift<E>(
  self,
  records: [u8],
  sieve: Sieve,
  visit_rival: fn(Id, [u8]) fails E,
) -> Shortlist {
  var passed = Passed.new()
  for entry in @entries {
    weight = sieve.weigh(entry.slots(records))
    if weight.may_look_alike { visit_rival(@id_of(entry), entry.slots(records)) }
    passed.consider(entry, weight, sieve)
  }

  Shortlist.of(@block, passed, records, @kept)
}

// Fresh memory is so slow that it's quicker to read a block again than to keep more of it.
const most_kept = 8

fn Shortlist.of(
  number: Size,
  passed: Passed,
  records: [u8],
  take kept: Frozen<List<u8>>?,
) -> Shortlist {
  var entries = passed.entries[..passed.count].list()
  size = entries.sum(entry => Int(entry.size))
  if kept is none and size <= records.size / most_kept {
    var copied = List<u8>()
    copied.reserve_exact(size)
    for edit entry in entries {
      at = u32(copied.size)
      copied.extend(entry.slots(records))
      entry.at = at
    }

    kept = Frozen.of(copied)
  }

  Shortlist { block: number, entries, kept, ceiling: passed.ceiling }
}

// Calls `visit` with each substance's id and slots, and a score that it can't reach.
pub fn Shortlist.each<E>(self, records: [u8], sieve: Sieve, visit: fn(Id, [u8], F64) fails E) {
  for entry in @entries {
    packed = entry.slots(records)
    visit(@id_of(entry), packed, sieve.ceiling(sieve.weigh(packed), entry.missing_percent))
  }
}

fn Shortlist.id_of(self, entry: Entry) -> Id { Id { block: @block, place: entry.place } }
