// The substances of one block that may still be good enough to propose.
//
// A substance's missing peaks never change, and a round can only take new peaks from it. So one
// that isn't good enough in some round never is again, and each round only sifts the last one's
// list.
import ./block { Candidate }
import ./sieve { Sieve, Weight }
import ./slots { Codes, Slots, lanes, slot_size }

// Substances are in the library's order if their ids are in order.
pub data Id { block: Size, place: u16 }

Id is Ordered

pub type Shortlist {
  pub readonly block: Size,
  candidates: List<Candidate>,

  // For each, no more than the total of its missing peaks.
  missing_percents: List<u16>,

  // A copy of their slots. If it's none, they have to be read from the block's records again.
  pub readonly kept: Frozen<List<u8>>? = none,

  // None of them scores this much.
  pub readonly ceiling: F64 = 0.0,
}

pub fn Shortlist.size(self) -> Size { @candidates.size }

// Makes the first round's list, with a sieve in which nothing is explained.
pub fn Shortlist.first(
  number: Size,
  records: [u8],
  take candidates: List<Candidate>,
  sieve: Sieve,
) -> Shortlist {
  weights = sieve.weigh(records, candidates)
  missing_percents = List.filled_by(candidates.size, at => {
    u16(max(candidates[at].total_percent - weights[at].new_percent, 0))
  })

  Shortlist { block: number, candidates, missing_percents }.good_enough(records, weights, sieve)
}

// Returns the next round's list.
pub fn Shortlist.sift(self, records: [u8], sieve: Sieve) -> Shortlist {
  @good_enough(records, sieve.weigh(records, @candidates), sieve)
}

fn Shortlist.good_enough(self, records: [u8], weights: [Weight], sieve: Sieve) -> Shortlist {
  // This takes no branch, since nobody can predict which will pass.
  var passed = List.filled(weights.size, u16(0)), count = 0
  for at, weight in weights {
    passed[count] = u16(at)
    count += Int(weight.new_percent > @missing_percents[at])
  }

  passed.truncate(count)
  var list = Shortlist {
    block: @block,
    candidates: passed.map(at => @candidates[Int(at)]),
    missing_percents: passed.map(at => @missing_percents[Int(at)]),
    kept: @kept,
  }

  for ceiling in sieve.ceilings(records, list.candidates, passed.map(at => weights[Int(at)])) {
    if ceiling > list.ceiling { list.ceiling = ceiling }
  }

  if list.kept is none { list.keep_if_small(records) }
  list
}

// Fresh memory is so slow that it's quicker to read a block again than to keep more of it.
const block_sizes_per_kept = 8

fn Shortlist.keep_if_small(edit self, records: [u8]) {
  size = slot_size * @candidates.sum(candidate => Int(candidate.count))
  if size > records.size / block_sizes_per_kept { return }

  var kept = List<u8>()
  kept.reserve_exact(size + lanes)
  for edit candidate in @candidates {
    at = u32(kept.size)
    kept.extend(records[Int(candidate.at)..][..slot_size * Int(candidate.count)])
    candidate.at = at
  }

  kept.grow_by(lanes, 0)
  @kept = Frozen.of(kept)
}

// Calls `visit` with each substance that has a code in every one of the ranges.
pub simd fn Shortlist.each_with<E>(
  self,
  records: [u8],
  ranges: [Codes],
  visit: fn(Id, Slots) fails E,
) {
  for candidate in @candidates {
    packed = candidate.slots(records)
    var held = 0
    while held < ranges.size and packed.has_any(ranges[held]) { held += 1 }
    if held == ranges.size { visit(Id { block: @block, place: candidate.place }, packed) }
  }
}

// Keeps the substances that `keep` accepts. It's also given a score that each can't reach.
pub fn Shortlist.retain<E>(
  edit self,
  records: [u8],
  sieve: Sieve,
  keep: fn(Id, Slots, F64) -> Bool fails E,
) {
  var count = 0
  for at, ceiling in sieve.ceilings(records, @candidates, sieve.weigh(records, @candidates)) {
    (candidate, missing_percent) = (@candidates[at], @missing_percents[at])
    id = Id { block: @block, place: candidate.place }
    if keep(id, candidate.slots(records), ceiling) {
      (@candidates[count], @missing_percents[count]) = (candidate, missing_percent)
      count += 1
    }
  }

  @candidates.truncate(count)
  @missing_percents.truncate(count)
}
