// The substances of one block that may still be good enough to propose.
//
// A substance's missing peaks never change, and a round can only take new peaks from it. So one
// that isn't good enough in some round never is again, and each round only sifts the last one's
// list.
import ./block { Candidate, max_substances }
import ./fit { Sample }
import ./rules { Stage }
import ./sieve { Sieve, Weight }
import ./slots { Codes, Slots, lanes, slot_size }
import ./substance { ReferencePeak }

// Substances are in the library's order if their ids are in order.
pub data Id { block: Size, place: u16 }

Id is Ordered

// A substance that's good enough to propose.
pub data Contender { id: Id, score: F64 }

// The best is the least, and the first in the library wins a tie.
pub fn Contender.rank(self) -> (F64, Id) { (-@score, @id) }

// The best contender so far.
pub data Leader { contender: Contender, pattern: List<ReferencePeak> }

// A substance of the library that a claim follows, and the total of its missing peaks.
pub data Sought { id: Id, pattern: List<ReferencePeak>, missing_percent: Int }

pub type Shortlist {
  pub readonly block: Size,
  candidates: List<Candidate>,

  // For each, no more than the total of its missing peaks.
  missing_percents: List<u16>,

  // A copy of their slots. If it's none, they have to be read from the block's records again.
  pub readonly kept: Frozen<List<u8>>? = none,

  // None of them scores this much.
  pub readonly ceiling: F64 = 0.0,

  // The bytes that the candidates refer to, which are those two.
  pub readonly records: ProofOnly<List<u8>>,
}
  claim @missing_percents.size == @candidates.size <= max_substances
  claim @records.size <= u32.max_value()
  claim every candidate in @candidates { candidate.fits(@records.size) }
  claim if @kept is some(kept) { kept == @records }

pub spec fn Shortlist.has(self, sought: Sought) -> Bool {
  @block == sought.id.block and any at, candidate in @candidates {
    is_entry(candidate, @missing_percents[at], @records, sought)
  }
}

spec fn is_entry(
  candidate: Candidate,
  missing_percent: Int,
  records: [u8],
  sought: Sought,
) -> Bool {
  candidate.place == sought.id.place
    and candidate.is_for(records, sought.pattern)
    and missing_percent <= sought.missing_percent
}

// It's of the same block, and refers to the same bytes unless it has a copy of its own.
pub spec fn Shortlist.comes_from(self, number: Int, records: [u8], was_kept: Bool) -> Bool {
  @block == number and (@kept is not none or (not was_kept and @records == records))
}

pub spec fn is_on(lists: [Shortlist], sought: Sought) -> Bool {
  any list in lists { list.has(sought) }
}

// Each of its substances has one of the ids.
pub spec fn Shortlist.is_among(self, ids: Set<Id>) -> Bool {
  every candidate in @candidates { ids.has(Id { block: @block, place: candidate.place }) }
}

pub spec fn is_none_or_among(leader: Leader?, ids: Set<Id>) -> Bool {
  if leader is some(best) { ids.has(best.contender.id) }
}

pub fn Shortlist.size(self) -> Size { @candidates.size }

// Makes the first round's list, with a sieve in which nothing is explained.
pub fn Shortlist.first(
  number: Size,
  records: [u8],
  take candidates: List<Candidate>,
  sieve: Sieve,
) -> Shortlist {
  proved require candidates.size <= max_substances and records.size <= u32.max_value()
  proved require every candidate in candidates { candidate.fits(records.size) }
  proved require sieve.stage.unexplained == sieve.stage.measured
  claim never panics
  claim result.comes_from(number, records, false)
  claim every sought: Sought {
    every candidate in old candidates {
      if candidate.is_for(records, sought.pattern)
          and sought.id == Id { block: number, place: candidate.place }
          and is_allowed(sought, sieve.stage) {
        result.has(sought)
      }
    }
  }

  // In the first round, a peak that's neither new nor neutral is missing.
  new_weights = sieve.weigh_new(records, candidates)
  neutral_weights = sieve.weigh_neutral(records, candidates)
  missing_percents = List.filled_by(candidates.size, at => {
    not_missing = new_weights[at].percent + neutral_weights[at].percent
    u16(max(candidates[at].total_percent - not_missing, 0))
  })

  all = Shortlist { block: number, candidates, missing_percents, records: proof_only(records) }
  prove every sought: Sought {
    every at, candidate in all.candidates {
      if candidate.is_for(records, sought.pattern) and is_allowed(sought, sieve.stage) {
        all.missing_percents[at] <= sought.missing_percent
      }
    }
  } by {
    rules.is_new_missing_or_outside(sieve.stage, sought.pattern)
  }

  all.good_enough(records, new_weights, sieve)
}

pub spec fn is_allowed(sought: Sought, stage: Stage) -> Bool {
  stage.allows(sought.pattern) and sought.missing_percent == stage.missing_percent(sought.pattern)
}

// Returns the list of just its substances that have one of the ids.
pub fn Shortlist.only(self, ids: Set<Id>) -> Shortlist {
  claim never panics
  claim result.block == @block and result.records == @records
  claim (result.kept is none) == (@kept is none) and result.is_among(ids)
  claim every sought: Sought { result.has(sought) == (@has(sought) and ids.has(sought.id)) }

  var candidates = List<Candidate>(), missing_percents = List<u16>()
  for at, candidate in @candidates {
    invariant candidates.size == missing_percents.size <= at

    invariant every sought: Sought {
      if sought.id.block == @block {
        (any k, kept in candidates { is_entry(kept, missing_percents[k], @records, sought) })
          == (ids.has(sought.id) and any done in 0..at {
            is_entry(@candidates[done], @missing_percents[done], @records, sought)
          })
      }
    }

    if ids.has(Id { block: @block, place: candidate.place }) {
      candidates.push(candidate)
      missing_percents.push(@missing_percents[at])
    }
  }

  Shortlist { ..self, candidates, missing_percents }
}

// Returns the next round's list.
pub fn Shortlist.sift(self, records: [u8], sieve: Sieve) -> Shortlist {
  proved require records.size == @records.size
  claim never panics
  claim result.comes_from(@block, @records, @kept is not none)
  claim every sought: Sought {
    if records == @records and @has(sought) and is_allowed(sought, sieve.stage) {
      result.has(sought)
    }
  }

  @good_enough(records, sieve.weigh_new(records, @candidates), sieve)
}

fn Shortlist.good_enough(self, records: [u8], new_weights: [Weight], sieve: Sieve) -> Shortlist {
  proved require records.size == @records.size and new_weights.size == @candidates.size
  claim never panics
  claim result.comes_from(@block, @records, @kept is not none)
  claim every sought: Sought {
    every at, candidate in @candidates {
      if records == @records
          and sought.id.block == @block
          and is_entry(candidate, @missing_percents[at], records, sought)
          and new_weights[at].percent > sought.missing_percent {
        result.has(sought)
      }
    }
  }

  passed = outweighing(new_weights, @missing_percents)
  var list = Shortlist {
    block: @block,
    candidates: passed.map(at => @candidates[Int(at)]),
    missing_percents: passed.map(at => @missing_percents[Int(at)]),
    kept: @kept,
    records: @records,
  }

  var highest = 0.0
  for ceiling in sieve.ceilings(records, list.candidates, passed.map(at => new_weights[Int(at)])) {
    if ceiling > highest { highest = ceiling }
  }

  list.ceiling = highest
  if list.kept is none { list.keep_if_small(records) }
  list
}

// Returns the positions whose new peaks outweigh their missing ones.
inline fn outweighing(new_weights: [Weight], missing_percents: [u16]) -> List<u16> {
  proved require new_weights.size == missing_percents.size <= max_substances
  claim result.size <= new_weights.size and every at in result { at < new_weights.size }
  claim every at, weight in new_weights {
    if weight.percent > missing_percents[at] { result.has(u16(at)) }
  }

  // This takes no branch, since nobody can predict which will pass.
  var passed = List.filled(new_weights.size, u16(0)), count = 0
  for at, weight in new_weights {
    passed[count] = u16(at)
    count += Int(weight.percent > missing_percents[at])
  }

  passed.truncate(count)
  passed
}

// Fresh memory is so slow that it's quicker to read a block again than to keep more of it.
const block_sizes_per_kept = 8

fn Shortlist.keep_if_small(edit self, records: [u8]) {
  proved require records.size == @records.size
  claim never panics
  claim @comes_from(old @block, old @records, old @kept is not none)
  claim every sought: Sought {
    if records == old @records and (old self).has(sought) { @has(sought) }
  }

  size = slot_size * @candidates.sum(candidate => Int(candidate.count))
  if size > records.size / block_sizes_per_kept { return }

  var kept = List<u8>()
  kept.reserve_exact(size + lanes)
  spec before = @candidates
  for done in 0..@candidates.size {
    invariant kept.size == slot_size * before[..done].sum(candidate => Int(candidate.count))
    invariant every at in 0..done { is_moved(before[at], records, @candidates[at], kept) }

    edit candidate = @candidates[done]
    at = u32(kept.size)
    kept.extend(records[Int(candidate.at)..][..slot_size * Int(candidate.count)])
    candidate.at = at
  }

  kept.grow_by(lanes, 0)
  @records = proof_only(kept)
  @kept = Frozen.of(kept)
}

spec fn is_moved(from: Candidate, records: [u8], to: Candidate, kept: [u8]) -> Bool {
  to == Candidate { ..from, at: to.at }
    and from.fits(records.size)
    and to.at + slot_size * to.count <= kept.size
    and kept[Int(to.at)..to.at + slot_size * to.count]
      == records[Int(from.at)..from.at + slot_size * from.count]
}

// Calls `visit` with each substance that has a code in every one of the ranges.
pub simd fn Shortlist.each_with<E>(
  self,
  records: [u8],
  ranges: [Codes],
  visit: fn(Id, Slots) fails E,
) {
  proved require records.size == @records.size

  for candidate in @candidates {
    packed = candidate.slots(records)
    var held = 0
    while held < ranges.size and packed.has_any(ranges[held]) { held += 1 }
    if held == ranges.size { visit(Id { block: @block, place: candidate.place }, packed) }
  }
}

// Lets each substance try for the lead. It only scores those that might take it, and drops any of
// those that turns out not to be good enough.
pub fn Shortlist.challenge(
  edit self,
  edit leader: Leader?,
  records: [u8],
  sample: Sample,
  sieve: Sieve,
) {
  proved require records.size == @records.size
  proved require if leader is some(best) { sample.stage.allows(best.pattern) }
  claim never panics
  claim @block == old @block and @records == old @records and (@kept is none) == (old @kept is none)
  claim if leader is some(best) { sample.stage.allows(best.pattern) } else { old leader is none }
  claim is_old_or_from(leader, old leader, @block)
  claim every ids: Set<Id> {
    if (old self).is_among(ids) and is_none_or_among(old leader, ids) {
      @is_among(ids) and is_none_or_among(leader, ids)
    }
  }

  claim every sought: Sought {
    if succeeds
        and records == @records
        and (old self).has(sought)
        and is_allowed(sought, sample.stage) {
      @has(sought) and leader is not none
    }
  }

  var candidates = List<Candidate>()
  var missing_percents = List<u16>()
  var pattern = List<ReferencePeak>()
  candidates.reserve_exact(@candidates.size)
  missing_percents.reserve_exact(@candidates.size)
  for at, ceiling in sieve.ceilings(records, @candidates, sieve.weigh_new(records, @candidates)) {
    invariant is_old_or_from(leader, old leader, @block)
    invariant candidates.size == missing_percents.size <= at

    invariant every sought: Sought {
      every done in 0..at {
        if is_entry(@candidates[done], @missing_percents[done], records, sought)
            and is_allowed(sought, sample.stage) {
          leader is not none and any k, candidate in candidates {
            is_entry(candidate, missing_percents[k], records, sought)
          }
        }
      }
    }

    candidate = @candidates[at]
    is_beaten = leader is some(best) and ceiling < best.contender.score
    id = Id { block: @block, place: candidate.place }
    if is_beaten or contend(edit leader, id, candidate.slots(records), sample, edit pattern) {
      candidates.push(candidate)
      missing_percents.push(@missing_percents[at])
    }
  }

  (@candidates, @missing_percents) = (candidates, missing_percents)
}

spec fn is_old_or_from(leader: Leader?, before: Leader?, number: Int) -> Bool {
  block_of = leader?.contender.id.block
  block_of == number or block_of == before?.contender.id.block
}

// Returns whether the substance is good enough to propose. `pattern` is only a buffer.
fn contend(
  edit leader: Leader?,
  id: Id,
  packed: Slots,
  sample: Sample,
  edit pattern: List<ReferencePeak>,
) -> Bool {
  proved require if leader is some(best) { sample.stage.allows(best.pattern) }
  claim if leader is some(best) { sample.stage.allows(best.pattern) } else { old leader is none }
  claim leader?.contender.id == id or leader?.contender.id == (old leader)?.contender.id
  claim every listed: List<ReferencePeak> {
    if packed.holds(listed) and sample.stage.allows(listed) {
      succeeds and result and leader is not none
    }
  } by {
    rules.order_is_ignored(sample.stage, listed, pattern)
  }

  packed.unpack(edit pattern)
  contender = Contender { id, score: sample.score(pattern) else return false }
  if leader is some(best) and best.contender.rank() < contender.rank() { return true }

  leader = Leader { contender, pattern }
  true
}
