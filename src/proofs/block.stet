// What a block's bytes mean, and why packing and searching lose no substance.
part of block

spec fn is_record(record: [u8], place: Int, pattern: [ReferencePeak]) -> Bool {
  record.size >= record_header_size
    and record[0] + 256 * record[1] == place
    and record[2] + 256 * record[3] <= substance.total_percent(pattern)
    and slots.is_packed(record[record_header_size..], pattern)
}

spec fn is_stored(records: [u8], added: Added) -> Bool {
  added.at + added.size <= records.size and records[added.at..added.at + added.size] == added.record
}

spec fn has_pairs(postings: [Posting], position: Int, pattern: [ReferencePeak]) -> Bool {
  every one in 0..key_total(pattern) {
    every other in 0..one {
      pair_table.has_pair(postings, position, key_bin(pattern, one), key_bin(pattern, other))
    }
  }
}

// ## Runs

spec fn is_even(run: [Added]) -> Bool {
  run.size > 0 and every added in run { added.size == run[0].size }
}

spec fn slots_in(run: [Added]) -> Int {
  if run.size == 0 { 0 } else { (run[0].size - record_header_size) / slot_size }
}

spec fn body_of(run: [Added]) -> [u8] { run.flat_map(added => added.record) }

spec fn run_bytes(run: [Added]) -> [u8] {
  leb128.encoding(slots_in(run)) + leb128.encoding(run.size) + body_of(run)
}

spec fn all_in(runs: [List<Added>]) -> [Added] { runs.flat_map(run => run) }

spec fn are_records(records: [u8], runs: [List<Added>]) -> Bool {
  records.size >= lanes
    and records[..records.size - lanes] == runs.flat_map(run => run_bytes(run))
    and all_in(runs).size <= max_substances
    and every run in runs { is_even(run) }
}

proof fn runs_are_even(sorted: [Added]) {
  decreases sorted.size

  spec runs = sorted.chunks_by(added => added.size)
  claim identical(all_in(runs), sorted)
  claim every run in runs { is_even(run) }
  claim every run in runs {
    every added in run {
      any one in sorted { identical(one, added) }
    }
  }

  if sorted.size > 0 { runs_are_even(sorted[runs[0].size..]) }
}

proof fn holds_all(pairs: [u8], records: [u8], sorted: [Added], postings: [Posting]) {
  spec runs = sorted.chunks_by(added => added.size)

  require sorted.size <= max_substances, postings.size <= 6 * max_substances
  require records.size >= lanes,
    records[..records.size - lanes] == runs.flat_map(run => run_bytes(run))
  require pair_table.lists(pairs, postings)
  require every position, added in sorted { has_pairs(postings, position, added.pattern) }

  claim every added in sorted { holds(pairs, records, added.place, added.pattern) } by {
    runs_are_even(sorted)
  }
}

proof fn splits_at(runs: [List<Added>], at: Int) {
  require 0 <= at < runs.size
  claim runs[at..].flat_map(run => run_bytes(run))
    == run_bytes(runs[at]) + runs[at + 1..].flat_map(run => run_bytes(run))
  claim identical(all_in(runs[..at + 1]), all_in(runs[..at]) + runs[at])
  claim all_in(runs[..at + 1]).size <= all_in(runs).size
}

proof fn body_has(run: [Added], size: Int, at: Int) {
  require 0 <= at < run.size, every added in run { added.size == size }
  claim body_of(run).size == run.size * size
  claim 0 <= at * size and at * size + size <= body_of(run).size
  claim body_of(run)[at * size..at * size + size] == run[at].record

  if run.size > 1 { body_has(run[..run.size - 1], size, min(at, run.size - 2)) }
}

// ## Candidates

spec fn has_record(found: [Candidate], records: [u8], at: Int, count: Int) -> Bool {
  0 <= at and at + record_header_size <= records.size and any listed in found {
    listed.at == at + record_header_size
      and listed.count == count
      and listed.place == records[at] + 256 * records[at + 1]
      and listed.total_percent == records[at + 2] + 256 * records[at + 3]
  }
}

spec fn is_picked(added: Added, records: [u8], found: [Candidate]) -> Bool {
  any listed in found {
    listed.place == added.place and listed.is_for(records, added.pattern)
  }
}

spec fn are_picked(all: [Added], has_pair: Found, records: [u8], found: [Candidate]) -> Bool {
  all.size <= max_substances and every position, added in all {
    if has_pair[position] { is_picked(added, records, found) }
  }
}

proof fn picks_run(
  earlier: [Added],
  run: [Added],
  has_pair: Found,
  records: [u8],
  run_at: Int,
  count: Int,
  found_before: [Candidate],
  found: [Candidate],
) {
  spec size = record_header_size + slot_size * count

  require is_even(run), count == slots_in(run), earlier.size + run.size <= max_substances
  require 0 <= run_at, run_at + body_of(run).size + lanes <= records.size
  require records[run_at..run_at + body_of(run).size] == body_of(run)
  require are_picked(earlier, has_pair, records, found_before), found_before.is_prefix_of(found)
  require every k in 0..run.size {
    if has_pair[earlier.size + k] { has_record(found, records, run_at + k * size, count) }
  }

  claim are_picked(earlier + run, has_pair, records, found)

  prove every k, added in run {
    if has_pair[earlier.size + k] { is_picked(added, records, found) }
  } by {
    body_has(run, size, k)
  }
}

// ## Names

// Where the first name starts and ends, if all of it is there.
spec fn first_name(names: [u8]) -> (Int, Int)? {
  claim if result is some((start, end)) { 0 < start <= end <= names.size }

  start = leb128.end(names, 0)
  end = start + Int(leb128.first(names))
  if start > 0 and end <= names.size { some((start, end)) } else { none }
}

// What follows the first `count` names. It's empty if there aren't so many.
spec fn names_after(names: [u8], count: Int) -> [u8] {
  if count <= 0 { return names }

  rest = names_after(names, count - 1)
  (_, end) = first_name(rest) else return []
  rest[end..]
}

pub spec fn name_in(names: [u8], place: Int) -> [u8]? {
  rest = names_after(names, place)
  (start, end) = try first_name(rest)
  some(rest[start..end])
}

pub spec fn answers_at(names: [u8], place: Int, name: [u8]) -> Bool {
  name_in(names, place) is some(whole) and substance.is_name_for(whole, name)
}

proof fn no_names_follow(names: [u8], count: Int, later: Int) {
  require 0 <= count <= later, names_after(names, count).size == 0
  claim names_after(names, later).size == 0

  if later > count { no_names_follow(names, count, later - 1) }
}
