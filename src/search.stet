// Proposes one substance after another, each time searching the peaks that are still unexplained.
part proofs/search

import cores
import ./bins
import ./findings { Findings }
import ./fit { Sample }
import ./index { Index, Source }
import ./jobs
import ./known_names { KnownName, Turn, proposed_in }
import ./peaks { Peak, Tolerance, is_ascending }
import ./rules { Stage, has_new_peak }
import ./scans { Scan }
import ./shortlist { Contender, Id, Leader, Shortlist, Sought, is_allowed, is_none_or_among, is_on }
import ./sieve { Sieve, codes_in }
import ./slots { Codes }
import ./substance { ReferencePeak, Substance }

const look_alikes_named = 3

// The other substances that could have been proposed for the same peaks. Gold and silver, for one,
// have almost the same pattern. Only the best few are named, best first.
pub data LookAlikes { names: List<Text> = [], unnamed: Size = 0 }

// How a proposed substance was chosen: in a known name's turn or not, and over which others.
pub data Choice { is_named: Bool, look_alikes: LookAlikes }

// Each proposed substance has its choice at the same position.
pub data Outcome { found: Findings, choices: List<Choice>, turns: List<Turn> }
  where choices.size == found.proposed.size

pub spec fn all_were_allowed(found: Findings) -> Bool {
  every position, chosen in found.proposed {
    found.stage_after(found.proposed[..position]).allows(chosen.pattern)
  }
}

// The choices that the turns made come first, and just those are marked as named.
spec fn are_named_for(choices: [Choice], turns: [Turn]) -> Bool {
  proposed_in(turns) <= choices.size
    and every position, choice in choices { choice.is_named == (position < proposed_in(turns)) }
}

// The first substances were proposed for the known names, in order. A name was only passed over if
// nothing that answers to it met the conditions then.
spec fn took_turns<S: Source>(
  library: Index<S>,
  contents: [u8],
  known: [KnownName],
  turns: [Turn],
  found: Findings,
) -> Bool {
  turns.size <= known.size and every at, turn in turns {
    (ids, position) = (known[at].ids, proposed_in(turns[..at]))
    if turn.is_passed_over {
      position <= found.proposed.size
        and none_is_allowed(library, contents, ids, found.stage_after(found.proposed[..position]))
    } else {
      position < found.proposed.size and any id: Id {
        ids.has(id) and library.name_of(contents, id) == some(found.proposed[position].name.bytes)
      }
    }
  }
}

// No substance of the index with one of these ids meets the conditions.
spec fn none_is_allowed<S: Source>(
  library: Index<S>,
  contents: [u8],
  ids: Set<Id>,
  stage: Stage,
) -> Bool {
  every sought: Sought {
    not (ids.has(sought.id) and library.has(contents, sought) and is_allowed(sought, stage))
  }
}

pub fn identify<S: Source>(
  library: Index<S>,
  measured: [Peak],
  tolerance: Tolerance,
  scan: Scan,
  known: [KnownName],
) -> Outcome {
  claim never panics
  claim if succeeds {
    is_permutation(result.found.measured, measured)
      and result.found.tolerance == tolerance
      and result.found.scan == scan
  }

  // Each substance that it proposes meets README.md's two conditions, given the earlier ones.
  claim if succeeds { all_were_allowed(result.found) }

  // It only stops when no substance in the index meets them.
  claim if succeeds and library.contents() is some(contents) {
    every sought: Sought {
      not (library.has(contents, sought)
        and is_allowed(sought, result.found.stage_after(result.found.proposed)))
    }
  }

  // Every known name has its turn before the search chooses anything by itself.
  claim if succeeds {
    result.turns.map(turn => turn.name) == known.map(given => given.name)
      and are_named_for(result.choices, result.turns)
  }

  claim if succeeds and library.contents() is some(contents) {
    took_turns(library, contents, known, result.turns, result.found)
  }

  var search = Search.start(library, measured, tolerance, scan)
  turns = search.take_turns(library, known)
  while best_of(library, edit search.lists, search.sample, search.sieve) is some(best) {
    search.propose(library, best, is_named: false)
  }

  Outcome { found: take search.found, choices: take search.choices, turns }
}

// A search between two rounds. The sample, the sieve and the lists are those for the next one.
type Search {
  found: Findings,
  choices: List<Choice>,
  unexplained: List<Peak>,
  sample: Sample,
  sieve: Sieve,
  lists: List<Shortlist>,
}

fn Search.start<S: Source>(
  library: Index<S>,
  measured: [Peak],
  tolerance: Tolerance,
  scan: Scan,
) -> Search {
  claim never panics
  claim if succeeds {
    result.is_sound(library)
      and is_about(result.found, measured, tolerance, scan)
      and result.found.proposed.is_empty()
  }

  found = Findings.new(measured, tolerance, scan)
  unexplained = copy found.measured
  sample = Sample.new(found.measured, unexplained, tolerance, scan.spacings())
  sieve = Sieve.new(found.measured, unexplained, tolerance, scan.spacings())
  lists = library.shortlists(bins.around(measured, tolerance), sieve)
  Search { found, choices: [], unexplained, sample, sieve, lists }
}

// Gives each known name its turn, which proposes the best of the substances that answer to it.
fn Search.take_turns<S: Source>(edit self, library: Index<S>, known: [KnownName]) -> List<Turn> {
  proved require @is_sound(library) and @found.proposed.is_empty()
  claim never panics
  claim if succeeds {
    @is_sound(library)
      and continues(@found, old @found)
      and result.map(turn => turn.name) == known.map(given => given.name)
      and @found.proposed.size == proposed_in(result)
      and every choice in @choices { choice.is_named }
  }

  claim if succeeds and library.contents() is some(contents) {
    took_turns(library, contents, known, result, @found)
  }

  var turns = List<Turn>()
  for at, given in known {
    invariant turns.size == at and every done, turn in turns { turn.name == known[done].name }

    best = best_among(library, given.ids, @lists, @sample, @sieve)
    turns.push(Turn { name: given.name, is_passed_over: best is none })
    if best is some(leader) { @propose(library, leader, is_named: true) }
  }

  turns
}

// Adds the leader to the findings, with its look-alikes, and gets ready for the next round.
fn Search.propose<S: Source>(edit self, library: Index<S>, leader: Leader, is_named: Bool) {
  proved require @is_sound(library)
  proved require @sample.stage.allows(leader.pattern)
    and library.has_block(leader.contender.id.block)
  claim never panics
  claim if succeeds {
    @is_sound(library)
      and continues(@found, old @found)
      and @found.proposed.size == (old @found).proposed.size + 1
      and (old @choices).is_prefix_of(@choices)
      and @choices[(old @choices).size].is_named == is_named
  }

  claim if succeeds and library.contents() is some(contents) {
    library.name_of(contents, leader.contender.id)
      == some(@found.proposed[(old @found).proposed.size].name.bytes)
  }

  (tolerance, scanned) = (@found.tolerance, @found.scan.spacings())
  chosen = Substance { name: library.name(leader.contender.id), pattern: leader.pattern }
  round = Round.new(@found, @sample, @unexplained.filter(peak => @found.has_match(chosen, peak)))
  @unexplained = @found.left_by(chosen, @unexplained)
  @sieve = Sieve.new(@found.measured, @unexplained, tolerance, scanned)

  var alike = sift_all(library, edit @lists, round, @sieve)
  alike.retain(rival => rival.id != leader.contender.id)
  @choices.push(Choice { is_named, look_alikes: name_the_best(library, alike) })

  proof has_new_peak(@sample.stage, chosen.pattern)
  is_new = @found.propose(chosen)
  prove is_new
  prove @sieve.stage == @found.stage_after(@found.proposed)
  prove every sought: Sought {
    if is_allowed(sought, @sieve.stage) { is_allowed(sought, @sample.stage) }
  } by {
    rules.was_allowed_before(@sample.stage, @sieve.stage, sought.pattern)
  }

  @sample = Sample.new(@found.measured, @unexplained, tolerance, scanned)
}

// Returns the best contender that has one of the ids. The lists keep the others, as look-alikes and
// for later rounds.
fn best_among<S: Source>(
  library: Index<S>,
  ids: Set<Id>,
  lists: [Shortlist],
  sample: Sample,
  sieve: Sieve,
) -> Leader? {
  proved require every list in lists { library.owns(list) }
  claim never panics
  claim if succeeds and result is some(best) {
    sample.stage.allows(best.pattern) and library.has_block(best.contender.id.block)
  }

  claim if succeeds { is_none_or_among(result, ids) }
  claim if succeeds
      and result is none
      and library.contents() is some(contents)
      and library.hides_none(contents, lists, sample.stage) {
    none_is_allowed(library, contents, ids, sample.stage)
  }

  var narrowed = List<Shortlist>()
  for at, list in lists {
    invariant every kept in narrowed { library.owns(kept) and kept.is_among(ids) }
    invariant if library.contents() is some(contents)
        and (every one in lists { library.is_current(contents, one) }) {
      (every kept in narrowed { library.is_current(contents, kept) }) and every sought: Sought {
        if ids.has(sought.id) and is_on(lists[..at], sought) { is_on(narrowed, sought) }
      }
    }

    part = list.only(ids)
    if part.size() > 0 { narrowed.push(part) }
  }

  best_of(library, edit narrowed, sample, sieve)
}

// Returns the best contender. It passes over the lists that can't beat the best so far.
fn best_of<S: Source>(
  library: Index<S>,
  edit lists: [Shortlist],
  sample: Sample,
  sieve: Sieve,
) -> Leader? {
  proved require every list in lists { library.owns(list) }
  claim never panics
  claim if succeeds {
    every list in lists { library.owns(list) }
  }

  claim if succeeds and result is some(best) {
    sample.stage.allows(best.pattern) and library.has_block(best.contender.id.block)
  }

  claim if succeeds
      and library.contents() is some(contents)
      and (every list in old lists { library.is_current(contents, list) }) {
    (every list in lists { library.is_current(contents, list) }) and every sought: Sought {
      if is_on(old lists, sought) and is_allowed(sought, sample.stage) {
        is_on(lists, sought) and result is not none
      }
    }
  }

  claim every ids: Set<Id> {
    if succeeds and (every list in old lists { list.is_among(ids) }) {
      is_none_or_among(result, ids)
    }
  }

  var leader: Leader? = none, buffer = List<u8>()
  order = lists.sorted_indexes((one, other) => one.ceiling > other.ceiling)
  for done, at in order {
    invariant if library.contents() is some(contents)
        and (every list in old lists { library.is_current(contents, list) }) {
      (every list in lists { library.is_current(contents, list) }) and every sought: Sought {
        every k, list in old lists {
          if list.has(sought) and is_allowed(sought, sample.stage) {
            lists[k].has(sought) and (leader is not none or not order[..done].has(k))
          }
        }
      }
    }

    invariant every ids: Set<Id> {
      if every list in old lists { list.is_among(ids) } {
        (every list in lists { list.is_among(ids) }) and is_none_or_among(leader, ids)
      }
    }

    if leader is some(best) and lists[at].ceiling < best.contender.score { break }
    challenge(library, edit lists[at], edit leader, sample, sieve, edit buffer)
  }

  leader
}

fn challenge<S: Source>(
  library: Index<S>,
  edit list: Shortlist,
  edit leader: Leader?,
  sample: Sample,
  sieve: Sieve,
  edit buffer: List<u8>,
) {
  proved require library.owns(list)
  proved require if leader is some(best) {
    sample.stage.allows(best.pattern) and library.has_block(best.contender.id.block)
  }

  claim never panics

  claim library.owns(list)
  claim every ids: Set<Id> {
    if (old list).is_among(ids) and is_none_or_among(old leader, ids) {
      list.is_among(ids) and is_none_or_among(leader, ids)
    }
  }

  claim if leader is some(best) {
    sample.stage.allows(best.pattern) and library.has_block(best.contender.id.block)
  } else {
    old leader is none
  }

  claim if succeeds
      and library.contents() is some(contents)
      and library.is_current(contents, old list) {
    library.is_current(contents, list) and every sought: Sought {
      if (old list).has(sought) and is_allowed(sought, sample.stage) {
        list.has(sought) and leader is not none
      }
    }
  }

  library.with_records(
    copy list,
    edit buffer,
    records => list.challenge(edit leader, records, sample, sieve),
  )
}

// A round whose choice explains `new_peaks`. The sample is as it was before that.
type Round {
  found: read Findings,
  sample: read Sample,
  new_peaks: List<Peak>,
  new_codes: List<Codes>,
}

fn Round.new(found: Findings, sample: Sample, take new_peaks: List<Peak>) -> Round {
  // The widest come first, since they rule out the most look-alikes.
  new_codes = new_peaks.reversed().map(peak => codes_in(found.tolerance.window(peak.spacing)))
  Round { found, sample, new_peaks, new_codes }
}

// Sifting one substance takes about as long as searching this much of an index.
const bytes_per_substance = 150

// Replaces the lists with the next round's, and returns the contenders that match every new peak.
fn sift_all<S: Source>(
  library: Index<S>,
  edit lists: List<Shortlist>,
  round: Round,
  next_sieve: Sieve,
) -> List<Contender> {
  proved require every list in lists { library.owns(list) }
  claim never panics
  claim if succeeds {
    every list in lists { library.owns(list) }
  }

  claim if succeeds {
    every rival in result { library.has_block(rival.id.block) }
  }

  claim if succeeds and library.contents() is some(contents) {
    were_sifted(library, contents, old lists, lists, next_sieve.stage)
  }

  before = lists.take()
  bytes = before.sum(list => i128(bytes_per_substance * list.size()))
  shares = jobs.shares(before.size, bytes)
  (passed, alike) = apart(sift_by_share(library, before, shares, round, next_sieve))
  spec (passed_by_share, alike_by_share) = (passed, alike)
  lists = jobs.joined(passed)
  rivals = jobs.joined(alike)

  // These steps spare the prover a long search.
  proof {
    index.owns_all(library, passed_by_share, lists)
    has_all_rivals(library, alike_by_share, rivals)
    if library.contents() is some(contents) {
      sifts_every_list(library, contents, before, shares, passed_by_share, lists, next_sieve.stage)
    }
  }

  rivals
}

// The next round's lists from one share of this round's, and the look-alikes that were on them.
type Sifted = (List<Shortlist>, List<Contender>)

// It moves the lists, since they can be long.
fn apart(take sifted: List<Sifted>) -> (List<List<Shortlist>>, List<List<Contender>>) {
  claim identical(result.0, (old sifted).map(share => share.0))
  claim identical(result.1, (old sifted).map(share => share.1))

  var passed = List<List<Shortlist>>(), alike = List<List<Contender>>()
  for (lists, rivals) in take sifted {
    passed.push(lists)
    alike.push(rivals)
  }

  (passed, alike)
}

fn sift_by_share<S: Source>(
  library: Index<S>,
  lists: [Shortlist],
  shares: [jobs.Share],
  round: Round,
  next_sieve: Sieve,
) -> List<Sifted> {
  proved require every list in lists { library.owns(list) }
  proved require every share in shares { share.from <= share.to <= lists.size }
  claim never panics
  claim if succeeds {
    result.size == shares.size and every at in 0..shares.size {
      is_sifted(library, lists[shares[at].from..shares[at].to], result[at], next_sieve.stage)
    }
  }

  cores.map(shares, share => sift_some(library, lists[share.from..share.to], round, next_sieve))
}

fn sift_some<S: Source>(
  library: Index<S>,
  lists: [Shortlist],
  round: Round,
  next_sieve: Sieve,
) -> Sifted {
  proved require every list in lists { library.owns(list) }
  claim never panics
  claim if succeeds { is_sifted(library, lists, result, next_sieve.stage) }

  var passed = List<Shortlist>(), alike = List<Contender>(), buffer = List<u8>()
  for at, list in lists {
    invariant if library.contents() is some(contents) {
      were_sifted(library, contents, lists[..at], passed, next_sieve.stage)
    }

    sifted = library.with_records(list, edit buffer, records => {
      alike.append(round.look_alikes(list, records))
      list.sift(records, next_sieve)
    })

    if sifted.size() > 0 { passed.push(sifted) }
  }

  (passed, alike)
}

fn Round.look_alikes(self, list: Shortlist, records: [u8]) -> List<Contender> {
  proved require records.size == list.records.size
  claim never panics
  claim if succeeds {
    every rival in result { rival.id.block == list.block }
  }

  var alike = List<Contender>(), rival = Substance { name: "", pattern: [] }
  list.each_with(records, @new_codes, (id, packed) => {
    packed.unpack(edit rival.pattern)
    if not @new_peaks.all(peak => @found.has_match(rival, peak)) { return }
    if @sample.score(rival.pattern) is some(score) { alike.push(Contender { id, score }) }
  })

  alike
}

fn name_the_best<S: Source>(library: Index<S>, alike: [Contender]) -> LookAlikes {
  proved require every rival in alike { library.has_block(rival.id.block) }

  ranked = alike.sorted_by(contender => contender.rank())
  names = ranked.first_items(look_alikes_named).map(contender => library.name(contender.id))
  LookAlikes { unnamed: ranked.size - names.size, names }
}
