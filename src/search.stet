// Proposes one substance after another, each time searching the peaks that are still unexplained.
import ./bins
import ./findings { Findings }
import ./fit { Sample }
import ./index { Index, Source }
import ./jobs
import ./peaks { Peak, Tolerance, is_ascending }
import ./rules { has_new_peak }
import ./shortlist { Id, Shortlist }
import ./sieve { Sieve, codes_in }
import ./slots { Codes }
import ./substance { ReferencePeak, Substance }

const look_alikes_named = 3

// The other substances that could have been proposed for the same peaks. Gold and silver, for one,
// have almost the same pattern. Only the best few are named, best first.
pub data LookAlikes { names: List<Text> = [], unnamed: Size = 0 }

// Each proposed substance has its look-alikes at the same position.
pub data Outcome { found: Findings, look_alikes: List<LookAlikes> }
  where look_alikes.size == found.proposed.size

// A substance that's good enough to propose.
type Contender { id: Id, score: F64 }

// The best is the least, and the first in the library wins a tie.
fn Contender.rank(self) -> (F64, Id) { (-@score, @id) }

spec fn all_were_allowed(found: Findings) -> Bool {
  every turn, chosen in found.proposed {
    found.stage_after(found.proposed[..turn]).allows(chosen.pattern)
  }
}

pub fn identify<S: Source>(library: Index<S>, measured: [Peak], tolerance: Tolerance) -> Outcome {
  claim if succeeds {
    is_permutation(result.found.measured, measured) and result.found.tolerance == tolerance
  }

  // Each substance that it proposes meets README.md's two conditions, given the earlier ones.
  claim if succeeds { all_were_allowed(result.found) }

  var found = Findings.new(measured, tolerance), look_alikes = List<LookAlikes>()
  var unexplained = copy found.measured
  var sieve = Sieve.new(found.measured, unexplained, tolerance)
  var lists = library.shortlists(bins.around(measured, tolerance), sieve)
  loop {
    invariant unexplained == found.stage_after(found.proposed).unexplained
    invariant is_ascending(unexplained) and all_were_allowed(found)

    sample = Sample.new(found.measured, unexplained, tolerance)
    (id, pattern) = best_of(library, edit lists, sample, sieve)
      else return Outcome { found, look_alikes }
    chosen = Substance { name: library.name(id), pattern }
    new_peaks = unexplained.filter(peak => found.has_match(chosen, peak))
    unexplained = found.left_by(chosen, unexplained)

    sieve = Sieve.new(found.measured, unexplained, tolerance)

    // The widest come first, since they rule out the most look-alikes.
    new_codes = new_peaks.reversed().map(peak => codes_in(tolerance.window(peak.spacing)))
    var alike = sift_all(library, edit lists, Round { found, sample, new_peaks, new_codes }, sieve)
    alike.retain(rival => rival.id != id)
    look_alikes.push(name_the_best(library, alike))
    proof has_new_peak(sample.stage, chosen.pattern)
    is_new = found.propose(chosen)
    prove is_new
  }
}

// Returns the best contender's id and pattern. It only scores those that might beat the best so
// far, and drops any of those that turns out not to be good enough.
fn best_of<S: Source>(
  library: Index<S>,
  edit lists: [Shortlist],
  sample: Sample,
  sieve: Sieve,
) -> (Id, List<ReferencePeak>)? {
  claim if succeeds and result is some((_, pattern)) { sample.stage.allows(pattern) }

  var best: Contender? = none, best_pattern = List<ReferencePeak>()
  var pattern = List<ReferencePeak>(), buffer = List<u8>()
  for at in lists.sorted_indexes((one, other) => one.ceiling > other.ceiling) {
    if best is some(leader) and lists[at].ceiling < leader.score { break }

    list = copy lists[at]
    library.with_records(list, edit buffer, records => {
      lists[at].retain(records, sieve, (id, packed, ceiling) => {
        if best is some(leader) and ceiling < leader.score { return true }

        packed.unpack(edit pattern)
        contender = Contender { id, score: sample.score(pattern) else return false }
        if best is some(leader) and leader.rank() < contender.rank() { return true }

        best = contender
        swap(edit best_pattern, edit pattern)
        true
      })
    })
  }

  ((try best).id, best_pattern)
}

// A round whose choice explains `new_peaks`. The sample is as it was before that.
type Round { found: read Findings, sample: read Sample, new_peaks: [Peak], new_codes: [Codes] }

// Sifting one substance takes about as long as searching this much of an index.
const bytes_per_substance = 150

// Replaces the lists with the next round's, and returns the contenders that match every new peak.
fn sift_all<S: Source>(
  library: Index<S>,
  edit lists: List<Shortlist>,
  round: Round,
  next_sieve: Sieve,
) -> List<Contender> {
  before = lists.take()
  bytes = bytes_per_substance * before.sum(list => list.size())
  sifted = jobs.run(before.size, bytes, (at, edit buffer) => {
    library.with_records(
      before[at],
      edit buffer,
      records => round.sift(before[at], records, next_sieve),
    )
  })

  var alike = List<Contender>()
  for (list, rivals) in take sifted {
    if list.size() > 0 { lists.push(list) }
    alike.append(rivals)
  }

  alike
}

fn Round.sift(
  self,
  list: Shortlist,
  records: [u8],
  next_sieve: Sieve,
) -> (Shortlist, List<Contender>) {
  var alike = List<Contender>(), rival = Substance { name: "", pattern: [] }
  list.each_with(records, @new_codes, (id, packed) => {
    packed.unpack(edit rival.pattern)
    if not @new_peaks.all(peak => @found.has_match(rival, peak)) { return }
    if @sample.score(rival.pattern) is some(score) { alike.push(Contender { id, score }) }
  })

  (list.sift(records, next_sieve), alike)
}

fn name_the_best<S: Source>(library: Index<S>, alike: [Contender]) -> LookAlikes {
  ranked = alike.sorted_by(contender => contender.rank())
  names = ranked.first_items(look_alikes_named).map(contender => library.name(contender.id))
  LookAlikes { unnamed: ranked.size - names.size, names }
}
