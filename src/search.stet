// Proposes one substance after another, each time searching the peaks that are still unexplained.
import ./findings { Findings }
import ./fit { Sample }
import ./index { Index }
import ./peaks { Peak, Tolerance }
import ./substance { ReferencePeak, Substance }

// A substance that's good enough to propose.
type Contender { id: Size, score: F64 }

pub data Outcome {
  found: Findings,

  // For each proposed substance, the names of the others that could have been proposed for the
  // same peaks, best first. Gold and silver, for one, have almost the same pattern.
  look_alikes: List<List<Text>>,
}

pub fn identify(library: Index, measured: [Peak], tolerance: Tolerance) -> Outcome {
  claim if succeeds {
    is_permutation(result.found.measured, measured) and result.found.tolerance == tolerance
  }

  var found = Findings.new(measured, tolerance), look_alikes = List<List<Text>>()
  loop {
    // The sort is stable, so the first in the library wins a tie.
    ranked = contenders(library, Sample.of(found)).sorted_by(contender => -contender.score)
    best = ranked.first() else return Outcome { found, look_alikes }
    chosen = library.substance(best.id)
    look_alikes.push(names_of_look_alikes(library, found, chosen, ranked[1..]))
    if not found.propose(chosen) { panic("a contender has a new peak") }
  }
}

fn contenders(library: Index, sample: Sample) -> List<Contender> {
  var passed = List<Contender>(), pattern = List<ReferencePeak>()
  for id in library.candidates(sample.measured.bins, sample.unexplained.bins).iter() {
    library.read_pattern(id, edit pattern)
    if sample.score(pattern) is some(score) { passed.push(Contender { id, score }) }
  }

  passed
}

// Returns the rivals that match every peak that `chosen` is about to explain.
fn names_of_look_alikes(
  library: Index,
  found: Findings,
  chosen: Substance,
  rivals: [Contender],
) -> List<Text> {
  new_peaks =
    found.measured.filter(peak => found.has_match(chosen, peak) and found.explainer(peak) is none)
  rivals.filter_map(contender => {
    rival = library.substance(contender.id)
    if new_peaks.all(peak => found.has_match(rival, peak)) { rival.name } else { none }
  })
}
