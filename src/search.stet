// Proposes one substance after another, each time searching the peaks that are still unexplained.
import ./findings { Findings }
import ./fit { Sample }
import ./index { Index }
import ./peaks { Peak, Tolerance }
import ./substance { ReferencePeak }

// A substance that's good enough to propose.
type Contender { id: Size, score: F64 }

pub fn identify(library: Index, measured: [Peak], tolerance: Tolerance) -> Findings {
  claim if succeeds {
    is_permutation(result.measured, measured) and result.tolerance == tolerance
  }

  var found = Findings.new(measured, tolerance)
  loop {
    // Of two that score the same, this picks the first in the library.
    best =
      contenders(library, Sample.of(found)).max_by(contender => contender.score) else return found
    if not found.propose(library.substance(best.id)) { panic("a contender has a new peak") }
  }
}

fn contenders(library: Index, sample: Sample) -> List<Contender> {
  var passed = List<Contender>(), pattern = List<ReferencePeak>()
  for id in library.candidates(sample.measured.bins, sample.unexplained.bins).iter() {
    library.read_pattern(id, edit pattern)
    if sample.score(pattern) is some(score) { passed.push(Contender { id, score }) }
  }

  passed
}
