// Short ways for tests to write peaks, each as a spacing in ten-thousandths and a strength.
import ./findings { Findings }
import ./old_index { Builder }
import ./peaks { Peak, Spacing, Tolerance }
import ./substance { Substance }

pub fn peaks_of(listed: [(Spacing, Int)]) -> List<Peak> {
  listed.map(((spacing, strength)) => Peak { spacing, strength: strength * 10_000 })
}

pub fn card(name: Str, listed: [(Spacing, Int)]) -> Substance {
  Substance.of(name, peaks_of(listed))
}

// The tolerance is 1%.
pub fn sample(listed: [(Spacing, Int)]) -> Findings {
  Findings.new(peaks_of(listed), Tolerance { basis_points: 100 })
}

pub fn packed(library: [Substance]) -> List<u8> {
  var builder = Builder.new()
  for added in library { builder.add(added) }
  builder.finish()
}
