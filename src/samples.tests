// Short ways for tests to write peaks, each as a spacing in ten-thousandths and a strength.
import ./findings { Findings }
import ./index
import ./peaks { Peak, Spacing, Tolerance }
import ./substance { Substance }

pub fn peaks_of(listed: [(Spacing, Int)]) -> List<Peak> {
  listed.map(((spacing, strength)) => Peak { spacing, strength: strength * 10_000 })
}

pub fn card(name: Str, listed: [(Spacing, Int)]) -> Substance {
  Substance.of(name, peaks_of(listed))
}

// The tolerance is 1%.
pub fn sample(listed: [(Spacing, Int)]) -> Findings {
  Findings.new(peaks_of(listed), Tolerance { basis_points: 100 })
}

// Its blocks are tiny, so that even a small library has several.
pub const block_size = 7

pub fn index_of(library: [Substance]) -> List<u8> {
  var builder = index.Builder.new(block_size)
  for added in library { builder.add(added.name, added.pattern) }
  builder.finish()
}

pub data InMemory { bytes: List<u8> }

pub InMemory is index.Source {
  fn size(self) -> Size { @bytes.size }
  fn known(self) -> ProofOnly<List<u8>?> { proof_only(some(@bytes)) }

  fn read_at(self, at: Size, edit into: [u8]) -> Int {
    part = @bytes[at..].first_items(into.size)
    into[..part.size].copy_from(part)
    part.size
  }
}

pub fn opened(file: [u8]) -> index.Index<InMemory> { index.open(InMemory { bytes: file }) }
