// Short ways for tests to write peaks, each as a spacing in ten-thousandths and a strength.
import ./findings { Findings }
import ./old_index { Builder }
import ./peaks { Peak, Spacing, Tolerance }
import ./substance { Substance }
import ./index
import ./block

pub fn peaks_of(listed: [(Spacing, Int)]) -> List<Peak> {
  listed.map(((spacing, strength)) => Peak { spacing, strength: strength * 10_000 })
}

pub fn card(name: Str, listed: [(Spacing, Int)]) -> Substance {
  Substance.of(name, peaks_of(listed))
}

// The tolerance is 1%.
pub fn sample(listed: [(Spacing, Int)]) -> Findings {
  Findings.new(peaks_of(listed), Tolerance { basis_points: 100 })
}

pub fn packed(library: [Substance]) -> List<u8> {
  var builder = Builder.new()
  for added in library { builder.add(added) }
  builder.finish()
}

// Its blocks are tiny, so that even a small library has several.
pub fn index_of(library: [Substance]) -> List<u8> {
  var file = copy index.header, writer = index.Writer.new()
  for substances in library.chunks(7) {
    var builder = block.Builder.new()
    for added in substances { builder.add(added.name, added.pattern) }
    sealed = index.seal(builder.finish())
    writer.list(sealed)
    file.extend(sealed.bytes)
  }

  file + writer.ending()
}

pub type InMemory { bytes: List<u8> }

pub InMemory is index.Source {
  fn read_at(self, at: Int, edit into: [u8]) -> Int {
    part = @bytes[at..].first_items(into.size)
    into[..part.size].copy_from(part)
    part.size
  }
}

pub fn opened(file: [u8]) -> index.Index<InMemory> {
  index.open(InMemory { bytes: file }, file.size)
}
