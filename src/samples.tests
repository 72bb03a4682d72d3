// Short ways for tests to write peaks, each as a spacing in ten-thousandths and a strength.
import ./angles { Instrument, Offset, Wavelength, Zero }
import ./bins
import ./findings { Findings }
import ./index
import ./peaks { Number, Peak, Spacing, Tolerance, Window, all_spacings, max_spacing }
import ./scans { Scan }
import ./shortlist { Id }
import ./sieve { Sieve }
import ./substance { ReferencePeak, Substance }

pub fn peaks_of(listed: [(Spacing, Int)]) -> List<Peak> {
  listed.map(((spacing, strength)) => Peak { spacing, strength: strength * 10_000 })
}

// Unlike `powder index`, this keeps very faint peaks, as an earlier version's index does.
pub fn substance_of(name: Str, listed: [Peak]) -> Substance {
  var pattern = List<ReferencePeak>()
  substance.scale(listed, edit pattern)
  Substance { name, pattern: pattern.sorted_by(peak => peak.spacing) }
}

pub fn card(name: Str, listed: [(Spacing, Int)]) -> Substance {
  substance_of(name, peaks_of(listed))
}

// The tolerance is 1%.
pub fn sample(listed: [(Spacing, Int)]) -> Findings {
  Findings.new(peaks_of(listed), Tolerance { basis_points: 100 })
}

pub fn copper(offset: Offset = 0) -> Instrument {
  Instrument { wavelength: Wavelength { millionths: 1_540_600 }, zero: Zero { offset } }
}

pub fn scan_over(from: Int, to: Int, instrument: Instrument? = none) -> Scan {
  Scan { instrument }.limited_to(from, to) else panic("the ends are in order")
}

// Writes a library whose substances are named by their positions.
pub fn text_of(library: [List<Peak>]) -> Text {
  var text = ""
  for id, listed in library {
    text.add("[{id}]\n")
    for peak in listed {
      text.add("{Number.units(peak.spacing)} {Number.units(peak.strength)}\n")
    }
  }

  text
}

// The text as Windows would save it, with a byte order mark. No character may be past U+FFFF.
pub fn as_utf16(text: Str, is_big_endian: Bool) -> List<u8> {
  var bytes = List<u8>()
  for char in "\u{feff}{text}".chars {
    if is_big_endian { bytes.put_be16(u16(Int(char))) } else { bytes.put_le16(u16(Int(char))) }
  }

  bytes
}

// Its blocks are tiny, so that even a small library has several.
pub const block_size = 7

pub fn index_of(library: [Substance]) -> List<u8> {
  var builder = index.Builder.new(block_size)
  for added in library { builder.add(added.name, added.pattern) }
  builder.finish()
}

pub data InMemory { bytes: List<u8> }

pub InMemory is index.Source {
  fn size(self) -> Size { @bytes.size }
  fn contents(self) -> ProofOnly<List<u8>?> { proof_only(some(@bytes)) }

  fn read_at(self, at: Size, edit into: [u8]) -> Int {
    part = @bytes[at..].first_items(into.size)
    into[..part.size].copy_from(part)
    part.size
  }
}

pub fn opened(file: [u8]) -> index.Index<InMemory> { index.open(InMemory { bytes: file }) }

// Reads every part of the file.
pub fn substances_in_index(file: [u8]) -> List<Substance> {
  library = opened(file)
  every_bin = bins.touched_by([Window { low: 1, high: max_spacing }])
  measured = [Peak { spacing: max_spacing, strength: 1 }]
  sieve = Sieve.new(measured, measured, Tolerance { basis_points: 10_000 }, all_spacings)
  var found = List<(Id, Substance)>()
  lists = library.shortlists(every_bin, sieve)
  for list in lists {
    var buffer = List<u8>()
    records = library.with_records(list, edit buffer, bytes => bytes.list())
    list.each_with(records, [], (id, packed) => {
      var pattern = List<ReferencePeak>()
      packed.unpack(edit pattern)
      found.push((id, Substance { name: library.name(id), pattern }))
    })
  }

  found.sorted_by(((id, _)) => id).map(((_, listed)) => listed)
}
