import random
import ./peaks { Number, Peak, Tolerance }
import ./samples { as_utf16, opened, peaks_of, substances_in_index }
import ./search
import ./substance { Substance }

// The text comes `step` bytes at a time.
fn pieces_of(text: [u8], piece_size: Size, step: Size) -> List<List<u8>> {
  var cutter = Cutter.new(piece_size), pieces = List<List<u8>>(), at = 0
  loop {
    piece = cutter.next(() => {
      bytes = text[at..].first_items(step)
      at += bytes.size
      if bytes.is_empty() { none } else { bytes.list() }
    })

    pieces.push(piece else return pieces)
  }
}

fn index_of_pieces(pieces: [List<u8>]) -> List<u8> {
  var file = copy index.header, joined = Joined.new()
  for piece in pieces { joined.add(pack(piece), bytes => file.extend(bytes)) }
  file.extend(joined.writer.ending())
  expect file.size == joined.writer.size
  file
}

const cards = "# [x]\n[a]\n1 1\n2 1\n\n [b]\r\n3 1\r\n4 1\r\n[c]\n5 1\n6 1\n[d]\n1 1\n2 1"

fn search_for_cards(file: [u8]) -> search.Outcome {
  measured =
    peaks_of([(1_0000, 3), (2_0000, 3), (3_0000, 2), (4_0000, 2), (5_0000, 1), (6_0000, 1)])
  search.identify(opened(file), measured, Tolerance { basis_points: 0 })
}

test "wherever a library is cut, nothing is lost" (size: u8, step: u8) {
  text = "\u{feff}{cards}"
  pieces = pieces_of(text, size % 40, 1 + step % 20)
  expect pieces.flatten() == text.bytes
  outcome = search_for_cards(index_of_pieces(pieces))
  expect outcome.found.proposed.map(proposed => proposed.name) == ["a", "b", "c"]
  expect outcome.look_alikes[0].names == ["d"]
}

test "the first mistake is refused with its line in the whole library" (size: u8, step: u8) {
  pieces = pieces_of("{cards}\n[e]\n1 1\n[f]\nx\n", size % 40, 1 + step % 20)
  expect index_of_pieces(pieces) fails Mistake { line_number: 15, problem: :no_pair }
}

test "a piece may have more substances than a block can" {
  text = "[x]\n7 1\n8 1\n".repeat(block.max_substances - 1) + cards
  outcome = search_for_cards(index_of_pieces([text.bytes.list()]))
  expect outcome.found.proposed.map(proposed => proposed.name) == ["a", "b", "c"]
}

fn text_of(library: [List<Peak>]) -> Text {
  var text = ""
  for id, listed in library {
    text.add("[{id}]\n")
    for peak in listed {
      text.add("{Number.units(peak.spacing)} {Number.units(peak.strength)}\n")
    }
  }

  text
}

// Most are at, beside or under 0.5% of the strongest, and ties are common.
fn any_faint_peaks(edit rng: random.Rng) -> List<Peak> {
  strongest = 1 + rng.below(1 << rng.below(48))
  edge = strongest / 200
  strengths = [strongest, rng.below(strongest), edge + 1, edge, edge, edge - 1, edge / 2, 1]
  var listed = List.filled_by(1 + rng.below(1 + rng.below(40)), _ => Peak {
    spacing: 1_0000 + 999 * rng.below(20),
    strength: max(strengths[rng.below(strengths.size)], 1),
  })

  listed.insert(rng.below(listed.size + 1), Peak { spacing: 2_0000, strength: strongest })
  listed
}

// The spacings and percents that README.md says an index keeps.
fn plain_pattern(listed: [Peak]) -> List<(Int, Int)> {
  ranked = listed.sorted_by(peak => (peak.strength, peak.spacing)).reversed()
  strongest = ranked[0].strength
  kept = ranked[..2] + ranked[2..].filter(peak => 1000 * peak.strength >= 5 * strongest)
  kept.map(peak => (Int(peak.spacing), max((200 * peak.strength / strongest + 1) / 2, 1))).sorted()
}

test "an index has each peak of at least 0.5%, and a fainter one only for a pair" (seed: u32) {
  var rng = random.new(seed)
  listed = List.filled_by(20, _ => any_faint_peaks(edit rng))
  indexed = substances_in_index(index_of_pieces(pieces_of(text_of(listed), rng.below(2000), 50)))
  expect indexed.size == listed.size
  for id, stored in indexed {
    expect stored.pattern.map(peak => (Int(peak.spacing), Int(peak.percent))).sorted()
      == plain_pattern(listed[id])
  }
}

test "every peak that's left out is counted, wherever the library is cut" (seed: u32) {
  var rng = random.new(seed), joined = Joined.new()
  listed = List.filled_by(20, _ => any_faint_peaks(edit rng))
  for piece in pieces_of(text_of(listed), rng.below(2000), 50) {
    joined.add(pack(piece), _ => {})
  }

  expect joined.left_out == listed.sum(one => one.size - plain_pattern(one).size)
}

fn any_peaks_between(
  edit rng: random.Rng,
  count: Size,
  weakest: Int,
  strongest: Int,
) -> List<Peak> {
  List.filled_by(count, _ => Peak {
    spacing: 1_0000 + rng.below(4_0000),
    strength: weakest + rng.below(strongest - weakest + 1),
  })
}

// This needs no model, so it can't share a mistake with one.
test "peaks that no scan would show change no answer, however many are listed" (seed: u32) {
  var rng = random.new(seed)
  visible =
    List.filled_by(8, _ => any_peaks_between(edit rng, 2 + rng.below(12), 10_0000, 100_0000))
  calculated = visible.map(listed => {
    var all = listed + any_peaks_between(edit rng, rng.below(400), 1, 400)
    rng.shuffle(edit all)
    all
  })

  measured = visible[..1 + rng.below(3)].flatten()
  [before, after] = [visible, calculated].map(listed => {
    file = index_of_pieces([text_of(listed).into_bytes()])
    search.identify(opened(file), measured, Tolerance { basis_points: 50 })
  }) else panic("there are two libraries")

  expect after.found.proposed.map(found => found.name)
    == before.found.proposed.map(found => found.name)
  expect after.look_alikes == before.look_alikes
}

// This needs no model, so it can't share a mistake with one.
test "the order of a substance's lines changes no answer, and the first of twins wins" (seed: u32) {
  var rng = random.new(seed)

  // There are so few spacings that most are listed several times, and some peaks are very faint.
  places = List.filled_by(6, _ => 1_0000 + rng.below(3_0000))
  originals = List.filled_by(10, _ => List.filled_by(2 + rng.below(20), _ => Peak {
    spacing: places[rng.below(places.size)] + 7 * rng.below(2),
    strength: 1 + rng.below(1 + rng.below(1000)),
  }))

  library = originals + originals + originals
  var shuffled = copy library
  for edit listed in shuffled { rng.shuffle(edit listed) }

  measured =
    places.map(place => Peak { spacing: place - 40 + rng.below(81), strength: 1 + rng.below(1000) })

  [before, after] = [library, shuffled].map(listed => {
    file = index_of_pieces([text_of(listed).into_bytes()])
    search.identify(opened(file), measured, Tolerance { basis_points: 50 })
  }) else panic("there are two libraries")

  names = after.found.proposed.map(found => found.name)
  expect names.all(name => name.to_int() is some(id) and id < originals.size)
  expect names == before.found.proposed.map(found => found.name)
  expect after.look_alikes == before.look_alikes
}

const peak_lines = ["2.821 100\n", " 1,994;55\r\n", "\r3 1e2\n", "\n", "\r\n", "# [x]\r\n"]
const heading_lines = ["[a]\n", " [b\u{feff}]\r\n"]
const bad_lines = ["0 1\n", "[\n", "# a\r1 2\n", " \u{feff}# a\n", "1 \u{feff}2\n", "1 2\u{feff}\n"]

// Returns a file's text, and the same with some byte order marks at the starts of its lines.
fn with_and_without_marks(edit rng: random.Rng, is_library: Bool) -> (Text, Text) {
  var lines = List<Text>()
  for _ in 0..rng.below(6) {
    if is_library { lines.push(heading_lines[rng.below(heading_lines.size)]) }
    for _ in 0..8 { lines.push(peak_lines[rng.below(peak_lines.size)]) }
  }

  if rng.below(3) == 0 {
    lines.insert(rng.below(lines.size + 1), bad_lines[rng.below(bad_lines.size)])
  }

  lines.push(["", "4 4"][rng.below(2)])
  (lines.join(""), lines.map(line => "\u{feff}".repeat(rng.below(3)) + line).join(""))
}

type Reading = library(List<Substance>) | measurement(List<Peak>) | refused(Mistake)

fn reading_of(text: [u8], is_library: Bool, piece_size: Size) -> Reading {
  {
    if not is_library { return :measurement(notation.parse_peaks(text)) }
    Reading.library(substances_in_index(index_of_pieces(pieces_of(text, piece_size, 20))))
  } catch Mistake(mistake) {
    :refused(mistake)
  }
}

// This needs no model, so it can't share a mistake with one.
test "byte order marks at the starts of lines change neither what's read nor why it's refused" (
  seed: u32,
) {
  var rng = random.new(seed)
  is_library = each(true, false)
  (plain, marked) = with_and_without_marks(edit rng, is_library)
  piece_size = rng.below(200)
  expect reading_of(marked, is_library, piece_size) == reading_of(plain, is_library, piece_size)
}

// Otherwise it would all be in memory at once, and be packed on one core.
test "a library is cut into pieces even if every name has a mark before it" {
  entry = "\u{feff}".repeat(each(0, 1, 2)) + "[a]\n1 1\n2 1\n"
  expect pieces_of(entry.repeat(50), 100, 100).all(piece => piece.size <= 200)
}

test "a file is refused as UTF-16 just when it starts as one does, whatever follows" (
  seed: u32,
  stray: List<u8>,
) {
  var rng = random.new(seed)
  is_library = each(true, false)
  (text, _) = with_and_without_marks(edit rng, is_library)
  utf16 = as_utf16(text, each(true, false))
  for file in [utf16, utf16[..2] + stray, utf16[..1] + stray, stray, concat([text, stray])] {
    is_called_utf16 = reading_of(file, is_library, rng.below(200)) is :refused(mistake)
      and "{mistake}".contains("UTF-16")
    expect is_called_utf16 == (file.be16(0) == 0xfeff or file.le16(0) == 0xfeff)
  }
}
