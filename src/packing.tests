import ./peaks { Tolerance }
import ./samples { opened, peaks_of }
import ./scans { Scan }
import ./search

// The text comes `step` bytes at a time.
pub fn pieces_of(text: [u8], piece_size: Size, step: Size) -> List<List<u8>> {
  var cutter = Cutter.new(piece_size), pieces = List<List<u8>>(), at = 0
  loop {
    piece = cutter.next(() => {
      bytes = text[at..].first_items(step)
      at += bytes.size
      if bytes.is_empty() { none } else { bytes.list() }
    })

    pieces.push(piece else return pieces)
  }
}

pub fn index_of_pieces(pieces: [List<u8>]) -> List<u8> {
  var file = copy index.header, joined = Joined.new()
  for piece in pieces { joined.add(pack(piece), bytes => file.extend(bytes)) }
  file.extend(joined.writer.ending())
  expect file.size == joined.writer.size
  file
}

const cards = "# [x]\n[a]\n1 1\n2 1\n\n [b]\r\n3 1\r\n4 1\r\n[c]\n5 1\n6 1\n[d]\n1 1\n2 1"

fn search_for_cards(file: [u8]) -> search.Outcome {
  measured =
    peaks_of([(1_0000, 3), (2_0000, 3), (3_0000, 2), (4_0000, 2), (5_0000, 1), (6_0000, 1)])
  search.identify(opened(file), measured, Tolerance { basis_points: 0 }, Scan {}, known: [])
}

test "wherever a library is cut, nothing is lost" (size: u8, step: u8) {
  text = "\u{feff}{cards}"
  pieces = pieces_of(text, size % 40, 1 + step % 20)
  expect pieces.flatten() == text.bytes
  outcome = search_for_cards(index_of_pieces(pieces))
  expect outcome.found.proposed.map(proposed => proposed.name) == ["a", "b", "c"]
  expect outcome.choices[0].look_alikes.names == ["d"]
}

test "the first mistake is refused with its line in the whole library" (size: u8, step: u8) {
  pieces = pieces_of("{cards}\n[e]\n1 1\n[f]\nx\n", size % 40, 1 + step % 20)
  expect index_of_pieces(pieces) fails Mistake { line_number: 15, problem: :no_pair }
}

test "a piece may have more substances than a block can" {
  text = "[x]\n7 1\n8 1\n".repeat(block.max_substances - 1) + cards
  outcome = search_for_cards(index_of_pieces([text.bytes.list()]))
  expect outcome.found.proposed.map(proposed => proposed.name) == ["a", "b", "c"]
}
