// Line ends, byte order marks and UTF-16.
import random
import server/scenarios { CommandResult, read_file_bytes, run_command, write_file }
import ../main { refused, refused_as_damaged, with_each_version, with_tool, write_damaged_copy }
import ../notation { Mistake }
import ../packing { index_of_pieces, pieces_of }
import ../peaks { Peak }
import ../sample_libraries { joined, salts }
import ../samples { as_utf16, substances_in_index }
import ../substance { Substance }

test "lines that end in a carriage return alone don't vanish into a comment" with scenarios {
  with_tool(() => {
    reason =
      "line 1: a line ends in a carriage return alone: save it with Windows or Unix line ends"
    write_file("joined", "# From an old Mac\r[Mine]\r5.5 100\r4.4 50\r# Salts\n{salts}")
    expect run_command("index joined idx") == refused("joined: {reason}")

    _ = run_command("index salts idx")
    write_file("peaks", "# d I\r2.82 100\n1.99 55\n")
    expect run_command("identify idx peaks") == refused("peaks: {reason}")
  })
}

test "files may be joined though each starts with a byte order mark" with scenarios {
  with_each_version(joined, () => {
    write_file(
      "parts.txt",
      "\u{feff}3,136\t900\r\n\u{feff}# The rest\r\n1,920\t480\r\n\u{feff}1,637\t260\r\n",
    )
    expect run_command("identify library.idx parts.txt") == CommandResult {
      stdout: """
        3 peaks measured: 3 explained, 0 unexplained. The tolerance is 0.5%.

        1. Silicon, Si
           Explains 3 peaks.
           All 3 of its reference peaks were measured.

        Measured peaks
             spacing     strength
              3.1360          900  explained by 1. Silicon, Si
              1.9200          480  explained by 1. Silicon, Si
              1.6370          260  explained by 1. Silicon, Si

        """,
    }
  })
}

test "a UTF-16 file is refused for being that, once the index is known to be good" with scenarios {
  with_tool(() => {
    reason = "line 1: the file is in UTF-16: save it as UTF-8"
    is_big_endian = each(false, true)
    end = each("\r\n", "\n")
    lines = "3,345\t2400{end}4,262\t520{end}"
    write_file("peaks", as_utf16(lines, is_big_endian))
    write_file("library", as_utf16("[Quartz]{end}{lines}", is_big_endian))
    _ = run_command("index salts idx")
    expect run_command("identify idx peaks") == refused("peaks: {reason}")

    before = read_file_bytes("idx") else panic("it was just made")
    expect run_command("index library idx") == refused("library: {reason}")
    expect read_file_bytes("idx") == before
    expect run_command("index library other")
      == refused("other: this isn't an index, so it won't be replaced")

    write_damaged_copy("idx")
    expect run_command("identify damaged peaks") == refused_as_damaged()
  })
}

const peak_lines = ["2.821 100\n", " 1,994;55\r\n", "\r3 1e2\n", "\n", "\r\n", "# [x]\r\n"]
const heading_lines = ["[a]\n", " [b\u{feff}]\r\n"]
const bad_lines = ["0 1\n", "[\n", "# a\r1 2\n", " \u{feff}# a\n", "1 \u{feff}2\n", "1 2\u{feff}\n"]

// Returns a file's text, and the same with some byte order marks at the starts of its lines.
fn with_and_without_marks(edit rng: random.Rng, is_library: Bool) -> (Text, Text) {
  var lines = List<Text>()
  for _ in 0..rng.below(6) {
    if is_library { lines.push(heading_lines[rng.below(heading_lines.size)]) }
    for _ in 0..8 { lines.push(peak_lines[rng.below(peak_lines.size)]) }
  }

  if rng.below(3) == 0 {
    lines.insert(rng.below(lines.size + 1), bad_lines[rng.below(bad_lines.size)])
  }

  lines.push(["", "4 4"][rng.below(2)])
  (lines.join(""), lines.map(line => "\u{feff}".repeat(rng.below(3)) + line).join(""))
}

type Reading = library(List<Substance>) | measurement(List<Peak>) | refused(Mistake)

fn reading_of(text: [u8], is_library: Bool, piece_size: Size) -> Reading {
  {
    if not is_library { return :measurement(notation.parse_peaks(text)) }
    Reading.library(substances_in_index(index_of_pieces(pieces_of(text, piece_size, 20))))
  } catch Mistake(mistake) {
    :refused(mistake)
  }
}

// This needs no model, so it can't share a mistake with one.
test "byte order marks at the starts of lines change neither what's read nor why it's refused" (
  seed: u32,
) {
  var rng = random.new(seed)
  is_library = each(true, false)
  (plain, marked) = with_and_without_marks(edit rng, is_library)
  piece_size = rng.below(200)
  expect reading_of(marked, is_library, piece_size) == reading_of(plain, is_library, piece_size)
}

// Otherwise it would all be in memory at once, and be packed on one core.
test "a library is cut into pieces even if every name has a mark before it" {
  entry = "\u{feff}".repeat(each(0, 1, 2)) + "[a]\n1 1\n2 1\n"
  expect pieces_of(entry.repeat(50), 100, 100).all(piece => piece.size <= 200)
}

test "a file is refused as UTF-16 just when it starts as one does, whatever follows" (
  seed: u32,
  stray: List<u8>,
) {
  var rng = random.new(seed)
  is_library = each(true, false)
  (text, _) = with_and_without_marks(edit rng, is_library)
  utf16 = as_utf16(text, each(true, false))
  for file in [utf16, utf16[..2] + stray, utf16[..1] + stray, stray, concat([text, stray])] {
    is_called_utf16 = reading_of(file, is_library, rng.below(200)) is :refused(mistake)
      and "{mistake}".contains("UTF-16")
    expect is_called_utf16 == (file.be16(0) == 0xfeff or file.le16(0) == 0xfeff)
  }
}
