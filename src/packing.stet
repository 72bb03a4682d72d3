// Packs a library a piece at a time, so that every core can take a piece.
import ./block
import ./index { Sealed }
import ./library
import ./notation { Mistake }
import ./substance { ReferencePeak }

// Cuts a library's text into pieces that each start with a substance.
pub type Cutter { piece_size: Size, text: List<u8> = [] }

pub fn Cutter.new(piece_size: Size = 512 * 1024) -> Cutter { Cutter { piece_size } }

// `more` returns the library's next bytes, or none at its end.
pub fn Cutter.next<E>(edit self, more: fn() -> List<u8>? fails E) -> List<u8>? {
  var searched: Size = 0
  @text.reserve_exact(@piece_size + @piece_size / 8)  // The last read usually goes past the size.
  while more() is some(bytes) {
    @text.extend(bytes)
    if @text.size < @piece_size { continue }
    if library.last_heading(@text, searched) is some(start) {
      rest = @text.split_off(start)
      return replace(edit @text, rest)
    }

    searched = @text.size
  }

  if @text.is_empty() { none } else { @text.take() }
}

// A mistake's line is counted from the start of its piece.
pub type Packed = blocks(List<Sealed>, lines: Int, left_out: Int) | mistake(Mistake)

pub fn pack(piece: [u8]) -> Packed {
  var blocks = List<Sealed>(), filler = index.Filler.new(block.max_substances)
  var pattern = List<ReferencePeak>(), left_out = 0
  lines = library.read(piece, (name, edit listed) => {
    written = listed.size
    substance.leave_out_faint(edit listed)
    left_out += written - listed.size
    substance.scale(listed, edit pattern)
    if filler.add(name, pattern) is some(sealed) { blocks.push(sealed) }
  }) catch Mistake(mistake) {
    return :mistake(mistake)
  }

  if filler.flush() is some(sealed) { blocks.push(sealed) }
  :blocks(blocks, lines, left_out)
}

// The pieces that have been joined so far. `left_out` is how many very faint peaks they lost.
pub type Joined {
  pub readonly writer: index.Writer = index.Writer.new(),
  pub readonly left_out: Int = 0,
  lines: Int = 0,
}

pub fn Joined.new() -> Joined { Joined {} }

// Passes the next piece's part of the index to `write`, or fails with its mistake.
pub fn Joined.add<E>(edit self, piece: Packed, write: fn([u8]) fails E | Mistake) {
  match piece {
    :mistake(mistake) => fail Mistake { ..mistake, line_number: @lines + mistake.line_number }
    :blocks(blocks, lines, left_out) => {
      @lines += lines
      @left_out += left_out
      for sealed in blocks {
        @writer.list(sealed)
        write(sealed.bytes)
      }
    }
  }
}
