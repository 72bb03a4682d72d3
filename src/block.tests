import ./peaks { Peak, Window, max_spacing }
import ./samples { card, substance_of }
import ./substance { Substance }

fn block_of(library: [Substance]) -> Block {
  var builder = Builder.new()
  for added in library { builder.add(added.name, added.pattern) }
  builder.finish()
}

// Reads every part of the block.
fn substances_in_block(packed: Block) -> List<Substance> {
  Block { bytes, records_at, names_at, .. } = packed
  every_bin = Wanted.of(bins.touched_by([Window { low: 1, high: max_spacing }]))
  records = bytes[records_at..names_at]
  found = candidates(bytes[..records_at], records, every_bin)
  found.sorted_by(candidate => candidate.place).map(candidate => {
    var pattern = List<ReferencePeak>()
    candidate.slots(records).unpack(edit pattern)
    Substance { name: name_at(bytes[names_at..], candidate.place), pattern }
  })
}

fn small_block() -> Block {
  block_of([card("é", [(2, 1), (4, 2), (7, 4)]), card("b", [(8, 1), (300, 1)])])
}

test "the format, worked by hand" {
  Block { bytes, records_at, names_at, .. } = small_block()
  expect bytes[names_at..] == [2, 0xc3, 0xa9, 1, 'b']
  expect bytes[records_at..names_at] == concat([
    [2, 1, 1, 0, 200, 0, 0, 0, 4, 150, 100, 100],  // The shorter comes first.
    [3, 1, 0, 0, 175, 0, 0, 0, 0, 1, 2, 3, 25, 50, 128 + 100],
    [0; lanes],
  ])
}

test "every substance is read back" (entries: List<(Text, Peak, Peak, List<Peak>)>) {
  library = entries.map(((name, first, second, more)) => substance_of(name, more + [first, second]))
  if library.is_empty() { return }
  expect substances_in_block(block_of(library)) == library
}

test "a full block may have all its pairs in one row, and all its records in one run" {
  library = List.filled(max_substances, card("x", [(9, 1), (9, 1), (9, 1), (9, 1)]))
  Block { bytes, records_at, names_at, .. } = block_of(library)
  wanted = Wanted.of(bins.touched_by([Window { low: 9, high: 9 }]))
  found = candidates(bytes[..records_at], bytes[records_at..names_at], wanted)
  places = found.map(candidate => Int(candidate.place))
  expect places == List.filled_by(max_substances, place => place)
}

test "records that make no sense are refused" {
  (at, byte) = each(
    (0, 99),   // A record is longer than all of them.
    (1, 3),    // There are too many.
    (12, 10),  // The last is cut short.
    (13, 0),   // There are too few.
  )

  var packed = small_block()
  packed.bytes[packed.records_at + at] = u8(byte)
  expect substances_in_block(packed) fails Damaged {}
}

test "a name that's cut short, missing or not UTF-8 is refused" {
  expect name_at([2, 'a'], 0) fails Damaged {}
  expect name_at([1, 'a'], 1) fails Damaged {}
  expect name_at([1, 0xff], 0) fails Damaged {}
}

test "a name is found at every place of a full block, and no block has more" {
  names: List<u8> = List.filled(max_substances, "\u{1}x").join("").into_bytes()
  expect places_answering(names, "x") == List.filled_by(max_substances, place => u16(place))
  expect places_answering(concat([names, [1, 'x']]), "x") fails Damaged {}
  expect places_answering([2, 'x'], "x") fails Damaged {}
}
