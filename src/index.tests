import ./peaks { Peak, Tolerance, all_spacings }
import ./samples { card, index_of, opened, substance_of, substances_in_index }

fn small_index() -> List<u8> { index_of([card("é", [(300, 2), (100, 1)])]) }

test "the format, worked by hand" {
  pairs: List<u8> = [0x2c, 1, 1, 0, 0, 0, 0x2c, 1, 1, 0, 100, 0, 0x37, 0x07, 0, 0]
  records: List<u8> = concat([[2, 1, 0, 0, 150, 0, 0, 0, 50, 150, 50, 100], [0; 64]])
  names: List<u8> = [2, 0xc3, 0xa9]
  var ending = List<u8>()
  for part in [pairs, records, names] {
    ending.extend([u8(part.size), 0, 0, 0])
    ending.put_le32(crc.crc32(0, part))
  }

  ending.extend([1, 0, 0, 0])
  ending.put_le32(crc.crc32(0, ending))
  expect small_index() == concat([[0x89], "POWDER", [2], pairs, records, names, ending])
}

test "every substance is read back" (entries: List<(Text, Peak, Peak, List<Peak>)>) {
  library = entries.map(((name, first, second, more)) => substance_of(name, more + [first, second]))
  expect substances_in_index(index_of(library)) == library
}

// Nothing is measured, so the search has no use for any part of the file.
fn check(file: [u8], by_searching: Bool) {
  if not by_searching { return opened(file).check() }

  _ = opened(file)
    .shortlists(bins.touched_by([]), Sieve.new([], [], Tolerance { basis_points: 0 }, all_spacings))
}

test "a file that's cut short, is too long, or has any bit flipped, is refused" {
  by_searching = each(true, false)
  file = small_index()
  for size in 0..signature.size {
    expect check(file[..size], by_searching) fails Unreadable.not_an_index
  }

  for size in signature.size..file.size {
    expect check(file[..size], by_searching) fails Damaged {}
  }

  expect check(concat([file, [0]]), by_searching) fails Damaged {}
  expect check(concat([file, file]), by_searching) fails Damaged {}
  for bit in 0..8 * file.size {
    var flipped = copy file
    flipped[bit / 8] ^= u8(1) << (bit % 8)
    match bit / 8 {
      0..=6 => expect check(flipped, by_searching) fails Unreadable.not_an_index
      7 => expect check(flipped, by_searching) fails Unreadable.other_version
      else => expect check(flipped, by_searching) fails Damaged {}
    }
  }
}

test "damage is noticed in any of several blocks" {
  by_searching = each(true, false)
  file = index_of(List.filled(40, card("x", [(300, 2), (100, 1)])))
  for at in header.size..file.size {
    var flipped = copy file
    flipped[at] ^= u8(1) << (at % 8)
    expect check(flipped, by_searching) fails Damaged {}
  }
}

test "a name is looked up in every block" {
  library = opened(index_of(List.filled_by(20, at => card("{at % 8}, no. {at}", [(3, 2), (1, 1)]))))
  expect library.answering("3").keys().map(id => library.name(id))
    == ["3, no. 3", "3, no. 11", "3, no. 19"]
  expect library.answering("3, no. 11").keys() == [Id { block: 1, place: 4 }]
  expect library.answering("8").is_empty()
}

test "damaged names aren't searched" {
  var file = small_index()
  file[file.find_bytes("é") else panic("it's the name")] ^= 1
  expect opened(file).answering("é") fails Damaged {}
}
