import ./old_writer { packed }
import ./peaks { Peak, Window, max_spacing }
import ./samples { card, substance_of }
import ./substance { Substance }

fn small_index() -> List<u8> {
  listed = [Peak { spacing: 300, strength: 2 }, Peak { spacing: 5, strength: 1 }]
  packed([substance_of("é", listed)])
}

// Reads every part of the file.
fn substances_in_old_index(file: [u8]) -> List<Substance> {
  opened = open(file)
  every_bin = bins.touched_by([Window { low: 1, high: max_spacing }])
  opened.candidates(every_bin).list().map(id => {
    var pattern = List<ReferencePeak>()
    opened.read_pattern(id, edit pattern)
    Substance { name: opened.name(id), pattern }
  })
}

test "the format, worked by hand" {
  file = small_index()
  expect file[..file.size - 4] == concat([
    [0x89, 'P', 'O', 'W', 'D', 'E', 'R', 1, 1, 0, 0, 0, 8, 0, 0, 0],
    [2, 0xc3, 0xa9, 5, 50, 0xa7, 0x02, 100],  // The name, and then gaps of 5 and 295.
    [0, 0, 0, 0, 8, 0, 0, 0],
    [0xac, 0x02, 3, 5, 1, 0],  // Row 300 has cell 5, with id 0.
  ])
}

test "every substance is read back" (entries: List<(Text, Peak, Peak, List<Peak>)>) {
  library = entries.map(((name, first, second, more)) => substance_of(name, more + [first, second]))
  expect substances_in_old_index(packed(library)) == library
}

test "an excerpt has the known substances even if nothing matches them, in the library's order" {
  library = [
    card("known, first", [(100, 1), (200, 1)]),
    card("measured", [(5000, 1), (5001, 1)]),
    card("other", [(100, 1), (200, 1)]),
    card("known, last", [(100, 1), (200, 1)]),
  ]
  measured = bins.touched_by([Window { low: 5000, high: 5001 }])
  expect samples.substances_in_index(open(packed(library)).excerpt(measured, [copy "known".bytes]))
    == [library[0], library[1], library[3]]
}

test "a file that's cut short, or has any bit flipped, is refused" {
  file = small_index()
  for size in 0..signature.size { expect open(file[..size]) fails Unreadable.not_an_index }
  for size in signature.size..file.size { expect open(file[..size]) fails Damaged {} }
  for bit in 0..8 * file.size {
    var flipped = copy file
    flipped[bit / 8] ^= u8(1) << (bit % 8)
    match bit / 8 {
      0..=6 => expect open(flipped) fails Unreadable.not_an_index
      7 => expect open(flipped) fails Unreadable.other_version
      else => expect open(flipped) fails Damaged {}
    }
  }
}

test "nonsense is refused even if its checksum is right" {
  (at, byte) = each(
    (count_at, 9),  // The offsets don't fit in the file.
    (16, 9),        // The name is longer than its record.
    (17, 0xff),     // The name isn't UTF-8.
    (19, 0),        // A spacing is 0.
    (20, 101),      // A percent is too large.
    (28, 7),        // The record ends inside a peak.
    (28, 9),        // The record ends after the records do.
  )

  var file = small_index()
  file[at] = u8(byte)
  file.store_le32(file.size - 4, crc.crc32(0, file[..file.size - 4]))
  expect substances_in_old_index(file) fails Damaged {}
}
