// The order of the lines in a library or a measurement.
import random
import server/scenarios { CommandResult, run_command, write_file }
import ../main { with_each_version }
import ../packing { index_of_pieces }
import ../peaks { Peak, Tolerance }
import ../sample_libraries { joined }
import ../samples { card, index_of, opened, peaks_of, text_of }
import ../scans { Scan }
import ../search

test "of two substances whose lines only differ in order, the first is proposed" with scenarios {
  with_each_version(joined, () => {
    write_file("salt.txt", "3.864 100\n1.929 56\n1.501 59\n")
    expect run_command("identify library.idx salt.txt") == CommandResult {
      stdout: """
        3 peaks measured: 3 explained, 0 unexplained. The tolerance is 0.5%.

        1. Salt, first
           Explains 3 peaks.
           Could also be: Salt, second
           All 5 of its reference peaks were measured.

        Measured peaks
             spacing     strength
              3.8640          100  explained by 1. Salt, first
              1.9290           56  explained by 1. Salt, first
              1.5010           59  explained by 1. Salt, first

        """,
    }

    expect run_command("identify library.idx salt.txt --known Salt").stdout
      .contains("\n1. Salt, first\n   Named with --known.\n")
  })
}

// This needs no model, so it can't share a mistake with one.
test "the order of a substance's lines changes no answer, and the first of twins wins" (seed: u32) {
  var rng = random.new(seed)

  // There are so few spacings that most are listed several times, and some peaks are very faint.
  places = List.filled_by(6, _ => 1_0000 + rng.below(3_0000))
  originals = List.filled_by(10, _ => List.filled_by(2 + rng.below(20), _ => Peak {
    spacing: places[rng.below(places.size)] + 7 * rng.below(2),
    strength: 1 + rng.below(1 + rng.below(1000)),
  }))

  library = originals + originals + originals
  var shuffled = copy library
  for edit listed in shuffled { rng.shuffle(edit listed) }

  measured =
    places.map(place => Peak { spacing: place - 40 + rng.below(81), strength: 1 + rng.below(1000) })

  [before, after] = [library, shuffled].map(listed => {
    file = index_of_pieces([text_of(listed).into_bytes()])
    search.identify(opened(file), measured, Tolerance { basis_points: 50 }, Scan {}, known: [])
  }) else panic("there are two libraries")

  names = after.found.proposed.map(found => found.name)
  expect names.all(name => name.to_int() is some(id) and id < originals.size)
  expect names == before.found.proposed.map(found => found.name)
  expect after.choices == before.choices
}

// This needs no model, so it can't share a mistake with one.
test "shuffling a measurement's lines, or repeating some, changes no answer" (seed: u32) {
  var rng = random.new(seed)

  // There are so few spacings that most are measured more than once.
  places = List.filled_by(6, _ => 1_0000 + rng.below(3_0000))
  library = opened(index_of(List.filled_by(30, id => {
    card("{id}", List.filled_by(2 + rng.below(4), _ => {
      (places[rng.below(places.size)] - 40 + rng.below(81), 1 + rng.below(100))
    }))
  })))

  measured = peaks_of(List.filled_by(12, _ => {
    (places[rng.below(places.size)] + 20 * rng.below(2), 1 + rng.below(1000))
  }))

  var rewritten = measured + measured.first_items(rng.below(measured.size + 1))
  rng.shuffle(edit rewritten)

  tolerance = Tolerance { basis_points: 50 }
  before = search.identify(library, measured, tolerance, Scan {}, known: [])
  after = search.identify(library, rewritten, tolerance, Scan {}, known: [])
  expect after.found.proposed == before.found.proposed and after.choices == before.choices
}
