import random
import ./bins
import ./block
import ./index_format { Damaged }
import ./old_index
import ./old_writer
import ./peaks { BasisPoints, Spacing, all_spacings, max_spacing }
import ./plain
import ./samples { InMemory, block_size, card, index_of, opened, peaks_of, scan_over, substance_of }

// The tolerance is 0.5%.
fn outcome_of(library: [Substance], measured: [(Spacing, Int)], known: [Text] = []) -> Outcome {
  search_file(index_of(library), peaks_of(measured), Tolerance { basis_points: 50 }, Scan {}, known)
}

fn search_file(
  file: [u8],
  measured: [Peak],
  tolerance: Tolerance,
  scan: Scan,
  known: [Text],
) -> Outcome {
  library = opened(file)
  looked_up = known.map(name => KnownName { name, ids: library.answering(name) })
  identify(library, measured, tolerance, scan, looked_up)
}

fn Outcome.look_alikes(self) -> List<LookAlikes> { @choices.map(choice => choice.look_alikes) }

fn names_found(library: [Substance], measured: [(Spacing, Int)], known: [Text] = []) -> List<Text> {
  outcome_of(library, measured, known).found.proposed.map(proposed => proposed.name)
}

test "a peak within the tolerance matches, whichever side of a boundary it's on" {
  // These cover several bins, on both sides of the place where bins double in width.
  for measured in 3_2568..3_2968 {
    reach = measured / 200
    for (offset, matches) in [
      (-reach - 1, false),
      (-reach, true),
      (reach, true),
      (reach + 1, false),
    ] {
      // The other peak of the pair may be the narrower or the wider.
      for other in [2_0000, 5_0000] {
        library = [card("x", [(measured + offset, 1), (other, 9)])]
        expect names_found(library, [(measured, 1), (other, 9)]).size == Int(matches)
      }
    }
  }
}

test "a mixture is taken apart, with its main substance first" {
  library = [
    card("trace", [(1500, 100), (2500, 50)]),
    card("absent", [(1000, 20), (2000, 20), (7000, 100)]),
    card("minor", [(1000, 100), (4000, 60), (5000, 30)]),
    card("main", [(1000, 100), (2000, 70), (3000, 40)]),
  ]
  measured: List<(Spacing, Int)> = [
    (1000, 130),
    (2000, 70),
    (3000, 40),
    (4000, 18),
    (5000, 9),
    (1500, 4),
    (2500, 2),
    (9000, 3),
  ]
  expect names_found(library, measured) == ["main", "minor", "trace"]
}

test "of two identical substances, only the first is proposed" {
  listed: List<(Spacing, Int)> = [(1000, 100), (2000, 70)]
  expect names_found([card("first", listed), card("second", listed)], listed) == ["first"]
}

test "one new peak can be enough for another substance" {
  library = [card("a", [(1000, 100), (2000, 70), (3000, 70)]), card("b", [(1000, 100), (4000, 50)])]
  expect names_found(library, [(1000, 100), (2000, 70), (3000, 70), (4000, 5)]) == ["a", "b"]
}

test "substances that would explain the same peaks are named, best first" {
  library = [
    card("far", [(1004, 100), (2008, 70), (3012, 40)]),
    card("partial", [(1000, 100), (2000, 70)]),
    card("near", [(1001, 100), (2002, 70), (3003, 40)]),
    card("exact", [(1000, 100), (2000, 70), (3000, 40)]),
    card("minor", [(1000, 100), (4000, 50), (5000, 50)]),
    card("minor's twin", [(4001, 100), (5001, 50), (6000, 40)]),
  ]
  outcome = outcome_of(library, [(1000, 100), (2000, 70), (3000, 40), (4000, 5), (5000, 5)])
  expect outcome.found.proposed.map(proposed => proposed.name) == ["exact", "minor"]
  expect outcome.look_alikes().map(alike => alike.names) == [["near", "far"], ["minor's twin"]]
}

test "a faint peak beside an explained one doesn't hide the best second substance" {
  library = [
    card("main", [(3_3430, 100), (4_2570, 60), (1_8180, 40)]),
    card("right", [(3_3430, 100), (2_5000, 30), (2_0000, 30)]),
    card("wrong", [(2_5000, 100), (2_0000, 20)]),
  ]
  measured: List<(Spacing, Int)> = [
    (3_3430, 1000),
    (4_2570, 600),
    (1_8180, 400),
    (2_5000, 200),
    (2_0000, 200),
    (3_3605, 5),
  ]
  expect names_found(library, measured) == ["main", "right"]
}

test "a faint peak at the spacing of a strong one doesn't turn silver into gold" {
  library = [
    card("gold", [(2_3550, 100), (2_0390, 52), (1_4420, 32), (1_2300, 36), (1_1770, 12)]),
    card("silver", [(2_3590, 100), (2_0440, 40), (1_4450, 25), (1_2310, 26), (1_1800, 12)]),
  ]
  measured: List<(Spacing, Int)> = [(2_3570, 100), (2_3570, 10), (2_0415, 45), (1_4435, 30)]
  expect names_found(library, measured[..1] + measured[2..]) == ["silver"]
  expect names_found(library, measured.reversed()) == ["silver"]
  expect names_found(library, measured) == ["silver"]
}

fn outcome_between(
  library: [Substance],
  measured: [(Spacing, Int)],
  from: Int,
  to: Int,
) -> Outcome {
  tolerance = Tolerance { basis_points: 50 }
  identify(opened(index_of(library)), peaks_of(measured), tolerance, scan_over(from, to), known: [])
}

test "a peak at a scan's end is missing, and one just past it doesn't count" {
  for (spacing, is_found) in [(1_9999, true), (2_0000, false), (5_0000, false), (5_0001, true)] {
    library = [card("x", [(spacing, 100), (3_0000, 30), (4_0000, 30)])]
    outcome = outcome_between(library, [(3_0000, 1), (4_0000, 1)], 2_0000, 5_0000)
    expect outcome.found.proposed.size == Int(is_found)
  }
}

test "a peak past a scan's end counts if it matches a measured one" {
  library = [card("x", [(1_9950, 100), (3_0000, 30), (4_0000, 90)])]
  expect outcome_between(library, [(2_0000, 1), (3_0000, 1)], 2_0000, 5_0000).found.proposed
    == library
}

test "a scan has to reach two of the whole pattern's four strongest peaks" {
  library = [card("x", [(1_0000, 100), (1_1000, 90), (1_2000, 80), (3_0000, 70), (4_0000, 60)])]
  expect outcome_between(library, [(3_0000, 70), (4_0000, 60)], 2_0000, 5_0000).found.proposed == []
}

test "peaks outside the scan lose neither the best fit nor a place among the look-alikes" {
  measured: List<(Spacing, Int)> = [(3_0000, 100), (4_0000, 50)]
  library = List.filled(block_size, card("near", [(3_0020, 100), (4_0020, 50)]))
    + [card("exact", measured + [(1_0000, 100), (9_0000, 100)])]
    + [card("twin", measured + [(1_5000, 100), (1_6000, 100)])]
  outcome = outcome_between(library, measured, 2_0000, 5_0000)
  expect outcome.found.proposed.map(proposed => proposed.name) == ["exact"]
  expect outcome.look_alikes()[0].names == ["twin", "near", "near"]
}

test "known substances go first, in the order given, and the search goes on" {
  library = [
    card("main", [(1000, 100), (2000, 70), (3000, 40)]),
    card("minor", [(4000, 100), (5000, 60)]),
    card("trace", [(6000, 100), (7000, 50)]),
  ]
  measured: List<(Spacing, Int)> = [
    (1000, 100),
    (2000, 70),
    (3000, 40),
    (4000, 20),
    (5000, 12),
    (6000, 4),
    (7000, 2),
  ]
  expect names_found(library, measured, ["trace"]) == ["trace", "main", "minor"]
  expect names_found(library, measured, ["trace", "minor"]) == ["trace", "minor", "main"]
  expect names_found(library, measured, ["minor", "trace"]) == ["minor", "trace", "main"]
}

test "a name's turn goes to its best fit, or the first of a tie, and any may be a look-alike" {
  measured: List<(Spacing, Int)> = [(3_0000, 100), (4_0000, 50)]
  near: List<(Spacing, Int)> = [(3_0020, 100), (4_0020, 50)]
  library = List.filled(block_size - 1, card("x, far", [(3_0100, 100), (4_0100, 50)]))
    + [card("x, first", near), card("x, second", near), card("exact", measured)]
  outcome = outcome_of(library, measured, ["x"])
  expect outcome.found.proposed.map(proposed => proposed.name) == ["x, first"]
  expect outcome.look_alikes()
    == [LookAlikes { names: ["exact", "x, second", "x, far"], unnamed: block_size - 2 }]
}

test "a known substance that doesn't meet the conditions is passed over, and no other is" {
  library = [
    card("main", [(1000, 100), (2000, 70)]),
    card("minor", [(4000, 100), (5000, 60)]),
    card("minor's twin", [(4001, 100), (5001, 60)]),
    card("absent", [(8000, 100), (9000, 60)]),
    card("one key", [(1000, 100), (9000, 10)]),
    card("mostly missing", [(1000, 50), (2000, 50), (9000, 100)]),
  ]
  measured: List<(Spacing, Int)> = [(1000, 100), (2000, 70), (4000, 20), (5000, 12)]
  known: List<Text> = ["absent", "one key", "mostly missing", "minor", "minor's twin", "minor"]
  outcome = outcome_of(library, measured, known)
  expect outcome.found.proposed.map(proposed => proposed.name) == ["minor", "main"]
  expect outcome.turns.map(turn => turn.is_passed_over) == [true, true, true, false, true, true]
}

test "a name that's given twice has two turns" {
  library = [
    card("main", [(1000, 100), (2000, 70)]),
    card("x, faint", [(6000, 100), (7000, 50)]),
    card("x, strong", [(4000, 100), (5000, 60)]),
  ]
  measured: List<(Spacing, Int)> = [
    (1000, 100),
    (2000, 70),
    (4000, 20),
    (5000, 12),
    (6000, 4),
    (7000, 2),
  ]
  expect names_found(library, measured, ["x"]) == ["x, strong", "main", "x, faint"]
  expect names_found(library, measured, ["x", "x"]) == ["x, strong", "x, faint", "main"]
}

test "an empty sample or an empty library finds nothing" {
  expect names_found([card("x", [(1000, 1), (2000, 1)])], []) == []
  expect names_found([], [(1000, 1), (2000, 1)]) == []
}

// A generated peak lies near one of a few places, so that near misses are common.
type Place = Int where 0 <= it < 8
type Drawn { place: Place, offset: u8, strength: u8 }
type DrawnTolerance = Int where 0 <= it <= 150

fn Drawn.peak(self) -> Peak {
  Peak { spacing: 8100 + 4096 * @place + @offset, strength: 1 + Int(@strength) }
}

// The model has no index, bins or windows.
type Model { measured: List<Peak>, unexplained: List<Peak>, basis_points: Int }

fn Model.is_near(self, peak: Peak, reference: ReferencePeak) -> Bool {
  (peak.spacing - reference.spacing).abs() * 10_000 <= peak.spacing * @basis_points
}

fn Model.may_propose(self, candidate: Substance) -> Bool {
  pattern = candidate.pattern
  missing = pattern.filter(reference => not @measured.any(peak => @is_near(peak, reference)))
  fresh = pattern.filter(reference => @unexplained.any(peak => @is_near(peak, reference)))
  keys = pattern.sorted_by(peak => peak.percent).reversed()

  keys.first_items(4).count(key => not missing.has(key)) >= 2
    and keys.first_items(4).any(key => fresh.has(key))
    and fresh.sum(peak => peak.percent) > missing.sum(peak => peak.percent)
}

test "each round considers just what a scan of the whole library would" (
  cards: List<(Drawn, Drawn, List<Drawn>)>,
  drawn: List<Drawn>,
  basis_points: DrawnTolerance,
) {
  library = cards.map(((first, second, more)) => {
    substance_of("x", (more.first_items(5) + [first, second]).map(one => one.peak()))
  })

  measured = drawn.map(one => one.peak()).sorted_by(peak => peak.spacing)
  indexed = opened(index_of(library))
  tolerance = Tolerance { basis_points }

  var model = Model { measured, unexplained: measured, basis_points }
  var so_far = Findings.new(measured, tolerance), buffer = List<u8>()
  sieve = Sieve.new(measured, measured, tolerance, all_spacings)
  var lists = indexed.shortlists(bins.around(measured, tolerance), sieve)
  for proposed in identify(indexed, measured, tolerance, Scan {}, known: []).found.proposed {
    sample = Sample.new(measured, model.unexplained, tolerance, all_spacings)
    var places = List<Int>()
    for list in lists {
      indexed.with_records(list, edit buffer, records => {
        list.each_with(records, [], (id, _) => places.push(id.block * block_size + id.place))
      })
    }

    considered = places.sorted()
      .map(place => library[place])
      .filter(listed => sample.score(listed.pattern) is not none)
    expect considered == library.filter(candidate => model.may_propose(candidate))
    expect considered.has(proposed) and so_far.propose(proposed)
    model.unexplained = model.unexplained.filter(peak => {
      not proposed.pattern.any(reference => model.is_near(peak, reference))
    })

    next_sieve = Sieve.new(measured, model.unexplained, tolerance, all_spacings)
    lists = lists.map(list => {
      indexed.with_records(list, edit buffer, records => list.sift(records, next_sieve))
    })
  }

  expect not library.any(candidate => model.may_propose(candidate))
}

fn expect_plain_outcome(
  library: [Substance],
  measured: [Peak],
  tolerance: Tolerance,
  scan: Scan = Scan {},
  known: [Text] = [],
) {
  outcome = search_file(index_of(library), measured, tolerance, scan, known)
  old_file = old_writer.packed(library)
  names = known.map(name => copy name.bytes)
  excerpt = old_index.open(old_file).excerpt(bins.around(measured, tolerance), names)
  expect search_file(excerpt, measured, tolerance, scan, known) == outcome

  expected = plain.proposals(library, measured, tolerance, scan.range?.spacings, known)
  expect outcome.turns == List.filled_by(known.size, at => Turn {
    name: known[at],
    is_passed_over: not expected.any(proposal => proposal.known_at == at),
  })

  expect outcome.found.proposed == expected.map(proposal => proposal.chosen)
  expect outcome.choices == expected.map(proposal => Choice {
    is_named: proposal.known_at is not none,
    look_alikes: LookAlikes {
      names: proposal.look_alikes.first_items(3),
      unnamed: max(proposal.look_alikes.size - 3, 0),
    },
  })
}

// The same again, for a scan that only ran between two spacings.
fn expect_plain_outcome_between(
  library: [Substance],
  measured: [Peak],
  tolerance: Tolerance,
  ends: (Spacing, Spacing),
) {
  if ends.0 == ends.1 { return }

  scan = scan_over(min(ends.0, ends.1), max(ends.0, ends.1))
  expect_plain_outcome(library, measured.filter(peak => scan.covers(peak.spacing)), tolerance, scan)
}

test "near misses and ties come out as in the plain search" (
  cards: List<(Drawn, Drawn, List<Drawn>)>,
  drawn: List<Drawn>,
  basis_points: DrawnTolerance,
  ends: (Drawn, Drawn),
) {
  library = List.filled_by(cards.size, id => {
    (first, second, more) = cards[id]
    substance_of("{id}", (more.first_items(9) + [first, second]).map(one => one.peak()))
  })

  (measured, tolerance) = (drawn.map(one => one.peak()), Tolerance { basis_points })
  expect_plain_outcome(library, measured, tolerance)
  expect_plain_outcome_between(
    library,
    measured,
    tolerance,
    (ends.0.peak().spacing, ends.1.peak().spacing),
  )
}

// Each is the narrowest spacing of a made-up library. Its widest is eleven times that.
const scales = [1, 100, 1_1000, 5_0000, max_spacing / 11]
const tolerances: List<BasisPoints> = [0, 5, 50, 50, 100, 100, 700, 10_000]

fn any_peaks_at_scale(edit rng: random.Rng, count: Size, scale: Int, unit: Int) -> List<Peak> {
  List.filled_by(count, _ => Peak {
    spacing: scale + rng.below(1 + rng.below(10 * scale)),
    strength: unit * (1 + rng.below(1 + rng.below(1 + rng.below(100)))),
  })
}

test "noisy mixtures come out as in the plain search, at any scale" (seed: u32) {
  var rng = random.new(seed)
  scale = scales[rng.below(scales.size)]
  unit = 1 << rng.below(54)
  patterns = List.filled_by(60, _ => any_peaks_at_scale(edit rng, 2 + rng.below(20), scale, unit))
  var measured = any_peaks_at_scale(edit rng, rng.below(20), scale, 1)
  for _ in 0..=rng.below(3) {
    for peak in patterns[rng.below(patterns.size)] {
      if rng.below(8) == 0 { continue }
      spacing = peak.spacing - rng.below(2) * rng.below(1 + peak.spacing / 300)
      measured.push(Peak { spacing, strength: peak.strength + rng.below(peak.strength) })
    }
  }

  // Some patterns come twice.
  library = List.filled_by(80, id => substance_of("{id}", patterns[id % patterns.size]))
  tolerance = Tolerance { basis_points: tolerances[rng.below(tolerances.size)] }
  expect_plain_outcome(library, measured, tolerance)

  ends = any_peaks_at_scale(edit rng, 2, scale, 1)
  expect_plain_outcome_between(library, measured, tolerance, (ends[0].spacing, ends[1].spacing))
}

// The sieve can't tell a peak that's just outside a window from one that's just inside it.
test "mixtures with faint peaks at the edges of windows come out as in the plain search" (
  seed: u32,
) {
  var rng = random.new(seed)
  places = List.filled_by(8, _ => 1_0000 + rng.below(3_0000))
  library = List.filled_by(30, id => card("{id}", List.filled_by(2 + rng.below(3), _ => {
    (places[rng.below(places.size)], 1 + rng.below(100))
  })))

  var measured = List<(Spacing, Int)>()
  for place in places {
    measured.push((place, 100 + rng.below(900)))
    measured.push((place + place / 199 + 1 + rng.below(3), 1))
  }

  expect_plain_outcome(library, peaks_of(measured), Tolerance { basis_points: 50 })

  // Nor can it tell which side of a scan's end a peak is on.
  ends: (Spacing, Spacing) = (places[0] - 1 + rng.below(3), places[1] - 1 + rng.below(3))
  expect_plain_outcome_between(library, peaks_of(measured), Tolerance { basis_points: 50 }, ends)
}

test "known substances come out as in the plain search" (seed: u32) {
  var rng = random.new(seed)

  // There are so few spacings and families that ties, look-alikes and passing over are common.
  places = List.filled_by(12, _ => 1_0000 + rng.below(3_0000))
  patterns = List.filled_by(30, _ => List.filled_by(2 + rng.below(4), _ => Peak {
    spacing: places[rng.below(places.size)] - 40 + rng.below(81),
    strength: 1 + rng.below(100),
  }))

  library = List.filled_by(40, id => substance_of("{rng.below(6)}, {id}", patterns[id % 30]))
  measured = places[rng.below(6)..].map(spacing => Peak { spacing, strength: 1 + rng.below(1000) })
  known = List.filled_by(1 + rng.below(5), _ => {
    if rng.below(3) == 0 { copy library[rng.below(library.size)].name } else { "{rng.below(6)}" }
  })

  tolerance = Tolerance { basis_points: tolerances[rng.below(tolerances.size)] }
  expect_plain_outcome(library, measured, tolerance, known: known)

  scan = scan_over(1_5000, 3_5000)
  expect_plain_outcome(
    library,
    measured.filter(peak => scan.covers(peak.spacing)),
    tolerance,
    scan,
    known,
  )
}

test "a pattern may have more strength than a record can total" {
  listed: List<(Spacing, Int)> = List.filled_by(700, at => (1000 + 100 * at, 1))

  // Just over half of its peaks have to be there.
  for count in [350, 351] {
    measured = peaks_of(listed[700 - count..])
    outcome = identify(
      opened(index_of([card("x", listed)])),
      measured,
      Tolerance { basis_points: 0 },
      Scan {},
      known: [],
    )
    expect outcome.found.proposed.size == count - 350
  }
}

test "nonsense with the right checksums is refused or searched, and never crashes" (
  edits: List<(u16, u8)>,
) {
  listed: List<(Spacing, Int)> = [(12_2000, 9), (12_2500, 5), (12_3500, 3)]
  var builder = block.Builder.new()
  for count in [2, 3, 3] { builder.add("x", card("x", listed[..count]).pattern) }
  var packed = builder.finish()
  for (at, byte) in edits.first_items(3) { packed.bytes[Int(at) % packed.bytes.size] = byte }

  sealed = index.seal(packed)
  var writer = index.Writer.new()
  writer.list(sealed)
  library = opened(concat([index.header, sealed.bytes, writer.ending()]))
  _ = identify(
    library,
    peaks_of(listed),
    Tolerance { basis_points: 10 },
    Scan {},
    known: [],
  ) catch Damaged(_) {
    return
  }
}

// An index whose byte at `changed_at` is different whenever a read starts there.
type Changing { file: InMemory, changed_at: Int }

Changing is Source {
  fn size(self) -> Size { @file.size() }
  fn contents(self) -> ProofOnly<List<u8>?> { proof_only(none) }

  fn read_at(self, at: Size, edit into: [u8]) -> Int {
    count = @file.read_at(at, edit into)
    if at == @changed_at { into[0] ^= 1 }
    count
  }
}

// The proof that the search misses nothing stops at a file that changes, so this has to be noticed.
test "a block that changes before it's read again is refused" {
  listed: List<(Spacing, Int)> = [(1000, 100), (2000, 70), (3000, 40)]
  file = index_of(List.filled(block_size, card("x", listed)))

  // The directory has one block's listing, and the first read of that block starts at its pairs.
  listing = file[file.size - 32..]
  records_at = index.header.size + listing.load_le32(0)
  changed_at = each(records_at, records_at + listing.load_le32(8))
  library = index.open(Changing { file: InMemory { bytes: file }, changed_at })
  expect identify(
    library,
    peaks_of(listed),
    Tolerance { basis_points: 50 },
    Scan {},
    known: [],
  ) fails Damaged {}
}
