// Reference peaks that are under 0.5% of their substance's strongest.
import random
import server/scenarios { CommandResult, run_command, write_file }
import ../main { refused, with_index, with_tool }
import ../packing { Joined, index_of_pieces, pack, pieces_of }
import ../peaks { Peak, Tolerance }
import ../sample_libraries { calculated }
import ../samples { opened, substances_in_index, text_of }
import ../scans { Scan }
import ../search

test "the summary counts the very faint peaks that were left out" with scenarios {
  with_tool(() => {
    write_file("calculated", calculated.text)
    expect run_command("index calculated idx") == CommandResult {
      stdout: "Indexed 3 substances in 1,934 bytes.\nLeft out 5 very faint peaks.\n",
    }

    // The first faint peak stays, to make up a pair.
    for (faint, second_line) in [
      (1, ""),
      (2, "Left out 1 very faint peak.\n"),
      (1201, "Left out 1,200 very faint peaks.\n"),
    ] {
      write_file("tail", "[Other]\n2.821 100\n" + "1.994 0.4\n".repeat(faint))
      expect run_command("index tail idx")
        == CommandResult { stdout: "Indexed 1 substance in 138 bytes.\n{second_line}" }
    }
  })
}

test "very faint reference peaks don't hide a second substance" with scenarios {
  with_index(calculated, () => {
    write_file(
      "salty",
      "# Sand, sample no. 2\n4.257 22\n3.342 100\n2,821 30,5\n2.457 8\n1,994 16\n1.818 14\n1.628 5.5\n",
    )

    expect run_command("identify library.idx salty") == CommandResult {
      stdout: """
        7 peaks measured: 7 explained, 0 unexplained. The tolerance is 0.5%.

        1. Quartz, SiO2
           Explains 4 peaks.
           Missing 1 of its 5 reference peaks, 1% of its pattern's strength:
             spacing     strength
              2.2370           1%

        2. Halite, NaCl
           Explains 3 peaks that no earlier substance did.
           All 3 of its reference peaks were measured.

        Measured peaks
             spacing     strength
              4.2570           22  explained by 1. Quartz, SiO2
              3.3420          100  explained by 1. Quartz, SiO2
              2.8210         30.5  explained by 2. Halite, NaCl
              2.4570            8  explained by 1. Quartz, SiO2
              1.9940           16  explained by 2. Halite, NaCl
              1.8180           14  explained by 1. Quartz, SiO2
              1.6280          5.5  explained by 2. Halite, NaCl

        """,
    }
  })
}

test "one very faint peak stays to make up a pair, and the rest explain nothing" with scenarios {
  with_index(calculated, () => {
    write_file("flake", "6.150 900\n2.050 3\n1.538 3\n")
    expect run_command("identify library.idx flake") == CommandResult {
      stdout: """
        3 peaks measured: 2 explained, 1 unexplained. The tolerance is 0.5%.

        1. Flake, no. 3
           Explains 2 peaks.
           Take care: so few peaks can match by chance.
           All 2 of its reference peaks were measured.

        Measured peaks
             spacing     strength
              6.1500          900  explained by 1. Flake, no. 3
              2.0500            3  explained by 1. Flake, no. 3
              1.5380            3  unexplained

        """,
    }
  })
}

test "a very faint peak's line is still checked for mistakes" with scenarios {
  with_tool(() => {
    write_file("typo", "[a]\n1 100\n2 50\n0 0.01\n")
    expect run_command("index typo idx")
      == refused("typo: line 4: a spacing must be a number from 0.0001 to 429496 angstroms")
  })
}

// Most are at, beside or under 0.5% of the strongest, and ties are common.
fn any_faint_peaks(edit rng: random.Rng) -> List<Peak> {
  strongest = 1 + rng.below(1 << rng.below(48))
  edge = strongest / 200
  strengths = [strongest, rng.below(strongest), edge + 1, edge, edge, edge - 1, edge / 2, 1]
  var listed = List.filled_by(1 + rng.below(1 + rng.below(40)), _ => Peak {
    spacing: 1_0000 + 999 * rng.below(20),
    strength: max(strengths[rng.below(strengths.size)], 1),
  })

  listed.insert(rng.below(listed.size + 1), Peak { spacing: 2_0000, strength: strongest })
  listed
}

// The spacings and percents that README.md says an index keeps.
fn plain_pattern(listed: [Peak]) -> List<(Int, Int)> {
  ranked = listed.sorted_by(peak => (peak.strength, peak.spacing)).reversed()
  strongest = ranked[0].strength
  kept = ranked[..2] + ranked[2..].filter(peak => 1000 * peak.strength >= 5 * strongest)
  kept.map(peak => (Int(peak.spacing), max((200 * peak.strength / strongest + 1) / 2, 1))).sorted()
}

test "an index has each peak of at least 0.5%, and a fainter one only for a pair" (seed: u32) {
  var rng = random.new(seed)
  listed = List.filled_by(20, _ => any_faint_peaks(edit rng))
  indexed = substances_in_index(index_of_pieces(pieces_of(text_of(listed), rng.below(2000), 50)))
  expect indexed.size == listed.size
  for id, stored in indexed {
    expect stored.pattern.map(peak => (Int(peak.spacing), Int(peak.percent))).sorted()
      == plain_pattern(listed[id])
  }
}

test "every peak that's left out is counted, wherever the library is cut" (seed: u32) {
  var rng = random.new(seed), joined = Joined.new()
  listed = List.filled_by(20, _ => any_faint_peaks(edit rng))
  for piece in pieces_of(text_of(listed), rng.below(2000), 50) {
    joined.add(pack(piece), _ => {})
  }

  expect joined.left_out == listed.sum(one => one.size - plain_pattern(one).size)
}

fn any_peaks_between(
  edit rng: random.Rng,
  count: Size,
  weakest: Int,
  strongest: Int,
) -> List<Peak> {
  List.filled_by(count, _ => Peak {
    spacing: 1_0000 + rng.below(4_0000),
    strength: weakest + rng.below(strongest - weakest + 1),
  })
}

// This needs no model, so it can't share a mistake with one.
test "peaks that no scan would show change no answer, however many are listed" (seed: u32) {
  var rng = random.new(seed)
  visible =
    List.filled_by(8, _ => any_peaks_between(edit rng, 2 + rng.below(12), 10_0000, 100_0000))
  with_faint = visible.map(listed => {
    var all = listed + any_peaks_between(edit rng, rng.below(400), 1, 400)
    rng.shuffle(edit all)
    all
  })

  measured = visible[..1 + rng.below(3)].flatten()
  [before, after] = [visible, with_faint].map(listed => {
    file = index_of_pieces([text_of(listed).into_bytes()])
    search.identify(opened(file), measured, Tolerance { basis_points: 50 }, Scan {}, known: [])
  }) else panic("there are two libraries")

  expect after.found.proposed.map(found => found.name)
    == before.found.proposed.map(found => found.name)
  expect after.choices == before.choices
}
