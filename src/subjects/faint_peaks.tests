// Reference peaks that are under 0.5% of their substance's strongest.
import server/scenarios { CommandResult, run_command, write_file }
import ../main { refused, with_index, with_tool }
import ../sample_libraries { calculated }

test "the summary counts the very faint peaks that were left out" with scenarios {
  with_tool(() => {
    write_file("calculated", calculated.text)
    expect run_command("index calculated idx") == CommandResult {
      stdout: "Indexed 3 substances in 1,934 bytes.\nLeft out 5 very faint peaks.\n",
    }

    // The first faint peak stays, to make up a pair.
    for (faint, second_line) in [
      (1, ""),
      (2, "Left out 1 very faint peak.\n"),
      (1201, "Left out 1,200 very faint peaks.\n"),
    ] {
      write_file("tail", "[Other]\n2.821 100\n" + "1.994 0.4\n".repeat(faint))
      expect run_command("index tail idx")
        == CommandResult { stdout: "Indexed 1 substance in 138 bytes.\n{second_line}" }
    }
  })
}

test "very faint reference peaks don't hide a second substance" with scenarios {
  with_index(calculated, () => {
    write_file(
      "salty",
      "# Sand, sample no. 2\n4.257 22\n3.342 100\n2,821 30,5\n2.457 8\n1,994 16\n1.818 14\n1.628 5.5\n",
    )

    expect run_command("identify library.idx salty") == CommandResult {
      stdout: """
        7 peaks measured: 7 explained, 0 unexplained. The tolerance is 0.5%.

        1. Quartz, SiO2
           Explains 4 peaks.
           Missing 1 of its 5 reference peaks, 1% of its pattern's strength:
             spacing     strength
              2.2370           1%

        2. Halite, NaCl
           Explains 3 peaks that no earlier substance did.
           All 3 of its reference peaks were measured.

        Measured peaks
             spacing     strength
              4.2570           22  explained by 1. Quartz, SiO2
              3.3420          100  explained by 1. Quartz, SiO2
              2.8210         30.5  explained by 2. Halite, NaCl
              2.4570            8  explained by 1. Quartz, SiO2
              1.9940           16  explained by 2. Halite, NaCl
              1.8180           14  explained by 1. Quartz, SiO2
              1.6280          5.5  explained by 2. Halite, NaCl

        """,
    }
  })
}

test "one very faint peak stays to make up a pair, and the rest explain nothing" with scenarios {
  with_index(calculated, () => {
    write_file("flake", "6.150 900\n2.050 3\n1.538 3\n")
    expect run_command("identify library.idx flake") == CommandResult {
      stdout: """
        3 peaks measured: 2 explained, 1 unexplained. The tolerance is 0.5%.

        1. Flake, no. 3
           Explains 2 peaks.
           Take care: so few peaks can match by chance.
           All 2 of its reference peaks were measured.

        Measured peaks
             spacing     strength
              6.1500          900  explained by 1. Flake, no. 3
              2.0500            3  explained by 1. Flake, no. 3
              1.5380            3  unexplained

        """,
    }
  })
}

test "a very faint peak's line is still checked for mistakes" with scenarios {
  with_tool(() => {
    write_file("typo", "[a]\n1 100\n2 50\n0 0.01\n")
    expect run_command("index typo idx")
      == refused("typo: line 4: a spacing must be a number from 0.0001 to 429496 angstroms")
  })
}
