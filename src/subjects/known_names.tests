// Substances that are named with --known.
import server/scenarios { CommandResult, run_command, write_file }
import ../main {
  passed_over, refused, refused_as_damaged, with_each_version, with_tool, write_damaged_copy,
}
import ../sample_libraries { crowded, joined, standards }

const spiked_sand = """
  4.256 440
  3.479 150
  3.341 2000
  2.552 180
  2.457 160
  2.085 200
  1.818 280
  1.740 90
  1.601 160
  1.542 180
  1.3745 240
  2.9 30

  """

test "a standard that isn't named waits its turn" with scenarios {
  with_each_version(standards, () => {
    write_file("sand.txt", spiked_sand)
    expect run_command("identify library.idx sand.txt") == CommandResult {
      stdout: """
        12 peaks measured: 11 explained, 1 unexplained. The tolerance is 0.5%.

        1. Quartz, SiO2
           Explains 6 peaks.
           Could also be: Quartz, SiO2, heated
           All 6 of its reference peaks were measured.

        2. Corundum, Al2O3
           Explains 5 peaks that no earlier substance did.
           Missing 1 of its 7 reference peaks, 9% of its pattern's strength:
             spacing     strength
              2.3790          40%

        Measured peaks
             spacing     strength
              4.2560          440  explained by 1. Quartz, SiO2
              3.4790          150  explained by 2. Corundum, Al2O3
              3.3410         2000  explained by 1. Quartz, SiO2
              2.9000           30  unexplained
              2.5520          180  explained by 2. Corundum, Al2O3
              2.4570          160  explained by 1. Quartz, SiO2
              2.0850          200  explained by 2. Corundum, Al2O3
              1.8180          280  explained by 1. Quartz, SiO2
              1.7400           90  explained by 2. Corundum, Al2O3
              1.6010          160  explained by 2. Corundum, Al2O3
              1.5420          180  explained by 1. Quartz, SiO2
              1.3745          240  explained by 1. Quartz, SiO2

        """,
    }
  })
}

test "a known substance comes first, and takes the peaks that it shares" with scenarios {
  with_each_version(standards, () => {
    write_file("sand.txt", spiked_sand)
    expect run_command("identify library.idx sand.txt --known Corundum") == CommandResult {
      stdout: """
        12 peaks measured: 11 explained, 1 unexplained. The tolerance is 0.5%.

        1. Corundum, Al2O3
           Named with --known.
           Explains 6 peaks.
           Missing 1 of its 7 reference peaks, 9% of its pattern's strength:
             spacing     strength
              2.3790          40%

        2. Quartz, SiO2
           Explains 5 peaks that no earlier substance did.
           Could also be: Quartz, SiO2, heated
           All 6 of its reference peaks were measured.

        Measured peaks
             spacing     strength
              4.2560          440  explained by 2. Quartz, SiO2
              3.4790          150  explained by 1. Corundum, Al2O3
              3.3410         2000  explained by 2. Quartz, SiO2
              2.9000           30  unexplained
              2.5520          180  explained by 1. Corundum, Al2O3
              2.4570          160  explained by 2. Quartz, SiO2
              2.0850          200  explained by 1. Corundum, Al2O3
              1.8180          280  explained by 2. Quartz, SiO2
              1.7400           90  explained by 1. Corundum, Al2O3
              1.6010          160  explained by 1. Corundum, Al2O3
              1.5420          180  explained by 2. Quartz, SiO2
              1.3745          240  explained by 1. Corundum, Al2O3

        """,
    }
  })
}

test "a known substance is proposed though a look-alike fits better" with scenarios {
  with_each_version(standards, () => {
    write_file("metal.txt", "2.355 1000\n2.039 520\n1.442 320\n1.230 360\n")
    expect run_command("identify library.idx metal.txt --known 'Silver, Ag'") == CommandResult {
      stdout: """
        4 peaks measured: 4 explained, 0 unexplained. The tolerance is 0.5%.

        1. Silver, Ag
           Named with --known.
           Explains 4 peaks.
           Could also be: Gold, Au
           All 4 of its reference peaks were measured.

        Measured peaks
             spacing     strength
              2.3550         1000  explained by 1. Silver, Ag
              2.0390          520  explained by 1. Silver, Ag
              1.4420          320  explained by 1. Silver, Ag
              1.2300          360  explained by 1. Silver, Ag

        """,
    }
  })
}

test "of the substances that answer to a name, the best fit is proposed" with scenarios {
  with_each_version(standards, () => {
    write_file("hot.txt", "4.269 230\n3.351 1000\n2.465 80\n1.823 150\n1.547 85\n1.379 70\n")
    expect run_command("identify library.idx hot.txt --known Quartz") == CommandResult {
      stdout: """
        6 peaks measured: 6 explained, 0 unexplained. The tolerance is 0.5%.

        1. Quartz, SiO2, heated
           Named with --known.
           Explains 6 peaks.
           Could also be: Quartz, SiO2
           All 6 of its reference peaks were measured.

        Measured peaks
             spacing     strength
              4.2690          230  explained by 1. Quartz, SiO2, heated
              3.3510         1000  explained by 1. Quartz, SiO2, heated
              2.4650           80  explained by 1. Quartz, SiO2, heated
              1.8230          150  explained by 1. Quartz, SiO2, heated
              1.5470           85  explained by 1. Quartz, SiO2, heated
              1.3790           70  explained by 1. Quartz, SiO2, heated

        """,
    }
  })
}

test "known substances go in the order given, with every other option" with scenarios {
  with_each_version(standards, () => {
    write_file(
      "mix.txt",
      "21.04 440\n23.22 110\n25.79 150\n26.86 2000\n29.60 1000\n35.33 180\n"
        + "36.17 140\n36.74 160\n37.99 80\n39.61 180\n43.35 180\n43.57 200\n",
    )
    options = "--wavelength Cu --range 15-45 -t 1%"
    expect run_command("identify library.idx mix.txt {options} --known Corundum --known Calcite")
      == CommandResult {
        stdout: """
          12 peaks measured: 12 explained, 0 unexplained. The tolerance is 1%.
          The wavelength is 1.5406 angstroms, and the zero is 0 degrees.
          The scan ran from 15 to 45 degrees.

          1. Corundum, Al2O3
             Named with --known.
             Explains 5 peaks.
             Its peaks suggest a zero of 0.2052 degrees.
             All 4 of its reference peaks in the scan were measured.
             Outside the scan: 3 reference peaks, 37% of its pattern's strength:
                 angle      spacing     strength
               52.5527       1.7400          45%
               57.5193       1.6010          80%
               68.1982       1.3740          50%

          2. Calcite, CaCO3
             Named with --known.
             Explains 4 peaks that no earlier substance did.
             Its peaks suggest a zero of 0.1976 degrees.
             All 5 of its reference peaks in the scan were measured.
             Outside the scan: 1 reference peak, 10% of its pattern's strength:
                 angle      spacing     strength
               47.4899       1.9130          17%

          3. Quartz, SiO2
             Explains 3 peaks that no earlier substance did.
             Its peaks suggest a zero of 0.1979 degrees.
             All 3 of its reference peaks in the scan were measured.
             Outside the scan: 3 reference peaks, 19% of its pattern's strength:
                 angle      spacing     strength
               50.1377       1.8180          14%
               59.9399       1.5420           9%
               68.1418       1.3750           7%

          Measured peaks
                 angle      spacing     strength
               21.0400       4.2190          440  explained by 3. Quartz, SiO2
               23.2200       3.8276          110  explained by 2. Calcite, CaCO3
               25.7900       3.4517          150  explained by 1. Corundum, Al2O3
               26.8600       3.3166         2000  explained by 3. Quartz, SiO2
               29.6000       3.0155         1000  explained by 2. Calcite, CaCO3
               35.3300       2.5385          180  explained by 1. Corundum, Al2O3
               36.1700       2.4814          140  explained by 2. Calcite, CaCO3
               36.7400       2.4442          160  explained by 3. Quartz, SiO2
               37.9900       2.3666           80  explained by 1. Corundum, Al2O3
               39.6100       2.2735          180  explained by 2. Calcite, CaCO3
               43.3500       2.0856          180  explained by 1. Corundum, Al2O3
               43.5700       2.0756          200  explained by 1. Corundum, Al2O3

          """,
      }
  })
}

test "only a name's own turn is marked, and its accents count" with scenarios {
  text = "[Célestine, a]\n3 100\n2 50\n[Célestine, b]\n5 100\n4 50\n"
  with_tool(() => {
    write_file("library.txt", text)
    write_file("peaks", "3 10\n2 5\n5 100\n4 50\n")
    _ = run_command("index library.txt idx")
    printed = run_command("identify idx peaks --known Célestine").stdout
    expect printed.contains("\n1. Célestine, b\n   Named with --known.\n   Explains")
    expect printed.contains("\n2. Célestine, a\n   Explains")
    expect run_command("identify idx peaks --known Celestine").exit_code == 2
  })
}

test "a name that isn't in the library is refused" with scenarios {
  with_each_version(standards, () => {
    write_file("sand.txt", spiked_sand)
    hint =
      "give a whole name, or the part before its first comma, with the same capitals and accents"
    for name in ["Quart", "quartz", "Quärtz", "SiO2", "Quartz,", "Gold, A", ""] {
      expect run_command(
        "identify library.idx sand.txt --known Corundum --known '{name}' --known x"
      ) == refused("library.idx: no substance in it is called \"{name}\": {hint}")
    }
  })
}

test "a bad index or measurement is reported before a name that isn't in the library"
    with scenarios {
  with_each_version(standards, () => {
    write_file("sand.txt", spiked_sand)
    write_file("typo.txt", "3.341 2000\n2.55Z 180\n")
    expect run_command("identify library.idx typo.txt --known Mullite")
      == refused("typo.txt: line 2: a spacing must be a number from 0.0001 to 429496 angstroms")

    write_damaged_copy("library.idx")
    expect run_command("identify damaged sand.txt --known Mullite") == refused_as_damaged()
  })
}

fn passed_over_in_report(name: Str) -> Text {
  reason = "It doesn't fit the peaks that were left, or the scan is too short."
  "Take care: --known \"{name}\" was passed over. {reason}\n"
}

test "a known substance that doesn't fit is warned of, and changes nothing else" with scenarios {
  with_each_version(standards, () => {
    write_file("sand.txt", spiked_sand)
    write_file("metal.txt", "2.355 1000\n2.039 520\n1.442 320\n1.230 360\n")
    write_file("stray.txt", "9 1\n8 1\n")
    for (before, name, after, exit_code) in [
      ("sand.txt", "Gold", "--known Corundum", 0),  // None of its peaks is there.
      ("metal.txt --known Silver", "Gold", "", 0),  // It would explain nothing new.
      ("stray.txt", "Corundum", "", 1),
    ] {
      without = run_command("identify library.idx {before} {after}").stdout
      (opening, some(rest)) = without.cut('\n') else panic("a report has several lines")
      expect run_command("identify library.idx {before} --known {name} {after}") == CommandResult {
        exit_code: u8(exit_code),
        stdout: "{opening}\n{passed_over_in_report(name)}{rest}",
        stderr: passed_over(name),
      }
    }
  })
}

test "a name that's repeated has a line each time that it's passed over" with scenarios {
  with_each_version(standards, () => {
    write_file("sand.txt", spiked_sand)
    printed = run_command("identify library.idx sand.txt" + " --known Corundum".repeat(3)).stdout
    expect printed.contains("0.5%.\n{passed_over_in_report("Corundum").repeat(2)}\n1. Corundum")
  })
}

test "the report says that a standard was too weak to be found" with scenarios {
  with_each_version(joined, () => {
    write_file(
      "weak.txt",
      "20.19 310\n21.04 520\n26.84 2400\n27.17 700\n30.44 45\n"
        + "35.81 300\n36.72 190\n39.65 180\n42.65 140\n43.56 200\n43.97 150\n",
    )
    expect run_command(
      "identify library.idx weak.txt --wavelength Cu --range 10-45 --tolerance 1% --known Corundum"
    )
      == CommandResult {
        stdout: """
          11 peaks measured: 10 explained, 1 unexplained. The tolerance is 1%.
          The wavelength is 1.5406 angstroms, and the zero is 0 degrees.
          The scan ran from 10 to 45 degrees.
          Take care: --known "Corundum" was passed over. It doesn't fit the peaks that were left, or the scan is too short.

          1. Quartz, SiO2
             Explains 5 peaks.
             Its peaks suggest a zero of 0.1881 degrees.
             Missing 1 of its 6 reference peaks in the scan, 3% of their strength:
                 angle      spacing     strength
               40.2836       2.2370           4%
             Outside the scan: 7 reference peaks, 26% of its pattern's strength:
                 angle      spacing     strength
               45.8141       1.9790           4%
               50.1377       1.8180          14%
               54.8653       1.6720           4%
               59.9399       1.5420           9%
               67.7497       1.3820           6%
               68.1418       1.3750           7%
               68.3113       1.3720           8%

          2. Zircon, ZrSiO4
             Explains 5 peaks that no earlier substance did.
             Its peaks suggest a zero of 0.1833 degrees.
             Missing 2 of its 6 reference peaks in the scan, 8% of their strength:
                 angle      spacing     strength
               33.7973       2.6500           8%
               38.5074       2.3360          10%
             Outside the scan: 5 reference peaks, 29% of its pattern's strength:
                 angle      spacing     strength
               47.6220       1.9080          14%
               52.1976       1.7510          12%
               53.4799       1.7120          40%
               55.6232       1.6510          14%
               67.8054       1.3810          10%

          Measured peaks
                 angle      spacing     strength
               20.1900       4.3947          310  explained by 2. Zircon, ZrSiO4
               21.0400       4.2190          520  explained by 1. Quartz, SiO2
               26.8400       3.3190         2400  explained by 1. Quartz, SiO2
               27.1700       3.2794          700  explained by 2. Zircon, ZrSiO4
               30.4400       2.9342           45  unexplained
               35.8100       2.5055          300  explained by 2. Zircon, ZrSiO4
               36.7200       2.4455          190  explained by 1. Quartz, SiO2
               39.6500       2.2713          180  explained by 1. Quartz, SiO2
               42.6500       2.1182          140  explained by 1. Quartz, SiO2
               43.5600       2.0760          200  explained by 2. Zircon, ZrSiO4
               43.9700       2.0576          150  explained by 2. Zircon, ZrSiO4

          """,
        stderr: passed_over("Corundum"),
      }
  })
}

test "the report has each name that was passed over, even if nothing matches" with scenarios {
  with_each_version(joined, () => {
    write_file("short.txt", "28.64 900\n")
    expect run_command(
      "identify library.idx short.txt --wavelength Cu --range 10-45 --tolerance 1% --known Silicon --known 'Halite, NaCl'"
    )
      == CommandResult {
        exit_code: 1,
        stdout: """
          1 peak measured: 0 explained, 1 unexplained. The tolerance is 1%.
          The wavelength is 1.5406 angstroms, and the zero is 0 degrees.
          The scan ran from 10 to 45 degrees.
          Take care: --known "Silicon" was passed over. It doesn't fit the peaks that were left, or the scan is too short.
          Take care: --known "Halite, NaCl" was passed over. It doesn't fit the peaks that were left, or the scan is too short.

          No substance in the library matches.

          Measured peaks
                 angle      spacing     strength
               28.6400       3.1144          900  unexplained

          """,
        stderr: passed_over("Silicon") + passed_over("Halite, NaCl"),
      }
  })
}

test "a repeated name proposes each substance that fits, and then is passed over" with scenarios {
  with_each_version(crowded, () => {
    write_file(
      "titania.txt",
      "11.58 300\n17.17 60\n21.63 105\n24.10 60\n12.56 1000\n16.42 500\n18.68 250\n24.29 600\n",
    )
    expect run_command(
      "identify library.idx titania.txt --wavelength Mo --known=Titania --known Titania --known Titania"
    )
      == CommandResult {
        stdout: """
          8 peaks measured: 8 explained, 0 unexplained. The tolerance is 0.5%.
          The wavelength is 0.7093 angstroms, and the zero is 0 degrees.
          Take care: --known "Titania" was passed over. It doesn't fit the peaks that were left, or the scan is too short.

          1. Titania, rutile
             Named with --known.
             Explains 4 peaks.
             Its peaks suggest a zero of 0.0189 degrees.
             All 4 of its reference peaks were measured.

          2. Titania, anatase
             Named with --known.
             Explains 4 peaks that no earlier substance did.
             Its peaks suggest a zero of 0.0161 degrees.
             All 4 of its reference peaks were measured.

          Measured peaks
                 angle      spacing     strength
               11.5800       3.5155          300  explained by 2. Titania, anatase
               12.5600       3.2421         1000  explained by 1. Titania, rutile
               16.4200       2.4835          500  explained by 1. Titania, rutile
               17.1700       2.3758           60  explained by 2. Titania, anatase
               18.6800       2.1852          250  explained by 1. Titania, rutile
               21.6300       1.8901          105  explained by 2. Titania, anatase
               24.1000       1.6988           60  explained by 2. Titania, anatase
               24.2900       1.6857          600  explained by 1. Titania, rutile

          """,
        stderr: passed_over("Titania"),
      }
  })
}
