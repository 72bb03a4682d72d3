// These tests run the real main on a simulated machine.
import server/scenarios {
  CommandResult, check_all_or_nothing, check_concurrent, read_file, read_file_bytes, run_command,
  write_file,
}
import ./library
import ./old_writer
import ./sample_libraries {
  Library, calculated, joined, minerals, old_salts_index, other_library, salts, standards,
}
import ./substance { Substance }

pub fn with_tool(scene: fn()) {
  scenarios.run(main, autostart: false, files: [("salts", salts), ("other", other_library)], scene)
}

// The scene starts with the library in library.txt, and its index in library.idx.
pub fn with_index(listed: Library, scene: fn()) {
  with_tool(() => {
    write_file("library.txt", listed.text)
    expect run_command("index library.txt library.idx") == CommandResult { stdout: listed.summary }
    scene()
  })
}

// The same, and then the scene runs again with an index in the first version's format.
pub fn with_each_version(listed: Library, scene: fn()) {
  with_index(listed, () => {
    scene()

    var substances = List<Substance>()
    _ = library.read(listed.text, (name, edit peaks) => substances.push(Substance.of(name, peaks)))
    write_file("library.idx", old_writer.packed(substances))
    scene()
  })
}

// In an index of either version, this is past the header and in no substance's name. So neither
// opening one of today's nor looking up a name would notice a change here.
const damaged_byte = 30

// Copies an index to a file called "damaged", with one bit flipped.
pub fn write_damaged_copy(index_name: Str) {
  var bytes = read_file_bytes(index_name) else panic("there's no {index_name}")
  bytes[damaged_byte] ^= 1
  write_file("damaged", bytes)
}

pub fn refused_as_damaged() -> CommandResult {
  refused("damaged: the index is damaged: make it again with `powder index`")
}

pub fn refused(message: Str) -> CommandResult {
  CommandResult { exit_code: 2, stderr: "powder: {message}\n" }
}

test "with a wavelength, peaks are read and shown as angles" with scenarios {
  with_each_version(minerals, () => {
    write_file(
      "salt.txt",
      "# Two theta, and counts. The sample sat too high.\n31.91 2000\n27,57 240\n45.68 1150\n38.2 35\n",
    )
    expect run_command("identify library.idx salt.txt --wavelength Cu -t 1%") == CommandResult {
      stdout: """
        4 peaks measured: 3 explained, 1 unexplained. The tolerance is 1%.
        The wavelength is 1.5406 angstroms, and the zero is 0 degrees.

        1. Halite, NaCl
           Explains 3 peaks.
           Its peaks suggest a zero of 0.2177 degrees.
           Missing 2 of its 5 reference peaks, 10% of its pattern's strength:
               angle      spacing     strength
             56.4789       1.6280          15%  beyond the measured peaks
                   -       0.7050           2%  beyond the measured peaks

        Measured peaks
               angle      spacing     strength
             27.5700       3.2328          240  explained by 1. Halite, NaCl
             31.9100       2.8023         2000  explained by 1. Halite, NaCl
             38.2000       2.3541           35  unexplained
             45.6800       1.9845         1150  explained by 1. Halite, NaCl

        """,
    }
  })
}

test "the zero corrects the angles, and one that's too low or too high is refused" with scenarios {
  with_each_version(minerals, () => {
    write_file("peaks", "21.36 1100\n27.15 5000\n")
    command = "identify library.idx peaks --wavelength Cu"
    expect run_command(command).exit_code == 1
    expect run_command("{command} --zero 0,5").stdout.contains("\n1. Quartz, SiO2\n")

    write_file("peaks", "21.36 1100\n1.4 5000\n")
    expect run_command("{command} --zero 0,5") == refused(
      "peaks: line 2: an angle must be a number from 1 to 179 degrees, once the zero is taken off"
    )
  })
}

test "peaks that a short scan never reached don't hide a mixture" with scenarios {
  with_each_version(minerals, () => {
    write_file(
      "short.txt",
      "20.86 1100\n25.59 310\n26.65 5000\n35.15 350\n36.55 420\n37.78 160\n39.47 380\n",
    )
    expect run_command("identify library.idx short.txt --wavelength Cu --range 10-41")
      == CommandResult {
        stdout: """
          7 peaks measured: 7 explained, 0 unexplained. The tolerance is 0.5%.
          The wavelength is 1.5406 angstroms, and the zero is 0 degrees.
          The scan ran from 10 to 41 degrees.

          1. Quartz, SiO2
             Explains 4 peaks.
             Its peaks suggest a zero of 0.0079 degrees.
             Missing 1 of its 5 reference peaks in the scan, 3% of their strength:
                 angle      spacing     strength
               40.2836       2.2370           4%
             Outside the scan: 3 reference peaks, 17% of its pattern's strength:
                 angle      spacing     strength
               42.4650       2.1270           6%
               50.1377       1.8180          14%
               59.9399       1.5420           9%

          2. Corundum, Al2O3
             Explains 3 peaks that no earlier substance did.
             Its peaks suggest a zero of 0.0058 degrees.
             All 3 of its reference peaks in the scan were measured.
             Outside the scan: 5 reference peaks, 60% of its pattern's strength:
                 angle      spacing     strength
               43.3632       2.0850         100%
               52.5527       1.7400          45%
               57.5193       1.6010          80%
               66.5484       1.4040          30%
               68.1982       1.3740          50%

          Measured peaks
                 angle      spacing     strength
               20.8600       4.2550         1100  explained by 1. Quartz, SiO2
               25.5900       3.4782          310  explained by 2. Corundum, Al2O3
               26.6500       3.3422         5000  explained by 1. Quartz, SiO2
               35.1500       2.5511          350  explained by 2. Corundum, Al2O3
               36.5500       2.4565          420  explained by 1. Quartz, SiO2
               37.7800       2.3793          160  explained by 2. Corundum, Al2O3
               39.4700       2.2812          380  explained by 1. Quartz, SiO2

          """,
      }
  })
}

test "all three options may have decimal commas" with scenarios {
  with_each_version(minerals, () => {
    write_file("cobalt.txt", "31,57;130\n36,68;1000\n53,00;560\n66,37;140\n")
    expect run_command(
      "identify library.idx cobalt.txt --range 20-70,5 --zero -0,3 --wavelength 1,78897"
    )
      == CommandResult {
        stdout: """
          4 peaks measured: 4 explained, 0 unexplained. The tolerance is 0.5%.
          The wavelength is 1.78897 angstroms, and the zero is -0.3 degrees.
          The scan ran from 20 to 70.5 degrees.

          1. Halite, NaCl
             Explains 4 peaks.
             Its peaks suggest a zero of -0.3004 degrees.
             All 4 of its reference peaks in the scan were measured.
             Outside the scan: 1 reference peak, 2% of its pattern's strength:
                 angle      spacing     strength
                     -       0.7050           2%

          Measured peaks
                 angle      spacing     strength
               31.5700       3.2580          130  explained by 1. Halite, NaCl
               36.6800       2.8205         1000  explained by 1. Halite, NaCl
               53.0000       1.9942          560  explained by 1. Halite, NaCl
               66.3700       1.6277          140  explained by 1. Halite, NaCl

          """,
      }
  })
}

test "a range of spacings has both its ends, and any peak that matches" with scenarios {
  with_each_version(minerals, () => {
    write_file("spacings.txt", "3.345 100\n2.457 9\n4.25 20\n2.282 7\n")
    expect run_command("identify library.idx spacings.txt --range 2.237-4.25") == CommandResult {
      stdout: """
        4 peaks measured: 4 explained, 0 unexplained. The tolerance is 0.5%.
        The scan ran from 2.237 to 4.25 angstroms.

        1. Quartz, SiO2
           Explains 4 peaks.
           Missing 1 of its 5 reference peaks in the scan, 3% of their strength:
             spacing     strength
              2.2370           4%
           Outside the scan: 3 reference peaks, 17% of its pattern's strength:
             spacing     strength
              2.1270           6%
              1.8180          14%
              1.5420           9%

        Measured peaks
             spacing     strength
              4.2500           20  explained by 1. Quartz, SiO2
              3.3450          100  explained by 1. Quartz, SiO2
              2.4570            9  explained by 1. Quartz, SiO2
              2.2820            7  explained by 1. Quartz, SiO2

        """,
    }
  })
}

test "one peak in a scan isn't enough" with scenarios {
  with_each_version(minerals, () => {
    write_file("one.txt", "28.28 940\n")
    expect run_command("identify library.idx one.txt --wavelength 1.5406 --range 10-40")
      == CommandResult {
        exit_code: 1,
        stdout: """
          1 peak measured: 0 explained, 1 unexplained. The tolerance is 0.5%.
          The wavelength is 1.5406 angstroms, and the zero is 0 degrees.
          The scan ran from 10 to 40 degrees.

          No substance in the library matches.

          Measured peaks
                 angle      spacing     strength
               28.2800       3.1532          940  unexplained

          """,
      }
  })
}

test "a line outside the range is refused, going by its angle as written" with scenarios {
  with_each_version(minerals, () => {
    write_file("past.txt", "# The range is of angles as written\n20.86 1100\n40.1 90\n26.65 5000\n")
    expect run_command("identify library.idx past.txt --wavelength Cu --zero 0.2 --range 10-40")
      == refused("past.txt: line 3: its angle is outside the scan's range")
  })
}

test "a scan may start below 0 if the instrument reads low" with scenarios {
  with_each_version(minerals, () => {
    write_file("peaks", "-1 5\n15.86 1100\n21.65 5000\n")
    expect run_command("identify library.idx peaks --wavelength Cu --zero -5 --range -2-25").stdout
      .contains("The scan ran from -2 to 25 degrees.\n\n1. Quartz, SiO2\n")
  })
}

const spiked_sand = """
  4.256 440
  3.479 150
  3.341 2000
  2.552 180
  2.457 160
  2.085 200
  1.818 280
  1.740 90
  1.601 160
  1.542 180
  1.3745 240
  2.9 30

  """

test "a standard that isn't named waits its turn" with scenarios {
  with_each_version(standards, () => {
    write_file("sand.txt", spiked_sand)
    expect run_command("identify library.idx sand.txt") == CommandResult {
      stdout: """
        12 peaks measured: 11 explained, 1 unexplained. The tolerance is 0.5%.

        1. Quartz, SiO2
           Explains 6 peaks.
           Could also be: Quartz, SiO2, heated
           All 6 of its reference peaks were measured.

        2. Corundum, Al2O3
           Explains 5 peaks that no earlier substance did.
           Missing 1 of its 7 reference peaks, 9% of its pattern's strength:
             spacing     strength
              2.3790          40%

        Measured peaks
             spacing     strength
              4.2560          440  explained by 1. Quartz, SiO2
              3.4790          150  explained by 2. Corundum, Al2O3
              3.3410         2000  explained by 1. Quartz, SiO2
              2.9000           30  unexplained
              2.5520          180  explained by 2. Corundum, Al2O3
              2.4570          160  explained by 1. Quartz, SiO2
              2.0850          200  explained by 2. Corundum, Al2O3
              1.8180          280  explained by 1. Quartz, SiO2
              1.7400           90  explained by 2. Corundum, Al2O3
              1.6010          160  explained by 2. Corundum, Al2O3
              1.5420          180  explained by 1. Quartz, SiO2
              1.3745          240  explained by 1. Quartz, SiO2

        """,
    }
  })
}

test "a known substance comes first, and takes the peaks that it shares" with scenarios {
  with_each_version(standards, () => {
    write_file("sand.txt", spiked_sand)
    expect run_command("identify library.idx sand.txt --known Corundum") == CommandResult {
      stdout: """
        12 peaks measured: 11 explained, 1 unexplained. The tolerance is 0.5%.

        1. Corundum, Al2O3
           Named with --known.
           Explains 6 peaks.
           Missing 1 of its 7 reference peaks, 9% of its pattern's strength:
             spacing     strength
              2.3790          40%

        2. Quartz, SiO2
           Explains 5 peaks that no earlier substance did.
           Could also be: Quartz, SiO2, heated
           All 6 of its reference peaks were measured.

        Measured peaks
             spacing     strength
              4.2560          440  explained by 2. Quartz, SiO2
              3.4790          150  explained by 1. Corundum, Al2O3
              3.3410         2000  explained by 2. Quartz, SiO2
              2.9000           30  unexplained
              2.5520          180  explained by 1. Corundum, Al2O3
              2.4570          160  explained by 2. Quartz, SiO2
              2.0850          200  explained by 1. Corundum, Al2O3
              1.8180          280  explained by 2. Quartz, SiO2
              1.7400           90  explained by 1. Corundum, Al2O3
              1.6010          160  explained by 1. Corundum, Al2O3
              1.5420          180  explained by 2. Quartz, SiO2
              1.3745          240  explained by 1. Corundum, Al2O3

        """,
    }
  })
}

test "a known substance is proposed though a look-alike fits better" with scenarios {
  with_each_version(standards, () => {
    write_file("metal.txt", "2.355 1000\n2.039 520\n1.442 320\n1.230 360\n")
    expect run_command("identify library.idx metal.txt --known 'Silver, Ag'") == CommandResult {
      stdout: """
        4 peaks measured: 4 explained, 0 unexplained. The tolerance is 0.5%.

        1. Silver, Ag
           Named with --known.
           Explains 4 peaks.
           Could also be: Gold, Au
           All 4 of its reference peaks were measured.

        Measured peaks
             spacing     strength
              2.3550         1000  explained by 1. Silver, Ag
              2.0390          520  explained by 1. Silver, Ag
              1.4420          320  explained by 1. Silver, Ag
              1.2300          360  explained by 1. Silver, Ag

        """,
    }
  })
}

test "of the substances that answer to a name, the best fit is proposed" with scenarios {
  with_each_version(standards, () => {
    write_file("hot.txt", "4.269 230\n3.351 1000\n2.465 80\n1.823 150\n1.547 85\n1.379 70\n")
    expect run_command("identify library.idx hot.txt --known Quartz") == CommandResult {
      stdout: """
        6 peaks measured: 6 explained, 0 unexplained. The tolerance is 0.5%.

        1. Quartz, SiO2, heated
           Named with --known.
           Explains 6 peaks.
           Could also be: Quartz, SiO2
           All 6 of its reference peaks were measured.

        Measured peaks
             spacing     strength
              4.2690          230  explained by 1. Quartz, SiO2, heated
              3.3510         1000  explained by 1. Quartz, SiO2, heated
              2.4650           80  explained by 1. Quartz, SiO2, heated
              1.8230          150  explained by 1. Quartz, SiO2, heated
              1.5470           85  explained by 1. Quartz, SiO2, heated
              1.3790           70  explained by 1. Quartz, SiO2, heated

        """,
    }
  })
}

test "known substances go in the order given, with every other option" with scenarios {
  with_each_version(standards, () => {
    write_file(
      "mix.txt",
      "21.04 440\n23.22 110\n25.79 150\n26.86 2000\n29.60 1000\n35.33 180\n"
        + "36.17 140\n36.74 160\n37.99 80\n39.61 180\n43.35 180\n43.57 200\n",
    )
    options = "--wavelength Cu --range 15-45 -t 1%"
    expect run_command("identify library.idx mix.txt {options} --known Corundum --known Calcite")
      == CommandResult {
        stdout: """
          12 peaks measured: 12 explained, 0 unexplained. The tolerance is 1%.
          The wavelength is 1.5406 angstroms, and the zero is 0 degrees.
          The scan ran from 15 to 45 degrees.

          1. Corundum, Al2O3
             Named with --known.
             Explains 5 peaks.
             Its peaks suggest a zero of 0.2052 degrees.
             All 4 of its reference peaks in the scan were measured.
             Outside the scan: 3 reference peaks, 37% of its pattern's strength:
                 angle      spacing     strength
               52.5527       1.7400          45%
               57.5193       1.6010          80%
               68.1982       1.3740          50%

          2. Calcite, CaCO3
             Named with --known.
             Explains 4 peaks that no earlier substance did.
             Its peaks suggest a zero of 0.1976 degrees.
             All 5 of its reference peaks in the scan were measured.
             Outside the scan: 1 reference peak, 10% of its pattern's strength:
                 angle      spacing     strength
               47.4899       1.9130          17%

          3. Quartz, SiO2
             Explains 3 peaks that no earlier substance did.
             Its peaks suggest a zero of 0.1979 degrees.
             All 3 of its reference peaks in the scan were measured.
             Outside the scan: 3 reference peaks, 19% of its pattern's strength:
                 angle      spacing     strength
               50.1377       1.8180          14%
               59.9399       1.5420           9%
               68.1418       1.3750           7%

          Measured peaks
                 angle      spacing     strength
               21.0400       4.2190          440  explained by 3. Quartz, SiO2
               23.2200       3.8276          110  explained by 2. Calcite, CaCO3
               25.7900       3.4517          150  explained by 1. Corundum, Al2O3
               26.8600       3.3166         2000  explained by 3. Quartz, SiO2
               29.6000       3.0155         1000  explained by 2. Calcite, CaCO3
               35.3300       2.5385          180  explained by 1. Corundum, Al2O3
               36.1700       2.4814          140  explained by 2. Calcite, CaCO3
               36.7400       2.4442          160  explained by 3. Quartz, SiO2
               37.9900       2.3666           80  explained by 1. Corundum, Al2O3
               39.6100       2.2735          180  explained by 2. Calcite, CaCO3
               43.3500       2.0856          180  explained by 1. Corundum, Al2O3
               43.5700       2.0756          200  explained by 1. Corundum, Al2O3

          """,
      }
  })
}

test "a name that isn't in the library is refused" with scenarios {
  with_each_version(standards, () => {
    write_file("sand.txt", spiked_sand)
    hint =
      "give a whole name, or the part before its first comma, with the same capitals and accents"
    for name in ["Quart", "quartz", "Quärtz", "SiO2", "Quartz,", "Gold, A", ""] {
      expect run_command(
        "identify library.idx sand.txt --known Corundum --known '{name}' --known x"
      ) == refused("library.idx: no substance in it is called \"{name}\": {hint}")
    }
  })
}

test "a bad index or measurement is reported before a name that isn't in the library"
    with scenarios {
  with_each_version(standards, () => {
    write_file("sand.txt", spiked_sand)
    write_file("typo.txt", "3.341 2000\n2.55Z 180\n")
    expect run_command("identify library.idx typo.txt --known Mullite")
      == refused("typo.txt: line 2: a spacing must be a number from 0.0001 to 429496 angstroms")

    write_damaged_copy("library.idx")
    expect run_command("identify damaged sand.txt --known Mullite") == refused_as_damaged()
  })
}

test "only a name's own turn is marked, and its accents count" with scenarios {
  text = "[Célestine, a]\n3 100\n2 50\n[Célestine, b]\n5 100\n4 50\n"
  with_tool(() => {
    write_file("library.txt", text)
    write_file("peaks", "3 10\n2 5\n5 100\n4 50\n")
    _ = run_command("index library.txt idx")
    printed = run_command("identify idx peaks --known Célestine").stdout
    expect printed.contains("\n1. Célestine, b\n   Named with --known.\n   Explains")
    expect printed.contains("\n2. Célestine, a\n   Explains")
    expect run_command("identify idx peaks --known Celestine").exit_code == 2
  })
}

fn passed_over(name: Str) -> Text {
  "powder: --known \"{name}\" was passed over: it doesn't fit the peaks that were left at its turn\n"
}

fn passed_over_in_report(name: Str) -> Text {
  reason = "It doesn't fit the peaks that were left, or the scan is too short."
  "Take care: --known \"{name}\" was passed over. {reason}\n"
}

test "a known substance that doesn't fit is warned of, and changes nothing else" with scenarios {
  with_each_version(standards, () => {
    write_file("sand.txt", spiked_sand)
    write_file("metal.txt", "2.355 1000\n2.039 520\n1.442 320\n1.230 360\n")
    write_file("stray.txt", "9 1\n8 1\n")
    for (before, name, after, exit_code) in [
      ("sand.txt", "Gold", "--known Corundum", 0),  // None of its peaks is there.
      ("metal.txt --known Silver", "Gold", "", 0),  // It would explain nothing new.
      ("stray.txt", "Corundum", "", 1),
    ] {
      without = run_command("identify library.idx {before} {after}").stdout
      (opening, some(rest)) = without.cut('\n') else panic("a report has several lines")
      expect run_command("identify library.idx {before} --known {name} {after}") == CommandResult {
        exit_code: u8(exit_code),
        stdout: "{opening}\n{passed_over_in_report(name)}{rest}",
        stderr: passed_over(name),
      }
    }
  })
}

test "a name that's repeated has a line for each turn that it loses" with scenarios {
  with_each_version(standards, () => {
    write_file("sand.txt", spiked_sand)
    printed = run_command("identify library.idx sand.txt" + " --known Corundum".repeat(3)).stdout
    expect printed.contains("0.5%.\n{passed_over_in_report("Corundum").repeat(2)}\n1. Corundum")
  })
}

test "a standard that was forgotten is warned of, since the zeros disagree" with scenarios {
  with_each_version(joined, () => {
    write_file(
      "forgotten.txt",
      "23.22 120\n25.48 1000\n29.61 1000\n31.62 30\n36.17 140\n"
        + "37.15 100\n38.00 200\n38.78 100\n39.60 180\n43.35 180\n",
    )
    expect run_command(
      "identify library.idx forgotten.txt --wavelength Cu --range 10-45 --tolerance 1% --known Corundum"
    )
      == CommandResult {
        stdout: """
          10 peaks measured: 8 explained, 2 unexplained. The tolerance is 1%.
          The wavelength is 1.5406 angstroms, and the zero is 0 degrees.
          The scan ran from 10 to 45 degrees.
          Take care: the suggested zeros differ by more than 0.1 degrees, so at least one is wrong.

          1. Corundum, Al2O3
             Named with --known.
             Explains 3 peaks.
             Its peaks suggest a zero of -0.0132 degrees.
             Missing 1 of its 4 reference peaks in the scan, 30% of their strength:
                 angle      spacing     strength
               35.1365       2.5520          90%
             Outside the scan: 5 reference peaks, 43% of its pattern's strength:
                 angle      spacing     strength
               52.5527       1.7400          45%
               57.5193       1.6010          80%
               66.5484       1.4040          30%
               68.1982       1.3740          50%
               76.8824       1.2390          16%

          2. Calcite, CaCO3
             Explains 5 peaks that no earlier substance did.
             Its peaks suggest a zero of 0.2015 degrees.
             All 6 of its reference peaks in the scan were measured.
             Outside the scan: 7 reference peaks, 27% of its pattern's strength:
                 angle      spacing     strength
               47.1239       1.9270           5%
               47.4899       1.9130          17%
               48.5136       1.8750          17%
               56.5546       1.6260           4%
               57.4018       1.6040           8%
               60.6779       1.5250           5%
               64.6784       1.4400           5%

          Measured peaks
                 angle      spacing     strength
               23.2200       3.8276          120  explained by 2. Calcite, CaCO3
               25.4800       3.4930         1000  explained by 1. Corundum, Al2O3
               29.6100       3.0145         1000  explained by 2. Calcite, CaCO3
               31.6200       2.8273           30  explained by 2. Calcite, CaCO3
               36.1700       2.4814          140  explained by 2. Calcite, CaCO3
               37.1500       2.4182          100  unexplained
               38.0000       2.3660          200  explained by 1. Corundum, Al2O3
               38.7800       2.3202          100  unexplained
               39.6000       2.2740          180  explained by 2. Calcite, CaCO3
               43.3500       2.0856          180  explained by 1. Corundum, Al2O3

          """,
      }
  })
}

test "zeros that differ by exactly 0.1 degrees get no warning" with scenarios {
  with_each_version(joined, () => {
    write_file(
      "agree.txt",
      "66.3582 200\n50.1668 230\n40.4994 590\n28.3160 1000\n64.0512 120\n62.5162 120\n"
        + "54.1642 180\n49.5390 160\n40.9255 80\n35.6821 280\n33.2231 400\n24.2085 120\n",
    )
    expect run_command("identify library.idx agree.txt --wavelength Cu --range 10-70")
      == CommandResult {
        stdout: """
          12 peaks measured: 12 explained, 0 unexplained. The tolerance is 0.5%.
          The wavelength is 1.5406 angstroms, and the zero is 0 degrees.
          The scan ran from 10 to 70 degrees.

          1. Sylvite, KCl
             Explains 4 peaks.
             Its peaks suggest a zero of -0.03 degrees.
             Missing 1 of its 5 reference peaks in the scan, 4% of their strength:
                 angle      spacing     strength
               58.6419       1.5730           8%
             Outside the scan: 1 reference peak, 6% of its pattern's strength:
                 angle      spacing     strength
               73.7286       1.2840          13%

          2. Hematite, Fe2O3
             Explains 8 peaks that no earlier substance did.
             Its peaks suggest a zero of 0.07 degrees.
             Missing 1 of its 9 reference peaks in the scan, 3% of their strength:
                 angle      spacing     strength
               57.5980       1.5990          10%
             Outside the scan: 1 reference peak, 3% of its pattern's strength:
                 angle      spacing     strength
               71.9056       1.3120          10%

          Measured peaks
                 angle      spacing     strength
               24.2085       3.6735          120  explained by 2. Hematite, Fe2O3
               28.3160       3.1493         1000  explained by 1. Sylvite, KCl
               33.2231       2.6945          400  explained by 2. Hematite, Fe2O3
               35.6821       2.5142          280  explained by 2. Hematite, Fe2O3
               40.4994       2.2256          590  explained by 1. Sylvite, KCl
               40.9255       2.2034           80  explained by 2. Hematite, Fe2O3
               49.5390       1.8386          160  explained by 2. Hematite, Fe2O3
               50.1668       1.8170          230  explained by 1. Sylvite, KCl
               54.1642       1.6920          180  explained by 2. Hematite, Fe2O3
               62.5162       1.4845          120  explained by 2. Hematite, Fe2O3
               64.0512       1.4526          120  explained by 2. Hematite, Fe2O3
               66.3582       1.4076          200  explained by 1. Sylvite, KCl

          """,
      }
  })
}

test "the report says that a standard was too weak to be found" with scenarios {
  with_each_version(joined, () => {
    write_file(
      "weak.txt",
      "20.19 310\n21.04 520\n26.84 2400\n27.17 700\n30.44 45\n"
        + "35.81 300\n36.72 190\n39.65 180\n42.65 140\n43.56 200\n43.97 150\n",
    )
    expect run_command(
      "identify library.idx weak.txt --wavelength Cu --range 10-45 --tolerance 1% --known Corundum"
    )
      == CommandResult {
        stdout: """
          11 peaks measured: 10 explained, 1 unexplained. The tolerance is 1%.
          The wavelength is 1.5406 angstroms, and the zero is 0 degrees.
          The scan ran from 10 to 45 degrees.
          Take care: --known "Corundum" was passed over. It doesn't fit the peaks that were left, or the scan is too short.

          1. Quartz, SiO2
             Explains 5 peaks.
             Its peaks suggest a zero of 0.1881 degrees.
             Missing 1 of its 6 reference peaks in the scan, 3% of their strength:
                 angle      spacing     strength
               40.2836       2.2370           4%
             Outside the scan: 7 reference peaks, 26% of its pattern's strength:
                 angle      spacing     strength
               45.8141       1.9790           4%
               50.1377       1.8180          14%
               54.8653       1.6720           4%
               59.9399       1.5420           9%
               67.7497       1.3820           6%
               68.1418       1.3750           7%
               68.3113       1.3720           8%

          2. Zircon, ZrSiO4
             Explains 5 peaks that no earlier substance did.
             Its peaks suggest a zero of 0.1833 degrees.
             Missing 2 of its 6 reference peaks in the scan, 8% of their strength:
                 angle      spacing     strength
               33.7973       2.6500           8%
               38.5074       2.3360          10%
             Outside the scan: 5 reference peaks, 29% of its pattern's strength:
                 angle      spacing     strength
               47.6220       1.9080          14%
               52.1976       1.7510          12%
               53.4799       1.7120          40%
               55.6232       1.6510          14%
               67.8054       1.3810          10%

          Measured peaks
                 angle      spacing     strength
               20.1900       4.3947          310  explained by 2. Zircon, ZrSiO4
               21.0400       4.2190          520  explained by 1. Quartz, SiO2
               26.8400       3.3190         2400  explained by 1. Quartz, SiO2
               27.1700       3.2794          700  explained by 2. Zircon, ZrSiO4
               30.4400       2.9342           45  unexplained
               35.8100       2.5055          300  explained by 2. Zircon, ZrSiO4
               36.7200       2.4455          190  explained by 1. Quartz, SiO2
               39.6500       2.2713          180  explained by 1. Quartz, SiO2
               42.6500       2.1182          140  explained by 1. Quartz, SiO2
               43.5600       2.0760          200  explained by 2. Zircon, ZrSiO4
               43.9700       2.0576          150  explained by 2. Zircon, ZrSiO4

          """,
        stderr: passed_over("Corundum"),
      }
  })
}

test "the report has each name that was passed over, even if nothing matches" with scenarios {
  with_each_version(joined, () => {
    write_file("short.txt", "28.64 900\n")
    expect run_command(
      "identify library.idx short.txt --wavelength Cu --range 10-45 --tolerance 1% --known Silicon --known 'Halite, NaCl'"
    )
      == CommandResult {
        exit_code: 1,
        stdout: """
          1 peak measured: 0 explained, 1 unexplained. The tolerance is 1%.
          The wavelength is 1.5406 angstroms, and the zero is 0 degrees.
          The scan ran from 10 to 45 degrees.
          Take care: --known "Silicon" was passed over. It doesn't fit the peaks that were left, or the scan is too short.
          Take care: --known "Halite, NaCl" was passed over. It doesn't fit the peaks that were left, or the scan is too short.

          No substance in the library matches.

          Measured peaks
                 angle      spacing     strength
               28.6400       3.1144          900  unexplained

          """,
        stderr: passed_over("Silicon") + passed_over("Halite, NaCl"),
      }
  })
}

test "zeros just over 0.1 degrees apart are warned of, after a name that was passed over"
    with scenarios {
  with_each_version(joined, () => {
    write_file(
      "differ.txt",
      "66.3582 200\n50.1668 230\n40.4994 590\n28.3160 1000\n64.0513 120\n62.5163 120\n"
        + "54.1643 180\n49.5391 160\n40.9256 80\n35.6822 280\n33.2232 400\n24.2086 120\n",
    )
    expect run_command(
      "identify library.idx differ.txt --wavelength Cu --range 10-70 --known Gypsum"
    )
      == CommandResult {
        stdout: """
          12 peaks measured: 12 explained, 0 unexplained. The tolerance is 0.5%.
          The wavelength is 1.5406 angstroms, and the zero is 0 degrees.
          The scan ran from 10 to 70 degrees.
          Take care: --known "Gypsum" was passed over. It doesn't fit the peaks that were left, or the scan is too short.
          Take care: the suggested zeros differ by more than 0.1 degrees, so at least one is wrong.

          1. Sylvite, KCl
             Explains 4 peaks.
             Its peaks suggest a zero of -0.03 degrees.
             Missing 1 of its 5 reference peaks in the scan, 4% of their strength:
                 angle      spacing     strength
               58.6419       1.5730           8%
             Outside the scan: 1 reference peak, 6% of its pattern's strength:
                 angle      spacing     strength
               73.7286       1.2840          13%

          2. Hematite, Fe2O3
             Explains 8 peaks that no earlier substance did.
             Its peaks suggest a zero of 0.0701 degrees.
             Missing 1 of its 9 reference peaks in the scan, 3% of their strength:
                 angle      spacing     strength
               57.5980       1.5990          10%
             Outside the scan: 1 reference peak, 3% of its pattern's strength:
                 angle      spacing     strength
               71.9056       1.3120          10%

          Measured peaks
                 angle      spacing     strength
               24.2086       3.6735          120  explained by 2. Hematite, Fe2O3
               28.3160       3.1493         1000  explained by 1. Sylvite, KCl
               33.2232       2.6945          400  explained by 2. Hematite, Fe2O3
               35.6822       2.5142          280  explained by 2. Hematite, Fe2O3
               40.4994       2.2256          590  explained by 1. Sylvite, KCl
               40.9256       2.2034           80  explained by 2. Hematite, Fe2O3
               49.5391       1.8386          160  explained by 2. Hematite, Fe2O3
               50.1668       1.8170          230  explained by 1. Sylvite, KCl
               54.1643       1.6920          180  explained by 2. Hematite, Fe2O3
               62.5163       1.4845          120  explained by 2. Hematite, Fe2O3
               64.0513       1.4526          120  explained by 2. Hematite, Fe2O3
               66.3582       1.4076          200  explained by 1. Sylvite, KCl

          """,
        stderr: passed_over("Gypsum"),
      }
  })
}
