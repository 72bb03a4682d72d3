// Scans that only covered a range.
import server/scenarios { CommandResult, run_command, write_file }
import ../main { refused, with_each_version }
import ../sample_libraries { minerals }

test "peaks that a short scan never reached don't hide a mixture" with scenarios {
  with_each_version(minerals, () => {
    write_file(
      "short.txt",
      "20.86 1100\n25.59 310\n26.65 5000\n35.15 350\n36.55 420\n37.78 160\n39.47 380\n",
    )
    expect run_command("identify library.idx short.txt --wavelength Cu --range 10-41")
      == CommandResult {
        stdout: """
          7 peaks measured: 7 explained, 0 unexplained. The tolerance is 0.5%.
          The wavelength is 1.5406 angstroms, and the zero is 0 degrees.
          The scan ran from 10 to 41 degrees.

          1. Quartz, SiO2
             Explains 4 peaks.
             Its peaks suggest a zero of 0.0079 degrees.
             Missing 1 of its 5 reference peaks in the scan, 3% of their strength:
                 angle      spacing     strength
               40.2836       2.2370           4%
             Outside the scan: 3 reference peaks, 17% of its pattern's strength:
                 angle      spacing     strength
               42.4650       2.1270           6%
               50.1377       1.8180          14%
               59.9399       1.5420           9%

          2. Corundum, Al2O3
             Explains 3 peaks that no earlier substance did.
             Its peaks suggest a zero of 0.0058 degrees.
             All 3 of its reference peaks in the scan were measured.
             Outside the scan: 5 reference peaks, 60% of its pattern's strength:
                 angle      spacing     strength
               43.3632       2.0850         100%
               52.5527       1.7400          45%
               57.5193       1.6010          80%
               66.5484       1.4040          30%
               68.1982       1.3740          50%

          Measured peaks
                 angle      spacing     strength
               20.8600       4.2550         1100  explained by 1. Quartz, SiO2
               25.5900       3.4782          310  explained by 2. Corundum, Al2O3
               26.6500       3.3422         5000  explained by 1. Quartz, SiO2
               35.1500       2.5511          350  explained by 2. Corundum, Al2O3
               36.5500       2.4565          420  explained by 1. Quartz, SiO2
               37.7800       2.3793          160  explained by 2. Corundum, Al2O3
               39.4700       2.2812          380  explained by 1. Quartz, SiO2

          """,
      }
  })
}

test "a range of spacings has both its ends, and any peak that matches" with scenarios {
  with_each_version(minerals, () => {
    write_file("spacings.txt", "3.345 100\n2.457 9\n4.25 20\n2.282 7\n")
    expect run_command("identify library.idx spacings.txt --range 2.237-4.25") == CommandResult {
      stdout: """
        4 peaks measured: 4 explained, 0 unexplained. The tolerance is 0.5%.
        The scan ran from 2.237 to 4.25 angstroms.

        1. Quartz, SiO2
           Explains 4 peaks.
           Missing 1 of its 5 reference peaks in the scan, 3% of their strength:
             spacing     strength
              2.2370           4%
           Outside the scan: 3 reference peaks, 17% of its pattern's strength:
             spacing     strength
              2.1270           6%
              1.8180          14%
              1.5420           9%

        Measured peaks
             spacing     strength
              4.2500           20  explained by 1. Quartz, SiO2
              3.3450          100  explained by 1. Quartz, SiO2
              2.4570            9  explained by 1. Quartz, SiO2
              2.2820            7  explained by 1. Quartz, SiO2

        """,
    }
  })
}

test "one peak in a scan isn't enough" with scenarios {
  with_each_version(minerals, () => {
    write_file("one.txt", "28.28 940\n")
    expect run_command("identify library.idx one.txt --wavelength 1.5406 --range 10-40")
      == CommandResult {
        exit_code: 1,
        stdout: """
          1 peak measured: 0 explained, 1 unexplained. The tolerance is 0.5%.
          The wavelength is 1.5406 angstroms, and the zero is 0 degrees.
          The scan ran from 10 to 40 degrees.

          No substance in the library matches.

          Measured peaks
                 angle      spacing     strength
               28.2800       3.1532          940  unexplained

          """,
      }
  })
}

test "a line outside the range is refused, going by its angle as written" with scenarios {
  with_each_version(minerals, () => {
    write_file("past.txt", "# The range is of angles as written\n20.86 1100\n40.1 90\n26.65 5000\n")
    expect run_command("identify library.idx past.txt --wavelength Cu --zero 0.2 --range 10-40")
      == refused("past.txt: line 3: its angle is outside the scan's range")
  })
}

test "a scan may start below 0 if the instrument reads low" with scenarios {
  with_each_version(minerals, () => {
    write_file("peaks", "-1 5\n15.86 1100\n21.65 5000\n")
    expect run_command("identify library.idx peaks --wavelength Cu --zero -5 --range -2-25").stdout
      .contains("The scan ran from -2 to 25 degrees.\n\n1. Quartz, SiO2\n")
  })
}
