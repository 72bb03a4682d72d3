// Peaks that are written as angles, with --wavelength and --zero.
import server/scenarios { CommandResult, run_command, write_file }
import ../main { refused, with_each_version }
import ../sample_libraries { minerals }

test "with a wavelength, peaks are read and shown as angles" with scenarios {
  with_each_version(minerals, () => {
    write_file(
      "salt.txt",
      "# Two theta, and counts. The sample sat too high.\n31.91 2000\n27,57 240\n45.68 1150\n38.2 35\n",
    )
    expect run_command("identify library.idx salt.txt --wavelength Cu -t 1%") == CommandResult {
      stdout: """
        4 peaks measured: 3 explained, 1 unexplained. The tolerance is 1%.
        The wavelength is 1.5406 angstroms, and the zero is 0 degrees.

        1. Halite, NaCl
           Explains 3 peaks.
           Its peaks suggest a zero of 0.2177 degrees.
           Missing 2 of its 5 reference peaks, 10% of its pattern's strength:
               angle      spacing     strength
             56.4789       1.6280          15%  beyond the measured peaks
                   -       0.7050           2%  beyond the measured peaks

        Measured peaks
               angle      spacing     strength
             27.5700       3.2328          240  explained by 1. Halite, NaCl
             31.9100       2.8023         2000  explained by 1. Halite, NaCl
             38.2000       2.3541           35  unexplained
             45.6800       1.9845         1150  explained by 1. Halite, NaCl

        """,
    }
  })
}

test "the zero corrects the angles, and one that's too low or too high is refused" with scenarios {
  with_each_version(minerals, () => {
    write_file("peaks", "21.36 1100\n27.15 5000\n")
    command = "identify library.idx peaks --wavelength Cu"
    expect run_command(command).exit_code == 1
    expect run_command("{command} --zero 0,5").stdout.contains("\n1. Quartz, SiO2\n")

    write_file("peaks", "21.36 1100\n1.4 5000\n")
    expect run_command("{command} --zero 0,5") == refused(
      "peaks: line 2: an angle must be a number from 1 to 179 degrees, once the zero is taken off"
    )
  })
}

test "all three options may have decimal commas" with scenarios {
  with_each_version(minerals, () => {
    write_file("cobalt.txt", "31,57;130\n36,68;1000\n53,00;560\n66,37;140\n")
    expect run_command(
      "identify library.idx cobalt.txt --range 20-70,5 --zero -0,3 --wavelength 1,78897"
    )
      == CommandResult {
        stdout: """
          4 peaks measured: 4 explained, 0 unexplained. The tolerance is 0.5%.
          The wavelength is 1.78897 angstroms, and the zero is -0.3 degrees.
          The scan ran from 20 to 70.5 degrees.

          1. Halite, NaCl
             Explains 4 peaks.
             Its peaks suggest a zero of -0.3004 degrees.
             All 4 of its reference peaks in the scan were measured.
             Outside the scan: 1 reference peak, 2% of its pattern's strength:
                 angle      spacing     strength
                     -       0.7050           2%

          Measured peaks
                 angle      spacing     strength
               31.5700       3.2580          130  explained by 1. Halite, NaCl
               36.6800       2.8205         1000  explained by 1. Halite, NaCl
               53.0000       1.9942          560  explained by 1. Halite, NaCl
               66.3700       1.6277          140  explained by 1. Halite, NaCl

          """,
      }
  })
}
