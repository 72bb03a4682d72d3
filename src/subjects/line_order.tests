// The order of the lines in a library or a measurement.
import server/scenarios { CommandResult, run_command, write_file }
import ../main { with_each_version }
import ../sample_libraries { joined }

test "of two substances whose lines only differ in order, the first is proposed" with scenarios {
  with_each_version(joined, () => {
    write_file("salt.txt", "3.864 100\n1.929 56\n1.501 59\n")
    expect run_command("identify library.idx salt.txt") == CommandResult {
      stdout: """
        3 peaks measured: 3 explained, 0 unexplained. The tolerance is 0.5%.

        1. Salt, first
           Explains 3 peaks.
           Could also be: Salt, second
           All 5 of its reference peaks were measured.

        Measured peaks
             spacing     strength
              3.8640          100  explained by 1. Salt, first
              1.9290           56  explained by 1. Salt, first
              1.5010           59  explained by 1. Salt, first

        """,
    }

    expect run_command("identify library.idx salt.txt --known Salt").stdout
      .contains("\n1. Salt, first\n   Named with --known.\n")
  })
}
