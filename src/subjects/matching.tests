// What matches a list of spacings, and the report that says so.
import server/scenarios { CommandResult, run_command, write_file }
import ../main { with_tool }

test "a mixture is identified, whatever order its peaks are in" with scenarios {
  with_tool(() => {
    _ = run_command("index salts idx")
    write_file("peaks", "# d;I\n1,995;600\n3,15;210,5\n2,82;1100\n5;12\n2,22;130\n3,26;90\n")
    expect run_command("identify idx peaks") == CommandResult {
      stdout: """
        6 peaks measured: 5 explained, 1 unexplained. The tolerance is 0.5%.

        1. Halite
           Explains 3 peaks.
           Missing 1 of its 4 reference peaks, 9% of its pattern's strength:
             spacing     strength
              1.6280          15%  beyond the measured peaks

        2. Sylvite
           Explains 2 peaks that no earlier substance did.
           Take care: so few peaks can match by chance.
           All 2 of its reference peaks were measured.

        Measured peaks
             spacing     strength
              5.0000           12  unexplained
              3.2600           90  explained by 1. Halite
              3.1500        210.5  explained by 2. Sylvite
              2.8200         1100  explained by 1. Halite
              2.2200          130  explained by 2. Sylvite
              1.9950          600  explained by 1. Halite

        """,
    }
  })
}

test "the tolerance decides what matches, and no match exits with 1" with scenarios {
  with_tool(() => {
    _ = run_command("index salts idx")
    write_file("peaks", "3.17 100\n2.24 60\n")
    expect run_command("identify idx peaks").exit_code == 1
    expect run_command("identify idx peaks --tolerance 0.75%").exit_code == 1
    expect run_command("identify idx peaks -t 0.76%").stdout.contains("\n1. Sylvite\n")
    unitless = run_command("identify idx peaks -t 0.02")
    expect unitless.exit_code == 2 and unitless.stderr.contains("with its % sign")
  })
}
