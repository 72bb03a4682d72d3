// What matches a list of spacings, and the report that says so.
import server/scenarios { CommandResult, run_command, write_file }
import ../main { with_each_version, with_index, with_tool }
import ../sample_libraries { crowded }

test "a mixture is identified, whatever order its peaks are in" with scenarios {
  with_tool(() => {
    _ = run_command("index salts idx")
    write_file("peaks", "# d;I\n1,995;600\n3,15;210,5\n2,82;1100\n5;12\n2,22;130\n3,26;90\n")
    expect run_command("identify idx peaks") == CommandResult {
      stdout: """
        6 peaks measured: 5 explained, 1 unexplained. The tolerance is 0.5%.

        1. Halite
           Explains 3 peaks.
           Missing 1 of its 4 reference peaks, 9% of its pattern's strength:
             spacing     strength
              1.6280          15%  beyond the measured peaks

        2. Sylvite
           Explains 2 peaks that no earlier substance did.
           Take care: so few peaks can match by chance.
           All 2 of its reference peaks were measured.

        Measured peaks
             spacing     strength
              5.0000           12  unexplained
              3.2600           90  explained by 1. Halite
              3.1500        210.5  explained by 2. Sylvite
              2.8200         1100  explained by 1. Halite
              2.2200          130  explained by 2. Sylvite
              1.9950          600  explained by 1. Halite

        """,
    }
  })
}

test "the tolerance decides what matches, and no match exits with 1" with scenarios {
  with_tool(() => {
    _ = run_command("index salts idx")
    write_file("peaks", "3.17 100\n2.24 60\n")
    expect run_command("identify idx peaks").exit_code == 1
    expect run_command("identify idx peaks --tolerance 0.75%").exit_code == 1
    expect run_command("identify idx peaks -t 0.76%").stdout.contains("\n1. Sylvite\n")
    unitless = run_command("identify idx peaks -t 0.02")
    expect unitless.exit_code == 2 and unitless.stderr.contains("with its % sign")
  })
}

test "the three best look-alikes are named, and the others are counted" with scenarios {
  with_each_version(crowded, () => {
    write_file("spinel.txt", "2.967 300\n2.532 1000\n1.616 300\n1.485 400\n")
    expect run_command("identify library.idx spinel.txt") == CommandResult {
      stdout: """
        4 peaks measured: 4 explained, 0 unexplained. The tolerance is 0.5%.

        1. Spinel A
           Explains 4 peaks.
           Could also be: Spinel B
           Could also be: Spinel C
           Could also be: Spinel D
           Could also be 2 others.
           All 4 of its reference peaks were measured.

        Measured peaks
             spacing     strength
              2.9670          300  explained by 1. Spinel A
              2.5320         1000  explained by 1. Spinel A
              1.6160          300  explained by 1. Spinel A
              1.4850          400  explained by 1. Spinel A

        """,
    }
  })
}

test "peaks that are repeated or split are all listed, but count once" with scenarios {
  with_each_version(crowded, () => {
    write_file("twice.txt", "2.821 100\n1.994 55\n2.828 40\n1.994 20\n")
    expect run_command("identify library.idx twice.txt") == CommandResult {
      stdout: """
        4 peaks measured: 4 explained, 0 unexplained. The tolerance is 0.5%.

        1. Halite, NaCl
           Explains 4 peaks.
           Take care: they only count as 2, and so few peaks can match by chance.
           Missing 2 of its 4 reference peaks, 16% of its pattern's strength:
             spacing     strength
              3.2580          13%  beyond the measured peaks
              1.6280          15%  beyond the measured peaks

        Measured peaks
             spacing     strength
              2.8280           40  explained by 1. Halite, NaCl
              2.8210          100  explained by 1. Halite, NaCl
              1.9940           20  explained by 1. Halite, NaCl
              1.9940           55  explained by 1. Halite, NaCl

        """,
    }
  })
}

test "the tolerance is a share of the measured spacing, and includes its ends" with scenarios {
  with_index(crowded, () => {
    write_file("edge.txt", "3.2637 100\n2.0000 60\n1.1940 30\n")
    expect run_command("identify library.idx edge.txt") == CommandResult {
      stdout: """
        3 peaks measured: 2 explained, 1 unexplained. The tolerance is 0.5%.

        1. Edge
           Explains 2 peaks.
           Take care: so few peaks can match by chance.
           Missing 1 of its 3 reference peaks, 16% of its pattern's strength:
             spacing     strength
              1.2000          30%

        Measured peaks
             spacing     strength
              3.2637          100  explained by 1. Edge
              2.0000           60  explained by 1. Edge
              1.1940           30  unexplained

        """,
    }
  })
}
