// The warning that a report's suggested zeros disagree.
import server/scenarios { CommandResult, run_command, write_file }
import ../main { passed_over, with_each_version }
import ../sample_libraries { joined }

test "a standard that was forgotten is warned of, since the zeros disagree" with scenarios {
  with_each_version(joined, () => {
    write_file(
      "forgotten.txt",
      "23.22 120\n25.48 1000\n29.61 1000\n31.62 30\n36.17 140\n"
        + "37.15 100\n38.00 200\n38.78 100\n39.60 180\n43.35 180\n",
    )
    expect run_command(
      "identify library.idx forgotten.txt --wavelength Cu --range 10-45 --tolerance 1% --known Corundum"
    )
      == CommandResult {
        stdout: """
          10 peaks measured: 8 explained, 2 unexplained. The tolerance is 1%.
          The wavelength is 1.5406 angstroms, and the zero is 0 degrees.
          The scan ran from 10 to 45 degrees.
          Take care: the suggested zeros differ by more than 0.1 degrees, so at least one is wrong.

          1. Corundum, Al2O3
             Named with --known.
             Explains 3 peaks.
             Its peaks suggest a zero of -0.0132 degrees.
             Missing 1 of its 4 reference peaks in the scan, 30% of their strength:
                 angle      spacing     strength
               35.1365       2.5520          90%
             Outside the scan: 5 reference peaks, 43% of its pattern's strength:
                 angle      spacing     strength
               52.5527       1.7400          45%
               57.5193       1.6010          80%
               66.5484       1.4040          30%
               68.1982       1.3740          50%
               76.8824       1.2390          16%

          2. Calcite, CaCO3
             Explains 5 peaks that no earlier substance did.
             Its peaks suggest a zero of 0.2015 degrees.
             All 6 of its reference peaks in the scan were measured.
             Outside the scan: 7 reference peaks, 27% of its pattern's strength:
                 angle      spacing     strength
               47.1239       1.9270           5%
               47.4899       1.9130          17%
               48.5136       1.8750          17%
               56.5546       1.6260           4%
               57.4018       1.6040           8%
               60.6779       1.5250           5%
               64.6784       1.4400           5%

          Measured peaks
                 angle      spacing     strength
               23.2200       3.8276          120  explained by 2. Calcite, CaCO3
               25.4800       3.4930         1000  explained by 1. Corundum, Al2O3
               29.6100       3.0145         1000  explained by 2. Calcite, CaCO3
               31.6200       2.8273           30  explained by 2. Calcite, CaCO3
               36.1700       2.4814          140  explained by 2. Calcite, CaCO3
               37.1500       2.4182          100  unexplained
               38.0000       2.3660          200  explained by 1. Corundum, Al2O3
               38.7800       2.3202          100  unexplained
               39.6000       2.2740          180  explained by 2. Calcite, CaCO3
               43.3500       2.0856          180  explained by 1. Corundum, Al2O3

          """,
      }
  })
}

test "zeros that differ by exactly 0.1 degrees get no warning" with scenarios {
  with_each_version(joined, () => {
    write_file(
      "agree.txt",
      "66.3582 200\n50.1668 230\n40.4994 590\n28.3160 1000\n64.0512 120\n62.5162 120\n"
        + "54.1642 180\n49.5390 160\n40.9255 80\n35.6821 280\n33.2231 400\n24.2085 120\n",
    )
    expect run_command("identify library.idx agree.txt --wavelength Cu --range 10-70")
      == CommandResult {
        stdout: """
          12 peaks measured: 12 explained, 0 unexplained. The tolerance is 0.5%.
          The wavelength is 1.5406 angstroms, and the zero is 0 degrees.
          The scan ran from 10 to 70 degrees.

          1. Sylvite, KCl
             Explains 4 peaks.
             Its peaks suggest a zero of -0.03 degrees.
             Missing 1 of its 5 reference peaks in the scan, 4% of their strength:
                 angle      spacing     strength
               58.6419       1.5730           8%
             Outside the scan: 1 reference peak, 6% of its pattern's strength:
                 angle      spacing     strength
               73.7286       1.2840          13%

          2. Hematite, Fe2O3
             Explains 8 peaks that no earlier substance did.
             Its peaks suggest a zero of 0.07 degrees.
             Missing 1 of its 9 reference peaks in the scan, 3% of their strength:
                 angle      spacing     strength
               57.5980       1.5990          10%
             Outside the scan: 1 reference peak, 3% of its pattern's strength:
                 angle      spacing     strength
               71.9056       1.3120          10%

          Measured peaks
                 angle      spacing     strength
               24.2085       3.6735          120  explained by 2. Hematite, Fe2O3
               28.3160       3.1493         1000  explained by 1. Sylvite, KCl
               33.2231       2.6945          400  explained by 2. Hematite, Fe2O3
               35.6821       2.5142          280  explained by 2. Hematite, Fe2O3
               40.4994       2.2256          590  explained by 1. Sylvite, KCl
               40.9255       2.2034           80  explained by 2. Hematite, Fe2O3
               49.5390       1.8386          160  explained by 2. Hematite, Fe2O3
               50.1668       1.8170          230  explained by 1. Sylvite, KCl
               54.1642       1.6920          180  explained by 2. Hematite, Fe2O3
               62.5162       1.4845          120  explained by 2. Hematite, Fe2O3
               64.0512       1.4526          120  explained by 2. Hematite, Fe2O3
               66.3582       1.4076          200  explained by 1. Sylvite, KCl

          """,
      }
  })
}

test "zeros just over 0.1 degrees apart are warned of, after a name that was passed over"
    with scenarios {
  with_each_version(joined, () => {
    write_file(
      "differ.txt",
      "66.3582 200\n50.1668 230\n40.4994 590\n28.3160 1000\n64.0513 120\n62.5163 120\n"
        + "54.1643 180\n49.5391 160\n40.9256 80\n35.6822 280\n33.2232 400\n24.2086 120\n",
    )
    expect run_command(
      "identify library.idx differ.txt --wavelength Cu --range 10-70 --known Gypsum"
    )
      == CommandResult {
        stdout: """
          12 peaks measured: 12 explained, 0 unexplained. The tolerance is 0.5%.
          The wavelength is 1.5406 angstroms, and the zero is 0 degrees.
          The scan ran from 10 to 70 degrees.
          Take care: --known "Gypsum" was passed over. It doesn't fit the peaks that were left, or the scan is too short.
          Take care: the suggested zeros differ by more than 0.1 degrees, so at least one is wrong.

          1. Sylvite, KCl
             Explains 4 peaks.
             Its peaks suggest a zero of -0.03 degrees.
             Missing 1 of its 5 reference peaks in the scan, 4% of their strength:
                 angle      spacing     strength
               58.6419       1.5730           8%
             Outside the scan: 1 reference peak, 6% of its pattern's strength:
                 angle      spacing     strength
               73.7286       1.2840          13%

          2. Hematite, Fe2O3
             Explains 8 peaks that no earlier substance did.
             Its peaks suggest a zero of 0.0701 degrees.
             Missing 1 of its 9 reference peaks in the scan, 3% of their strength:
                 angle      spacing     strength
               57.5980       1.5990          10%
             Outside the scan: 1 reference peak, 3% of its pattern's strength:
                 angle      spacing     strength
               71.9056       1.3120          10%

          Measured peaks
                 angle      spacing     strength
               24.2086       3.6735          120  explained by 2. Hematite, Fe2O3
               28.3160       3.1493         1000  explained by 1. Sylvite, KCl
               33.2232       2.6945          400  explained by 2. Hematite, Fe2O3
               35.6822       2.5142          280  explained by 2. Hematite, Fe2O3
               40.4994       2.2256          590  explained by 1. Sylvite, KCl
               40.9256       2.2034           80  explained by 2. Hematite, Fe2O3
               49.5391       1.8386          160  explained by 2. Hematite, Fe2O3
               50.1668       1.8170          230  explained by 1. Sylvite, KCl
               54.1643       1.6920          180  explained by 2. Hematite, Fe2O3
               62.5163       1.4845          120  explained by 2. Hematite, Fe2O3
               64.0513       1.4526          120  explained by 2. Hematite, Fe2O3
               66.3582       1.4076          200  explained by 1. Sylvite, KCl

          """,
        stderr: passed_over("Gypsum"),
      }
  })
}
