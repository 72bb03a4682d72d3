// The limit of 500 measured peaks.
import server/scenarios { CommandResult, run_command, write_file }
import ../main { refused, refused_as_damaged, with_index, with_tool, write_damaged_copy }
import ../sample_libraries { calculated, old_salts_index }

// Its spacings run up from 10.00 by hundredths.
fn even_peaks(count: Size) -> Text {
  List.filled_by(count, at => "{10 + at / 100}.{(at % 100).zero_pad(2)} 7\n").join("")
}

test "500 peaks are searched, and comments and blank lines don't count" with scenarios {
  with_index(calculated, () => {
    write_file("many", "# Five hundred peaks\n\n{even_peaks(500)}")
    var expected = """
      500 peaks measured: 0 explained, 500 unexplained. The tolerance is 0.5%.

      No substance in the library matches.

      Measured peaks
           spacing     strength

      """
    for at in reverse 0..500 {
      expected.add("     {10 + at / 100}.{(at % 100).zero_pad(2)}00            7  unexplained\n")
    }

    expect run_command("identify library.idx many")
      == CommandResult { exit_code: 1, stdout: expected }
  })
}

test "more than 500 peaks are refused as a whole scan, even if some are repeats" with scenarios {
  with_index(calculated, () => {
    write_file("old", old_salts_index)
    write_file("scan", "# One more, and it repeats the first\n\n{even_peaks(500)}10.00 7\n")
    for name in ["library.idx", "old"] {
      expect run_command("identify {name} scan") == refused(
        "scan: 501 peaks is over the limit of 500, and looks like a whole scan: list just its peaks"
      )
    }
  })
}

test "a bad index or a mistyped line is reported before a whole scan is" with scenarios {
  with_index(calculated, () => {
    write_file("typo", "{even_peaks(600)}1.99\n")
    expect run_command("identify library.idx typo")
      == refused("typo: line 601: expected a spacing and a strength, as in 3.343 100")

    write_file("scan", even_peaks(600))
    write_file("old", old_salts_index)
    for name in ["library.idx", "old"] {
      write_damaged_copy(name)
      expect run_command("identify damaged scan") == refused_as_damaged()
    }
  })
}

test "a library's substance may have more than 500 peaks" with scenarios {
  with_tool(() => {
    write_file("long", "[Long]\n{even_peaks(500)}" + "2 1\n".repeat(100))
    write_file("peaks", even_peaks(500))
    expect run_command("index long idx").exit_code == 0
    expect run_command("identify idx peaks -t 0%").stdout
      .contains("Missing 100 of its 600 reference peaks")
  })
}
