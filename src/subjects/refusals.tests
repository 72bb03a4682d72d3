// Bad options, indexes and measurements, and which is reported first.
import server/scenarios { read_file, read_file_bytes, run_command, write_file }
import ../main { refused, refused_as_damaged, with_index, with_tool, write_damaged_copy }
import ../sample_libraries { calculated, crowded }

test "a bad option is refused by name, before any file is read" with scenarios {
  with_tool(() => {
    for (options, reason) in [
      ("--wavelength Fe", "--wavelength must be Cu, Co, Mo, or from 0.1 to 10 angstroms"),
      ("--wavelength Cu --zero 5.1", "--zero must be from -5 to 5 degrees"),
      ("--zero 0.1", "--zero needs --wavelength"),
      ("--zero 0", "--zero needs --wavelength"),
      ("--range 10", "--range must be two numbers"),
      ("--range 4-2", "--range must rise from one spacing"),
      ("--range 2-2.00004", "--range must rise from one spacing"),
      ("--range 0-2", "--range must rise from one spacing"),
      ("--wavelength Cu --range 40-10", "--range must rise from one angle"),
      ("--wavelength Cu --range 1-40 --zero 0.1", "--range must rise from one angle"),
    ] {
      ran = run_command("identify absent absent {options}")
      expect ran.exit_code == 2 and ran.stdout == "" and ran.stderr.contains(reason)
    }
  })
}

test "a bad measurement or index is refused" with scenarios {
  with_tool(() => {
    _ = run_command("index salts idx")
    write_file("cut", (read_file_bytes("idx") else panic("it was just made"))[..50])
    write_file("peaks", "2.82 100\n")
    write_file("typo", "2.82 100\n1.99\n")
    write_file("empty", "")
    expect run_command("identify idx typo")
      == refused("typo: line 2: expected a spacing and a strength, as in 3.343 100")
    expect run_command("identify idx empty") == refused("empty: there are no peaks in it")
    expect run_command("identify idx absent") == refused("absent: no such file or folder")
    expect run_command("identify salts peaks")
      == refused("salts: this isn't an index: make one with `powder index`")
    expect run_command("identify cut peaks")
      == refused("cut: the index is damaged: make it again with `powder index`")
  })
}

test "if both files are bad, the index is refused" with scenarios {
  with_tool(() => {
    _ = run_command("index salts idx")
    write_damaged_copy("idx")
    expect run_command("identify damaged absent") == refused_as_damaged()
  })
}

test "a peak's line with both a point and a comma is refused" with scenarios {
  with_index(calculated, () => {
    reason = "it has both a point and a comma: use one decimal mark, and no thousands mark"
    write_file("marks", "4.262 520\n3.345 2,400\n1.819 330\n")
    expect run_command("identify library.idx marks") == refused("marks: line 2: {reason}")

    write_file("mixed", "[Halite, NaCl]\n1,994 550\n2,821 1.000\n1,628 150\n")
    expect run_command("index mixed mixed.idx") == refused("mixed: line 3: {reason}")
    expect read_file("mixed.idx") is none
  })
}

test "a library in place of its index is refused before a mistyped line is" with scenarios {
  with_index(crowded, () => {
    write_file("typo.txt", "2.821 100\n1.99\n")
    expect run_command("identify library.txt typo.txt")
      == refused("library.txt: this isn't an index: make one with `powder index`")
  })
}
