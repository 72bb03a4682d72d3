// Line ends, byte order marks and UTF-16.
import server/scenarios { CommandResult, read_file_bytes, run_command, write_file }
import ../main { refused, refused_as_damaged, with_each_version, with_tool, write_damaged_copy }
import ../sample_libraries { joined, salts }
import ../samples { as_utf16 }

test "lines that end in a carriage return alone don't vanish into a comment" with scenarios {
  with_tool(() => {
    reason =
      "line 1: a line ends in a carriage return alone: save it with Windows or Unix line ends"
    write_file("joined", "# From an old Mac\r[Mine]\r5.5 100\r4.4 50\r# Salts\n{salts}")
    expect run_command("index joined idx") == refused("joined: {reason}")

    _ = run_command("index salts idx")
    write_file("peaks", "# d I\r2.82 100\n1.99 55\n")
    expect run_command("identify idx peaks") == refused("peaks: {reason}")
  })
}

test "files may be joined though each starts with a byte order mark" with scenarios {
  with_each_version(joined, () => {
    write_file(
      "parts.txt",
      "\u{feff}3,136\t900\r\n\u{feff}# The rest\r\n1,920\t480\r\n\u{feff}1,637\t260\r\n",
    )
    expect run_command("identify library.idx parts.txt") == CommandResult {
      stdout: """
        3 peaks measured: 3 explained, 0 unexplained. The tolerance is 0.5%.

        1. Silicon, Si
           Explains 3 peaks.
           All 3 of its reference peaks were measured.

        Measured peaks
             spacing     strength
              3.1360          900  explained by 1. Silicon, Si
              1.9200          480  explained by 1. Silicon, Si
              1.6370          260  explained by 1. Silicon, Si

        """,
    }
  })
}

test "a UTF-16 file is refused for being that, once the index is known to be good" with scenarios {
  with_tool(() => {
    reason = "line 1: the file is in UTF-16: save it as UTF-8"
    is_big_endian = each(false, true)
    end = each("\r\n", "\n")
    lines = "3,345\t2400{end}4,262\t520{end}"
    write_file("peaks", as_utf16(lines, is_big_endian))
    write_file("library", as_utf16("[Quartz]{end}{lines}", is_big_endian))
    _ = run_command("index salts idx")
    expect run_command("identify idx peaks") == refused("peaks: {reason}")

    before = read_file_bytes("idx") else panic("it was just made")
    expect run_command("index library idx") == refused("library: {reason}")
    expect read_file_bytes("idx") == before
    expect run_command("index library other")
      == refused("other: this isn't an index, so it won't be replaced")

    write_damaged_copy("idx")
    expect run_command("identify damaged peaks") == refused_as_damaged()
  })
}
