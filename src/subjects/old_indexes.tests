// Indexes that an earlier version of the program made.
import server/scenarios { run_command, write_file }
import ../main { refused_as_damaged, with_tool, write_damaged_copy }
import ../old_writer
import ../sample_libraries { old_salts_index }
import ../samples { card, index_of }

test "an old index gives the same report, is still checked, and may be replaced" with scenarios {
  with_tool(() => {
    write_file("old", old_salts_index)
    write_file("peaks", "1.995 600\n3.15 210\n2.82 1100\n5 12\n2.22 130\n")
    _ = run_command("index salts idx")
    expect run_command("identify old peaks") == run_command("identify idx peaks")

    write_damaged_copy("old")
    expect run_command("identify damaged peaks") == refused_as_damaged()
    expect run_command("index salts damaged").exit_code == 0
  })
}

test "an existing index keeps its very faint peaks until it's made again" with scenarios {
  with_tool(() => {
    library = [card("a", [(3_0000, 1000), (2_0000, 500), (1_0000, 1)])]
    write_file("library", "[a]\n3 1000\n2 500\n1 1\n")
    write_file("peaks", "3 100\n2 50\n1 7\n")
    for existing in [old_writer.packed(library), index_of(library)] {
      write_file("idx", existing)
      expect run_command("identify idx peaks").stdout.contains("3 explained, 0 unexplained")
      _ = run_command("index library idx")
      expect run_command("identify idx peaks").stdout.contains("2 explained, 1 unexplained")
    }
  })
}
