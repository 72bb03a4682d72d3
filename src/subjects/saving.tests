// Saving an index, and the files that have to survive it.
import server/scenarios {
  CommandResult, check_all_or_nothing, check_concurrent, read_file, read_file_bytes, run_command,
  write_file,
}
import ../main { refused, with_index, with_tool }
import ../sample_libraries { crowded }

test "a library is indexed, and may be indexed again" with scenarios {
  with_tool(() => {
    write_file("idx", "")
    expect run_command("index other idx")
      == CommandResult { stdout: "Indexed 1 substance in 138 bytes.\n" }
    expect run_command("index salts idx")
      == CommandResult { stdout: "Indexed 2 substances in 975 bytes.\n" }
  })
}

test "a bad library is refused, and the old index stays" with scenarios {
  with_tool(() => {
    _ = run_command("index salts idx")
    before = read_file_bytes("idx")
    write_file("typo", "[a]\n1 1\n2 x\n")
    write_file("empty", "# nothing\n")
    expect run_command("index typo idx")
      == refused("typo: line 3: a strength must be a number from 0.0001 to 900 trillion")
    expect run_command("index empty idx") == refused("empty: there are no substances in it")
    expect run_command("index absent idx") == refused("absent: no such file or folder")
    expect read_file_bytes("idx") == before
  })
}

test "a file that isn't an index is never replaced" with scenarios {
  with_tool(() => {
    write_file("short", "2 1")
    for name in ["salts", "other", "short"] {
      before = read_file(name)
      expect run_command("index salts {name}")
        == refused("{name}: this isn't an index, so it won't be replaced")
      expect read_file(name) == before
    }
  })
}

test "whatever fails, the index is the old one or the new one" with scenarios {
  with_tool(() => {
    _ = run_command("index other idx")
    check_all_or_nothing("index salts idx")
  })
}

test "two commands at once act as if one ran after the other" with scenarios {
  with_tool(() => check_concurrent("index salts idx", "index other idx"))
}

test "a search sees the old index or the new one while it's rebuilt" with scenarios {
  with_tool(() => {
    _ = run_command("index other idx")
    write_file("peaks", "2.82 100\n1.99 55\n")
    check_concurrent("index salts idx", "identify idx peaks")
    check_concurrent("identify idx peaks", "index other idx")
  })
}

test "naming /dev/null checks the library, and prints the same summary" with scenarios {
  with_index(crowded, () => {
    expect run_command("index library.txt /dev/null") == CommandResult { stdout: crowded.summary }

    write_file("empty", "# nothing\n")
    expect run_command("index empty /dev/null") == refused("empty: there are no substances in it")
  })
}

test "a measurement that's named in place of the index is kept" with scenarios {
  with_index(crowded, () => {
    measurement = "2.821 100\n1.994 55\n"
    write_file("mine.txt", measurement)
    expect run_command("index library.txt mine.txt")
      == refused("mine.txt: this isn't an index, so it won't be replaced")
    expect read_file("mine.txt") == measurement
  })
}
