// The `identify` command, which searches an index for a measurement and prints the report.
part of main

// A longer list is probably a whole scan. Its points would match nearly every substance.
const max_measured_peaks = 500

fn identify(
  index_file: cli.File,
  peaks_file: cli.File,
  tolerance: Tolerance,
  scan: Scan,
  names: [Text],
) -> u8 {
  claim never uses files except [files.read]

  // Neither file can crash it, whatever is in them.
  claim never panics

  // It prints every peak that it read from the measurement, and every missing peak. They're judged
  // by the tolerance and the scan that were given, and the exit code says whether anything matched.
  claim if succeeds {
    any search_index returned outcome {
      io.printed() is some(printed)
        and report.shows(printed, outcome.found)
        and outcome.found.tolerance == tolerance
        and outcome.found.scan == scan
        and result == if outcome.found.proposed.is_empty() { 1 } else { 0 }
    }
  }

  // What it prints tells of every known name that was passed over.
  claim if succeeds {
    any search_index returned outcome {
      io.printed() is some(printed)
        and outcome.turns.map(turn => turn.name) == names
        and report.tells_of_passed_over(printed, outcome.turns)
    }
  }

  outcome = search_index(index_file, peaks_file, tolerance, scan, names) catch e {
    match e {
      io.Error(error) => fail error
      Refusal(refused) => fail refused
      else => fail refusal(index_file, "{e}")
    }
  }

  io.with_stdout(add => add(report.text(outcome)))
  warn_of_passed_over(outcome.turns)
  if outcome.found.proposed.is_empty() { exit_no_match } else { 0 }
}

// The report says so too, but it may be going to a file.
fn warn_of_passed_over(turns: [Turn]) {
  for turn in turns {
    if not turn.is_passed_over { continue }

    reason = "it doesn't fit the peaks that were left at its turn"
    warning = "--known \"{turn.name}\" was passed over: {reason}"
    Log.line("powder: {system.unquoted_line(warning)}")
  }
}

// A bad index is refused before a bad measurement, and that before a name that isn't in the
// library.
fn search_index(
  index_file: cli.File,
  peaks_file: cli.File,
  tolerance: Tolerance,
  scan: Scan,
  names: [Text],
) -> search.Outcome {
  claim if succeeds {
    any read_measurement(_, read_as) returned measured {
      read_as == scan and is_permutation(result.found.measured, measured)
    }
  }

  claim if succeeds {
    result.found.tolerance == tolerance
      and result.found.scan == scan
      and search.all_were_allowed(result.found)
  }

  // No report is about a whole scan.
  claim if succeeds { result.found.measured.size <= 500 }

  opened = IndexFile.open(index_file.path())
  measured = read_measurement(peaks_file, scan) catch e {
    opened.check()
    fail e
  }

  library = opened.into_index(measured, tolerance, names)
  known = look_up(names, library, index_file) catch e {
    library.check()
    fail e
  }

  search.identify(library, measured, tolerance, scan, known)
}

fn read_measurement(file: cli.File, scan: Scan) -> List<Peak> {
  // These are the peaks of the whole file.
  claim if succeeds {
    any io.read returned contents {
      any notation.parse_peaks(parsed, read_as) returned listed {
        parsed == contents and read_as == scan and result == listed
      }
    }
  }

  // A list with no mistakes is only refused if it's empty or too long.
  claim every notation.parse_peaks(_, _) returned listed { succeeds == (1 <= listed.size <= 500) }

  text = io.read(file.path())
  measured = notation.parse_peaks(text, scan) catch e { fail refusal(file, "{e}") }
  if measured.is_empty() { fail refusal(file, "there are no peaks in it") }
  if measured.size > max_measured_peaks {
    excess = "{measured.size.with_commas()} peaks is over the limit of {max_measured_peaks}"
    fail refusal(file, "{excess}, and looks like a whole scan: list just its peaks")
  }

  measured
}

// Finds the substances that answer to each name.
fn look_up(names: [Text], library: index.Index<Stored>, file: cli.File) -> List<KnownName> {
  claim if succeeds {
    result.map(given => given.name) == names and every given in result { not given.ids.is_empty() }
  }

  claim if succeeds and library.contents() is some(contents) {
    every given in result {
      library.are_answering(contents, given.ids, system.raw_name_bytes(given.name))
    }
  }

  var known = List<KnownName>()
  for name in names {
    ids = library.answering(system.raw_name_bytes(name))
    if ids.is_empty() {
      hint =
        "give a whole name, or the part before its first comma, with the same capitals and accents"
      fail refusal(file, "no substance in it is called \"{name}\": {hint}")
    }

    known.push(KnownName { name, ids })
  }

  known
}
