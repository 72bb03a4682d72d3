// The command line. This is the only module that reads files or prints.
import cli
import cores
import file_changes
import io
import system
import ./angles { Instrument, Wavelength, Zero }
import ./bins
import ./index
import ./index_format
import ./known_names { KnownName, Turn }
import ./notation { Ends }
import ./old_index
import ./packing
import ./peaks { Peak, Tolerance }
import ./report
import ./scans { Scan }
import ./search

// Identifies crystalline powders from their X-ray diffraction peaks.
data Options { command: Command }

type Command =
  | index(library: cli.File, index: cli.File)             // pack a reference library into an index
  | identify(index: cli.File, peaks: cli.File, Identify)  // name the substances in a list of peaks

data Identify {
  tolerance: Tolerance = Tolerance { basis_points: 50 },  // how far apart matching spacings may be
  wavelength: Wavelength?,  // read 2-theta angles, measured with Cu, Co, Mo or this many angstroms
  zero: Zero?,  // how many degrees too high the instrument reads
  range: Ends?,  // where the scan began and ended, as angles or else as spacings
  known: List<Text>,  // a substance that's in the sample, to try before any other
} where zero is none or wavelength is not none, "--zero needs --wavelength"

Options is cli.Cli { command as "COMMAND" }

Identify is cli.Cli {
  tolerance as "-t --tolerance PERCENT",
  wavelength as "--wavelength W",
  zero as "--zero Z",
  range as "--range A-B",
  known as "--known NAME"
}

fn Identify.scan(self) -> Scan {
  // The scan is the one that the options describe.
  claim if succeeds {
    result.instrument?.wavelength == @wavelength
      and (if result.instrument is some(instrument) {
        instrument.zero.offset == (@zero?.offset else 0)
      })
      and result.range?.from == @range?.from
      and result.range?.to == @range?.to
  }

  scan = Scan {
    instrument: @wavelength.map(wavelength => Instrument { wavelength, zero: @zero else Zero {} }),
  }

  ends = @range else return scan
  scan.limited_to(ends.from, ends.to) else fail cli.invalid(
    "powder",
    if @wavelength is none {
      "--range must rise from one spacing to another, each from 0.0001 to 429496 angstroms"
    } else {
      "--range must rise from one angle to another, each from 1 to 179 degrees once the zero is taken off"
    },
  )
}

const exit_no_match = 1
const exit_refused = 2

// A longer list is probably a whole scan. Its points would match nearly every substance.
const max_measured_peaks = 500

// What's wrong with one of the files that the command was given.
data Refusal { file: Text, reason: Text }

fn refusal(file: cli.File, reason: Str) -> Refusal { Refusal { file: "{file}", reason } }

fn main() -> u8 {
  options = cli.read<Options>("powder") catch e { return cli.report(e) }
  run(options.command) catch e {
    message = match e {
      Refusal(refused) => "{refused.file}: {refused.reason}"
      io.Error(error) => error.unquoted()
      cli.Error(error) => return cli.report(error)
    }

    io.report(exit_refused, "powder: {system.unquoted_line(message)}")
  }
}

// Returns the exit code.
fn run(command: Command) -> u8 {
  match command {
    :index(library_file, index_file) => make_index(library_file, Destination.of(index_file))
    :identify(index_file, peaks_file, options) =>
      identify(index_file, peaks_file, options.tolerance, options.scan(), options.known)
  }
}

// Where an index is to go.
type Destination = nowhere | file(cli.File)

// Naming /dev/null is the way to check a library without keeping its index.
fn Destination.of(file: cli.File) -> Destination {
  if "{file}" == "/dev/null" { :nowhere } else { :file(file) }
}

fn make_index(library_file: cli.File, destination: Destination) -> u8 {
  // The only thing that it changes is a file that it found it may replace, and that's atomic.
  claim before file_changes.save_by_writer(path, _, _) { may_replace(path) returned true }
  claim never uses files except [files.read, file_changes.save_by_writer, file_changes.Writer.add]

  written = match destination {
    :nowhere => write_index(library_file, Discard {}).0
    :file(index_file) => save_index(library_file, index_file)
  }

  io.with_stdout(add => add(summary(written)))
  0
}

fn summary(written: packing.Joined) -> Text {
  count = written.writer.count.with_noun("substance", "substances")
  indexed = "Indexed {count} in {written.writer.size.with_commas()} bytes.\n"
  if written.left_out == 0 { return indexed }

  left_out = written.left_out.with_noun("very faint peak", "very faint peaks")
  "{indexed}Left out {left_out}.\n"
}

fn save_index(library_file: cli.File, index_file: cli.File) -> packing.Joined {
  // Packing takes time, so the check has to follow it.
  claim after write_index(_, _) returned _ {
    if succeeds { may_replace(index_file.path()) returned true }
  }

  path = index_file.path()
  if not may_replace(path) { fail wont_replace(index_file) }

  var written = packing.Joined.new()
  file_changes.save_by_writer(path, (edit file) => {
    (written, file) = write_index(library_file, file.take())
    if not may_replace(path) { fail wont_replace(index_file) }
  })

  written
}

fn wont_replace(file: cli.File) -> Refusal {
  refusal(file, "this isn't an index, so it won't be replaced")
}

// Only an index or an empty file may be replaced, so a slip in the arguments can't cost anyone
// their library or their measurements.
fn may_replace(path: Path) -> Bool {
  file = io.open(path) catch io.Error { reason: :missing, .. } { return true }
  if file.size() == 0 { return true }
  file.read_exact(0, index_format.signature.size) is some(start) and start == index_format.signature
}

// Takes an index's bytes as they're made.
trait Output { write(edit self, bytes: [u8]) fails io.Error }

file_changes.Writer is Output {
  fn write(edit self, bytes: [u8]) { @add(bytes) }
}

type Discard {}

Discard is Output {
  fn write(edit self, _bytes: [u8]) {}
}

type Input { reader: io.Reader, cutter: packing.Cutter }
type Progress<O: Output> { joined: packing.Joined, output: O }

// The cores take turns to read a piece and to write one, and pack them side by side.
fn write_index<O: Output + Owned>(file: cli.File, take output: O) -> (packing.Joined, O) {
  output.write(index.header)
  var (done, _) = cores.fold_stream(
    Input { reader: io.reader(file.path()), cutter: packing.Cutter.new() },
    (edit input) => input.cutter.next(() => input.reader.next()),
    :in_order,
    Progress { joined: packing.Joined.new(), output },
    piece => packing.pack(piece),
    (edit progress, take packed) => progress.joined.add(
      packed,
      bytes => progress.output.write(bytes),
    ),
  ) catch e {
    match e {
      io.Error(error) => fail error
      else => fail refusal(file, "{e}")
    }
  }

  if done.joined.writer.count == 0 { fail refusal(file, "there are no substances in it") }
  ending = done.joined.writer.ending() catch e { fail refusal(file, "{e}") }
  done.output.write(ending)
  (take done.joined, take done.output)
}

fn identify(
  index_file: cli.File,
  peaks_file: cli.File,
  tolerance: Tolerance,
  scan: Scan,
  names: [Text],
) -> u8 {
  claim never uses files except [files.read]

  // Neither file can crash it, whatever is in them.
  claim never panics

  // It prints every peak that it read from the measurement, and every missing peak. They're judged
  // by the tolerance and the scan that were given, and the exit code says whether anything matched.
  claim if succeeds {
    any search_index returned outcome {
      io.printed() is some(printed)
        and report.shows(printed, outcome.found)
        and outcome.found.tolerance == tolerance
        and outcome.found.scan == scan
        and result == if outcome.found.proposed.is_empty() { 1 } else { 0 }
    }
  }

  // What it prints tells of every known name that was passed over.
  claim if succeeds {
    any search_index returned outcome {
      io.printed() is some(printed)
        and outcome.turns.map(turn => turn.name) == names
        and report.tells_of_passed_over(printed, outcome.turns)
    }
  }

  outcome = search_index(index_file, peaks_file, tolerance, scan, names) catch e {
    match e {
      io.Error(error) => fail error
      Refusal(refused) => fail refused
      else => fail refusal(index_file, "{e}")
    }
  }

  io.with_stdout(add => add(report.text(outcome)))
  warn_of_passed_over(outcome.turns)
  if outcome.found.proposed.is_empty() { exit_no_match } else { 0 }
}

// The report says so too, but it may be going to a file.
fn warn_of_passed_over(turns: [Turn]) {
  for turn in turns {
    if not turn.is_passed_over { continue }

    reason = "it doesn't fit the peaks that were left at its turn"
    warning = "--known \"{turn.name}\" was passed over: {reason}"
    Log.line("powder: {system.unquoted_line(warning)}")
  }
}

// A bad index is refused before a bad measurement, and that before a name that isn't in the
// library.
fn search_index(
  index_file: cli.File,
  peaks_file: cli.File,
  tolerance: Tolerance,
  scan: Scan,
  names: [Text],
) -> search.Outcome {
  claim if succeeds {
    any read_measurement(_, read_as) returned measured {
      read_as == scan and is_permutation(result.found.measured, measured)
    }
  }

  claim if succeeds {
    result.found.tolerance == tolerance
      and result.found.scan == scan
      and search.all_were_allowed(result.found)
  }

  // No report is about a whole scan.
  claim if succeeds { result.found.measured.size <= 500 }

  opened = IndexFile.open(index_file.path())
  measured = read_measurement(peaks_file, scan) catch e {
    opened.check()
    fail e
  }

  library = opened.into_index(measured, tolerance, names)
  known = look_up(names, library, index_file) catch e {
    library.check()
    fail e
  }

  search.identify(library, measured, tolerance, scan, known)
}

// Finds the substances that answer to each name.
fn look_up(names: [Text], library: index.Index<Stored>, file: cli.File) -> List<KnownName> {
  claim if succeeds {
    result.map(given => given.name) == names and every given in result { not given.ids.is_empty() }
  }

  claim if succeeds and library.contents() is some(contents) {
    every given in result {
      library.are_answering(contents, given.ids, system.raw_name_bytes(given.name))
    }
  }

  var known = List<KnownName>()
  for name in names {
    ids = library.answering(system.raw_name_bytes(name))
    if ids.is_empty() {
      hint =
        "give a whole name, or the part before its first comma, with the same capitals and accents"
      fail refusal(file, "no substance in it is called \"{name}\": {hint}")
    }

    known.push(KnownName { name, ids })
  }

  known
}

// An index of either version.
type IndexFile = current(index.Index<Stored>) | first_version(old_index.Index)

// An index is only read whole if it's of the first version, or comes through a pipe.
fn IndexFile.open(path: Path) -> IndexFile {
  file = io.open(path)
  stat = file.stat()
  if stat.kind is :file
      and Size.of(stat.size) is some(size)
      and file.read_exact(0, index.header.size) is some(start)
      and not old_index.is_old(start) {
    return :current(index.open(Stored.on_disk(file, size)))
  }

  bytes = file.read_all()
  if old_index.is_old(bytes) { return :first_version(old_index.open(bytes)) }

  :current(index.open(Stored.in_memory(bytes)))
}

// Checks every byte of the index, for a run that won't search it.
fn IndexFile.check(self) {
  match self {
    :current(library) => library.check()
    :first_version(_) => {}  // Its one checksum was checked as it was opened.
  }
}

// Returns an index in today's format, with every substance that could match the peaks or that
// answers to one of the names.
fn IndexFile.into_index(
  take self,
  measured: [Peak],
  tolerance: Tolerance,
  names: [Text],
) -> index.Index<Stored> {
  match take self {
    :current(library) => library
    :first_version(library) => {
      typed = names.map(name => system.raw_name_bytes(name))
      index.open(Stored.in_memory(library.excerpt(bins.around(measured, tolerance), typed)))
    }
  }
}

// Where the bytes of an index in today's format are.
type Stored = on_disk(file: io.File, size: Size) | in_memory(List<u8>)

Stored is index.Source {
  fn size(self) -> Size {
    match self {
      :on_disk(_, size) => size
      :in_memory(bytes) => bytes.size
    }
  }

  fn contents(self) -> ProofOnly<List<u8>?> {
    match self {
      :on_disk(_, _) => proof_only(none)
      :in_memory(bytes) => proof_only(some(bytes))
    }
  }

  fn read_at(self, at: Size, edit into: [u8]) -> Int {
    match self {
      :on_disk(file, _) => file.read_at(at, edit into)
      :in_memory(bytes) => {
        part = bytes[min(at, bytes.size)..].first_items(into.size)
        into[..part.size].copy_from(part)
        part.size
      }
    }
  }
}

fn read_measurement(file: cli.File, scan: Scan) -> List<Peak> {
  // These are the peaks of the whole file.
  claim if succeeds {
    any io.read returned contents {
      any notation.parse_peaks(parsed, read_as) returned listed {
        parsed == contents and read_as == scan and result == listed
      }
    }
  }

  // A list with no mistakes is only refused if it's empty or too long.
  claim every notation.parse_peaks(_, _) returned listed { succeeds == (1 <= listed.size <= 500) }

  text = io.read(file.path())
  measured = notation.parse_peaks(text, scan) catch e { fail refusal(file, "{e}") }
  if measured.is_empty() { fail refusal(file, "there are no peaks in it") }
  if measured.size > max_measured_peaks {
    excess = "{measured.size.with_commas()} peaks is over the limit of {max_measured_peaks}"
    fail refusal(file, "{excess}, and looks like a whole scan: list just its peaks")
  }

  measured
}
