// The command line. This is the only module that reads files or prints.
import cli
import io
import system
import ./index_format
import ./library
import ./notation
import ./old_index
import ./peaks { Peak, Tolerance }
import ./report
import ./search

// Identifies crystalline powders from their X-ray diffraction peaks.
data Options { command: Command }

type Command =
  | index(library: cli.File, index: cli.File)             // pack a reference library into an index
  | identify(index: cli.File, peaks: cli.File, Identify)  // name the substances in a list of peaks

data Identify {
  tolerance: Tolerance = Tolerance { basis_points: 50 },  // how far apart matching spacings may be
}

Options is cli.Cli { command as "COMMAND" }
Identify is cli.Cli { tolerance as "-t --tolerance PERCENT" }

const exit_no_match = 1
const exit_refused = 2

// What's wrong with one of the files that the command was given.
data Refusal { file: Text, reason: Text }

fn refusal(file: cli.File, reason: Str) -> Refusal { Refusal { file: "{file}", reason } }

fn main() -> u8 {
  options = cli.read<Options>("powder") catch e { return cli.report(e) }
  run(options.command) catch e {
    message = match e {
      Refusal(refused) => "{refused.file}: {refused.reason}"
      io.Error(error) => error.unquoted()
    }

    io.report(exit_refused, "powder: {system.unquoted_line(message)}")
  }
}

// Returns the exit code.
fn run(command: Command) -> u8 {
  match command {
    :index(library_file, index_file) => make_index(library_file, index_file)
    :identify(index_file, peaks_file, options) =>
      identify(index_file, peaks_file, options.tolerance)
  }
}

fn make_index(library_file: cli.File, index_file: cli.File) -> u8 {
  // The only thing that it changes is a file that it found it may replace, and that's atomic.
  claim before io.save(path, _, _) { may_replace(path) returned true }
  claim never uses files except [files.read, io.save]

  path = index_file.path()
  if not may_replace(path) {
    fail refusal(index_file, "this isn't an index, so it won't be replaced")
  }

  builder = read_library(library_file)
  count = builder.count()
  if count == 0 { fail refusal(library_file, "there are no substances in it") }

  packed = builder.finish()
  io.save(path, packed)
  Console.print(
    "Indexed {count.with_noun("substance", "substances")} in {packed.size.with_commas()} bytes."
  )
  0
}

// Only an index or an empty file may be replaced, so a slip in the arguments can't cost anyone
// their library or their measurements.
fn may_replace(path: Path) -> Bool {
  file = io.open(path) catch io.Error { reason: :missing, .. } { return true }
  if file.size() == 0 { return true }
  file.read_exact(0, index_format.signature.size) is some(start) and start == index_format.signature
}

fn read_library(file: cli.File) -> old_index.Builder {
  var reader = library.Reader.new(), builder = old_index.Builder.new()
  {
    io.reader(file.path()).each_line(line => {
      if reader.read_line(line) is some(substance) { builder.add(substance) }
    })

    if reader.finish() is some(substance) { builder.add(substance) }
  } catch e {
    match e {
      io.Error(error) => fail error
      else => fail refusal(file, "{e}")
    }
  }

  builder
}

fn identify(index_file: cli.File, peaks_file: cli.File, tolerance: Tolerance) -> u8 {
  claim never uses files except [files.read]

  packed = io.read(index_file.path())
  opened = old_index.open(packed) catch e { fail refusal(index_file, "{e}") }
  measured = read_measurement(peaks_file)
  outcome = search.identify(opened, measured, tolerance) catch e { fail refusal(index_file, "{e}") }
  io.with_stdout(add => add(report.text(outcome)))
  if outcome.found.proposed.is_empty() { exit_no_match } else { 0 }
}

fn read_measurement(file: cli.File) -> List<Peak> {
  text = io.read(file.path())
  measured = notation.parse_peaks(text) catch e { fail refusal(file, "{e}") }
  if measured.is_empty() { fail refusal(file, "there are no peaks in it") }
  measured
}
