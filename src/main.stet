// The command line. This module, with its parts, is the only one that reads files or prints.
part commands/indexing, commands/identifying, commands/index_file

import cli
import cores
import file_changes
import io
import system
import ./angles { Instrument, Wavelength, Zero }
import ./bins
import ./index
import ./index_format
import ./known_names { KnownName, Turn }
import ./notation { Ends }
import ./old_index
import ./packing
import ./peaks { Peak, Tolerance }
import ./report
import ./scans { Scan }
import ./search

// Identifies crystalline powders from their X-ray diffraction peaks.
data Options { command: Command }

type Command =
  | index(library: cli.File, index: cli.File)             // pack a reference library into an index
  | identify(index: cli.File, peaks: cli.File, Identify)  // name the substances in a list of peaks

data Identify {
  tolerance: Tolerance = Tolerance { basis_points: 50 },  // how far apart matching spacings may be
  wavelength: Wavelength?,  // read 2-theta angles, measured with Cu, Co, Mo or this many angstroms
  zero: Zero?,  // how many degrees too high the instrument reads
  range: Ends?,  // where the scan began and ended, as angles or else as spacings
  known: List<Text>,  // a substance that's in the sample, to try before any other
} where zero is none or wavelength is not none, "--zero needs --wavelength"

Options is cli.Cli { command as "COMMAND" }

Identify is cli.Cli {
  tolerance as "-t --tolerance PERCENT",
  wavelength as "--wavelength W",
  zero as "--zero Z",
  range as "--range A-B",
  known as "--known NAME"
}

fn Identify.scan(self) -> Scan {
  // The scan is the one that the options describe.
  claim if succeeds {
    result.instrument?.wavelength == @wavelength
      and (if result.instrument is some(instrument) {
        instrument.zero.offset == (@zero?.offset else 0)
      })
      and result.range?.from == @range?.from
      and result.range?.to == @range?.to
  }

  scan = Scan {
    instrument: @wavelength.map(wavelength => Instrument { wavelength, zero: @zero else Zero {} }),
  }

  ends = @range else return scan
  scan.limited_to(ends.from, ends.to) else fail cli.invalid(
    "powder",
    if @wavelength is none {
      "--range must rise from one spacing to another, each from 0.0001 to 429496 angstroms"
    } else {
      "--range must rise from one angle to another, each from 1 to 179 degrees once the zero is taken off"
    },
  )
}

const exit_no_match = 1
const exit_refused = 2

// What's wrong with one of the files that the command was given.
data Refusal { file: Text, reason: Text }

fn refusal(file: cli.File, reason: Str) -> Refusal { Refusal { file: "{file}", reason } }

fn main() -> u8 {
  options = cli.read<Options>("powder") catch e { return cli.report(e) }
  run(options.command) catch e {
    message = match e {
      Refusal(refused) => "{refused.file}: {refused.reason}"
      io.Error(error) => error.unquoted()
      cli.Error(error) => return cli.report(error)
    }

    io.report(exit_refused, "powder: {system.unquoted_line(message)}")
  }
}

// Returns the exit code.
fn run(command: Command) -> u8 {
  match command {
    :index(library_file, index_file) => make_index(library_file, Destination.of(index_file))
    :identify(index_file, peaks_file, options) =>
      identify(index_file, peaks_file, options.tolerance, options.scan(), options.known)
  }
}
