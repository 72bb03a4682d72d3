// The `index` command, which packs a library and saves its index.
part of main

// Where an index is to go.
type Destination = nowhere | file(cli.File)

// Naming /dev/null is the way to check a library without keeping its index.
fn Destination.of(file: cli.File) -> Destination {
  if "{file}" == "/dev/null" { :nowhere } else { :file(file) }
}

fn make_index(library_file: cli.File, destination: Destination) -> u8 {
  // The only thing that it changes is a file that it found it may replace, and that's atomic.
  claim before file_changes.save_by_writer(path, _, _) { may_replace(path) returned true }
  claim never uses files except [files.read, file_changes.save_by_writer, file_changes.Writer.add]

  written = match destination {
    :nowhere => write_index(library_file, Discard {}).0
    :file(index_file) => save_index(library_file, index_file)
  }

  io.with_stdout(add => add(summary(written)))
  0
}

fn summary(written: packing.Joined) -> Text {
  count = written.writer.count.with_noun("substance", "substances")
  indexed = "Indexed {count} in {written.writer.size.with_commas()} bytes.\n"
  if written.left_out == 0 { return indexed }

  left_out = written.left_out.with_noun("very faint peak", "very faint peaks")
  "{indexed}Left out {left_out}.\n"
}

fn save_index(library_file: cli.File, index_file: cli.File) -> packing.Joined {
  // Packing takes time, so the check has to follow it.
  claim after write_index(_, _) returned _ {
    if succeeds { may_replace(index_file.path()) returned true }
  }

  path = index_file.path()
  if not may_replace(path) { fail wont_replace(index_file) }

  var written = packing.Joined.new()
  file_changes.save_by_writer(path, (edit file) => {
    (written, file) = write_index(library_file, file.take())
    if not may_replace(path) { fail wont_replace(index_file) }
  })

  written
}

fn wont_replace(file: cli.File) -> Refusal {
  refusal(file, "this isn't an index, so it won't be replaced")
}

// Only an index or an empty file may be replaced, so a slip in the arguments can't cost anyone
// their library or their measurements.
fn may_replace(path: Path) -> Bool {
  file = io.open(path) catch io.Error { reason: :missing, .. } { return true }
  if file.size() == 0 { return true }
  file.read_exact(0, index_format.signature.size) is some(start) and start == index_format.signature
}

// Takes an index's bytes as they're made.
trait Output { write(edit self, bytes: [u8]) fails io.Error }

file_changes.Writer is Output {
  fn write(edit self, bytes: [u8]) { @add(bytes) }
}

type Discard {}

Discard is Output {
  fn write(edit self, _bytes: [u8]) {}
}

type Input { reader: io.Reader, cutter: packing.Cutter }
type Progress<O: Output> { joined: packing.Joined, output: O }

// The cores take turns to read a piece and to write one, and pack them side by side.
fn write_index<O: Output + Owned>(file: cli.File, take output: O) -> (packing.Joined, O) {
  output.write(index.header)
  var (done, _) = cores.fold_stream(
    Input { reader: io.reader(file.path()), cutter: packing.Cutter.new() },
    (edit input) => input.cutter.next(() => input.reader.next()),
    :in_order,
    Progress { joined: packing.Joined.new(), output },
    piece => packing.pack(piece),
    (edit progress, take packed) => progress.joined.add(
      packed,
      bytes => progress.output.write(bytes),
    ),
  ) catch e {
    match e {
      io.Error(error) => fail error
      else => fail refusal(file, "{e}")
    }
  }

  if done.joined.writer.count == 0 { fail refusal(file, "there are no substances in it") }
  ending = done.joined.writer.ending() catch e { fail refusal(file, "{e}") }
  done.output.write(ending)
  (take done.joined, take done.output)
}
