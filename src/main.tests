// Helpers that run the real main on a simulated machine. The tests that use them are in subjects/,
// with a file for each subject.
import server/scenarios { CommandResult, read_file_bytes, run_command, write_file }
import ./library
import ./old_writer
import ./sample_libraries { Library, other_library, salts }
import ./samples { substance_of }
import ./substance { Substance }

// The scene starts with two small libraries, in files called "salts" and "other".
pub fn with_tool(scene: fn()) {
  scenarios.run(main, autostart: false, files: [("salts", salts), ("other", other_library)], scene)
}

// The scene starts with the library in library.txt, and its index in library.idx.
pub fn with_index(listed: Library, scene: fn()) {
  with_tool(() => {
    write_file("library.txt", listed.text)
    expect run_command("index library.txt library.idx") == CommandResult { stdout: listed.summary }
    scene()
  })
}

// The same, and then the scene runs again with an index in the first version's format.
pub fn with_each_version(listed: Library, scene: fn()) {
  with_index(listed, () => {
    scene()

    var substances = List<Substance>()
    _ = library.read(listed.text, (name, edit peaks) => substances.push(substance_of(name, peaks)))
    write_file("library.idx", old_writer.packed(substances))
    scene()
  })
}

// In an index of either version, this is past the header and in no substance's name. So neither
// opening one of today's nor looking up a name would notice a change here.
const damaged_byte = 30

// Copies an index to a file called "damaged", with one bit flipped.
pub fn write_damaged_copy(index_name: Str) {
  var bytes = read_file_bytes(index_name) else panic("there's no {index_name}")
  bytes[damaged_byte] ^= 1
  write_file("damaged", bytes)
}

pub fn refused_as_damaged() -> CommandResult {
  refused("damaged: the index is damaged: make it again with `powder index`")
}

pub fn refused(message: Str) -> CommandResult {
  CommandResult { exit_code: 2, stderr: "powder: {message}\n" }
}

// What standard error says of a known name that was passed over.
pub fn passed_over(name: Str) -> Text {
  "powder: --known \"{name}\" was passed over: it doesn't fit the peaks that were left at its turn\n"
}
