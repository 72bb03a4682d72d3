// Opens an index for a search, whichever version made it and wherever its bytes are.
part of main

// An index of either version.
type IndexFile = current(index.Index<Stored>) | first_version(old_index.Index)

// An index is only read whole if it's of the first version, or comes through a pipe.
fn IndexFile.open(path: Path) -> IndexFile {
  file = io.open(path)
  stat = file.stat()
  if stat.kind is :file
      and Size.of(stat.size) is some(size)
      and file.read_exact(0, index.header.size) is some(start)
      and not old_index.is_old(start) {
    return :current(index.open(Stored.on_disk(file, size)))
  }

  bytes = file.read_all()
  if old_index.is_old(bytes) { return :first_version(old_index.open(bytes)) }

  :current(index.open(Stored.in_memory(bytes)))
}

// Checks every byte of the index, for a run that won't search it.
fn IndexFile.check(self) {
  match self {
    :current(library) => library.check()
    :first_version(_) => {}  // Its one checksum was checked as it was opened.
  }
}

// Returns an index in today's format, with every substance that could match the peaks or that
// answers to one of the names.
fn IndexFile.into_index(
  take self,
  measured: [Peak],
  tolerance: Tolerance,
  names: [Text],
) -> index.Index<Stored> {
  match take self {
    :current(library) => library
    :first_version(library) => {
      typed = names.map(name => system.raw_name_bytes(name))
      index.open(Stored.in_memory(library.excerpt(bins.around(measured, tolerance), typed)))
    }
  }
}

// Where the bytes of an index in today's format are.
type Stored = on_disk(file: io.File, size: Size) | in_memory(List<u8>)

Stored is index.Source {
  fn size(self) -> Size {
    match self {
      :on_disk(_, size) => size
      :in_memory(bytes) => bytes.size
    }
  }

  fn contents(self) -> ProofOnly<List<u8>?> {
    match self {
      :on_disk(_, _) => proof_only(none)
      :in_memory(bytes) => proof_only(some(bytes))
    }
  }

  fn read_at(self, at: Size, edit into: [u8]) -> Int {
    match self {
      :on_disk(file, _) => file.read_at(at, edit into)
      :in_memory(bytes) => {
        part = bytes[min(at, bytes.size)..].first_items(into.size)
        into[..part.size].copy_from(part)
        part.size
      }
    }
  }
}
