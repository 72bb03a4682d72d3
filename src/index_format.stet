// What every version of the index file shares. It starts with the signature, and then a byte for
// its version.

// No text starts with 0x89, so neither a library nor a measurement can be taken for an index.
pub const signature: [u8; 7] = [0x89, 'P', 'O', 'W', 'D', 'E', 'R']

// An index isn't what was written, because a part of it makes no sense.
pub data Damaged {}

Damaged is Shown {
  fn text(self) -> Text { "the index is damaged: make it again with `powder index`" }
}

pub type Unreadable = not_an_index | other_version

Unreadable is Shown {
  fn text(self) -> Text {
    match self {
      :not_an_index => "this isn't an index: make one with `powder index`"
      :other_version => "another version made this index: make it again with `powder index`"
    }
  }
}

// The records' offsets have 32 bits.
pub data TooLarge {}

TooLarge is Shown {
  fn text(self) -> Text {
    "the names and patterns pack to over 4 GiB, which no index can hold"
  }
}
