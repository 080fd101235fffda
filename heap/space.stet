// How much room an array needs, which follows from its length alone.

// The number of elements in a piece. It's a power of two, so that an index splits by a shift.
pub const piece_length = 32

// Pieces are numbered in 32 bits, and so are the entries in both halves of the spine area.
pub const max_capacity = (1 << 31) - 1

pub type Capacity = Int where 0 <= it <= max_capacity

// An amount of the two things that a heap has.
pub data Space { pieces: Size, spine_entries: Size }

Space is Shown {
  fn text(self) -> Text {
    entries = @spine_entries.with_noun("spine entry", "spine entries")
    "{@pieces.with_noun("piece", "pieces")} and {entries}"
  }
}

// An array is known by its first piece, so even an empty one has a piece.
pub fn pieces_for(length: Size) -> Size {
  // The pieces hold every element, and one piece fewer wouldn't.
  claim result * piece_length >= length
  claim if length == 0 { result == 1 } else { (result - 1) * piece_length < length }

  max(1, length.ceil_div(piece_length))
}
