// A garbage-collected heap in which fragmentation can never block a large allocation.

pub module

import ./heap/space { pieces_for }

// The number of elements in a piece. An element takes eight bytes.
pub const piece_length = space.piece_length

// A number of `pieces` and a number of `spine_entries`.
pub type Space = space.Space

// The space that an array of this length takes. If this much is free, allocating it succeeds. An
// array that turns out contiguous takes the same pieces, and no spine entries.
pub fn space_needed(length: Size) -> Space {
  claim result.pieces == max(1, (length + 31) / 32)
  claim result.spine_entries == if length <= 32 { 0 } else { result.pieces }

  pieces = pieces_for(length)
  Space { pieces, spine_entries: if pieces == 1 { 0 } else { pieces } }
}
