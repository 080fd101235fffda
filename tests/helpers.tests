// Helpers that several files of tests use.

import arraylets { Heap, Space }

pub fn space(pieces: Size, spine_entries: Size) -> Space { Space { pieces, spine_entries } }

// Ends the cycle that's under way, if there is one, and starts no other.
pub fn step_until_idle(edit heap: Heap) {
  while heap.phase() != :idle { _ = heap.step(1) }
}
