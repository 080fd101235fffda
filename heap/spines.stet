// The area that holds spines. A spine lists an array's pieces in order.

import ./space { Capacity }

pub type SpineArea {
  entries: List<u32>,
  // Where the next spine goes.
  top: Size,
}

pub fn SpineArea.new(capacity: Capacity) -> SpineArea {
  SpineArea { entries: List.filled(capacity, u32(0)), top: 0 }
}

pub fn SpineArea.free(self) -> Size { @entries.size - @top }

// Adds a spine whose entries are written by `fill`, and returns where it starts.
pub fn SpineArea.add(edit self, size: Size, fill: fn(edit [u32])) -> u32 {
  require size <= @free()

  spine = @top
  @top += size
  fill(edit @entries[spine..spine + size])
  u32(spine)
}

pub fn SpineArea.piece(self, spine: u32, position: Size) -> u32 { @entries[spine + position] }
