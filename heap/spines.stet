// The area that holds spines. A spine lists an array's pieces in order, and may have room for more.
//
// The area has two halves, and spines are added to the current one. In each cycle the halves swap,
// and the surviving spines are copied over and packed together, so the free space is always one
// run. A copy doesn't disturb its original, which readers go on using until the copy is complete.

import ./memory { written_list }
import ./space { Capacity }

pub type SpineArea {
  // The size of each half.
  pub readonly capacity: Capacity,
  pub readonly entries: List<u32>,
  // Where the current half starts, and how much of it is filled.
  pub readonly start: Size = 0,
  pub readonly used: Size = 0,
  // Room in the current half that's set aside for survivors whose copy hasn't begun.
  pub readonly reserved: Size = 0,
}
  claim @entries.size == 2 * @capacity and (@start == 0 or @start == @capacity)
  // A new spine never takes the room that a survivor will need.
  claim @used + @reserved <= @capacity

pub fn SpineArea.new(capacity: Capacity) -> SpineArea {
  SpineArea { capacity, entries: written_list(2 * capacity, u32(0)) }
}

pub fn SpineArea.free(self) -> Size { @capacity - @used - @reserved }

// Adds a spine that has yet to be filled, and returns where it starts.
pub fn SpineArea.add(edit self, size: Size) -> u32 {
  require size <= @free()

  spine = @start + @used
  @used += size
  u32(spine)
}

// Lets `write` set the entries from..to of a spine.
pub fn SpineArea.fill(edit self, spine: u32, from: Size, to: Size, write: fn(edit [u32])) {
  require from <= to, spine + to <= @entries.size

  write(edit @entries[spine + from..spine + to])
}

pub fn SpineArea.piece(self, spine: u32, position: Size) -> u32 {
  proved require spine + position < @entries.size

  @entries[spine + position]
}

// Abandons all the spines, apart from `surviving` entries that have to be copied before the next
// swap. The space of the others is free at once.
pub fn SpineArea.swap_halves(edit self, surviving: Size) {
  require @reserved == 0, surviving <= @used

  @start = @capacity - @start
  @used = 0
  @reserved = surviving
}

pub fn SpineArea.is_in_old_half(self, spine: u32) -> Bool {
  not @start <= spine < @start + @capacity
}

// Returns the place to which a surviving spine is to be copied.
pub fn SpineArea.place_survivor(edit self, size: Size) -> u32 {
  require size <= @reserved

  spine = @start + @used
  @used += size
  @reserved -= size
  u32(spine)
}

// Frees room that a survivor turns out not to need.
pub fn SpineArea.unreserve(edit self, size: Size) {
  require size <= @reserved

  @reserved -= size
}

// Copies the entries done..end of a spine, and returns the spine that readers should now use.
pub fn SpineArea.continue_copy(
  edit self,
  from: u32,
  to: u32,
  size: Size,
  done: Size,
  end: Size,
) -> u32 {
  require done <= end <= size, max(from, to) + size <= @entries.size
  require from + size <= to or to + size <= from

  // However the copy is divided up, readers find the pieces that they found before.
  claim if (old self).spines_agree(from, to, done) {
    @spines_agree(from, to, end)
      and every position in 0..size { @piece(result, position) == (old self).piece(from, position) }
  }

  // Nothing changes but the entries that were asked for.
  claim @entries.size == old @entries.size
  claim every at in 0..@entries.size {
    to + done <= at < to + end or @entries[at] == old @entries[at]
  }

  claim result == if end == size { to } else { from }

  @entries.copy_items(from + done, to + done, end - done)
  if end == size { to } else { from }
}

pub spec fn SpineArea.spines_agree(self, a: u32, b: u32, size: Int) -> Bool {
  every position in 0..size { @entries[a + position] == @entries[b + position] }
}

// Whether a spine lies in the filled part of the current half, where no new one will be put.
pub spec fn SpineArea.is_placed(self, spine: Int, size: Int) -> Bool {
  @start <= spine and spine + size <= @start + @used
}

// Whether a spine lies in the old half, which nothing writes to until the next swap.
pub spec fn SpineArea.is_left_behind(self, spine: Int, size: Int) -> Bool {
  @capacity - @start <= spine and spine + size <= 2 * @capacity - @start
}

// Whether all that has changed is among the entries from..to.
pub spec fn SpineArea.differs_only_in(self, before: SpineArea, from: Int, to: Int) -> Bool {
  @capacity == before.capacity
    and @start == before.start
    and @used == before.used
    and @reserved == before.reserved
    and @entries.size == before.entries.size
    and every at in 0..@entries.size { from <= at < to or @entries[at] == before.entries[at] }
}
