// Programs with more than one heap.

import arraylets { Heap }
import sim
import tasks

test "the id is 0 unless it's given" {
  plain = Heap.new(8)
  expect plain.id == 0 and plain.capacity.spine_entries == 8
  with_spines = Heap.new(8, 3)
  expect with_spines.id == 0 and with_spines.capacity.spine_entries == 3
  highest = Heap.new(8, id: 4_294_967_295)
  expect highest.id == 4_294_967_295 and highest.capacity.spine_entries == 8
}

test "an id that's out of range panics" {
  sim.allow_panics(1)
  id = each(-1, 4_294_967_296)
  expect tasks.isolated(() => Heap.new(8, id: id).id) fails tasks.StopReport { .. }
}
