// How much of a heap's allocations and an array's holds is left. arraylets.tests uses them up.

import arraylets { Heap, OutOfSpace }
import sim
import tasks

const limit = 1 << 56

test "only an allocation uses one up, and each release gives a hold back" {
  var heap = Heap.new(8, id: 0)
  log = heap.allocate(100, maximum: 200)
  expect heap.allocations_left() == limit - 1
  expect heap.allocate(200) fails OutOfSpace { .. }
  heap.append(log, 1180)
  for _ in 0..2 { heap.hold(log) }
  expect heap.allocations_left() == limit - 1 and heap.holds_left(log) == limit - 3

  for _ in 0..3 { heap.release(log) }
  expect heap.holds_left(log) == limit
  heap.collect()
  expect heap.allocations_left() == limit - 1

  sim.allow_panics(1)
  expect tasks.isolated(() => heap.holds_left(log)) fails tasks.StopReport { reason: :panic, .. }
}
