// Arrays that have a maximum.

import arraylets { Heap, Kind, OutOfSpace, Space, space_needed }
import sim
import tasks

fn space(pieces: Size, spine_entries: Size) -> Space { Space { pieces, spine_entries } }

expect space_needed(40, 200) == space(2, 7)
expect space_needed(0, 0) == space(1, 0)
expect space_needed(0, 32) == space(1, 0)
expect space_needed(0, 33) == space(1, 2)

test "an array has the maximum that it was given, or none" {
  var heap = Heap.new(8)
  maximum = each(none, 0, 32, 33, 256)
  expect heap.maximum(heap.allocate(0, each(:numbers, :links), maximum)) == maximum
}

test "a maximum above 32 needs its spine entries, even if a run is free" {
  var heap = Heap.new(8, 3)
  expect heap.allocate(0, maximum: 97) fails OutOfSpace { needed: space(1, 4), free: space(8, 3) }
  expect heap.allocate(0, maximum: 1 << 56) fails OutOfSpace { .. }
  expect not heap.is_contiguous(heap.allocate(0, maximum: 96))
  expect heap.free_space() == space(7, 0)
  expect heap.is_contiguous(heap.allocate(0, maximum: 32))
  expect heap.free_space() == space(6, 0)
}

test "a length above the maximum panics" {
  sim.allow_panics(1)
  pieces = each(0, 8)
  expect tasks.isolated(() => {
    var heap = Heap.new(pieces, 3)
    _ = heap.allocate(5, maximum: 4) catch _ {}
  }) fails tasks.StopReport { reason: :panic, .. }
}

test "an array keeps its spine entries through every cycle, until it's collected" {
  var heap = Heap.new(8)
  log = heap.allocate(40, maximum: 200)
  for _ in 0..60 {
    _ = heap.step(1)
    expect heap.free_space() == space(6, 1)
  }

  heap.release(log)
  heap.collect()
  expect heap.free_space() == heap.capacity
}

fn units_in_cycle(edit heap: Heap) -> Int {
  var units = 1
  while not heap.step(1) { units += 1 }
  units
}

test "room that an array hasn't grown into costs the collector nothing" {
  kind = each(Kind.all)
  var tight = Heap.new(8, 1000), roomy = Heap.new(8, 1000)
  a = tight.allocate(40, kind, maximum: 40)
  b = roomy.allocate(40, kind, maximum: 32_000)
  expect units_in_cycle(edit roomy) == units_in_cycle(edit tight)
  tight.release(a)
  roomy.release(b)
  expect units_in_cycle(edit roomy) == units_in_cycle(edit tight)
}
