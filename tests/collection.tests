import arraylets { Heap }
import ./helpers { space, step_until_idle }

test "a ring of arrays lives while one is held, and no longer" {
  var heap = Heap.new(8, id: 0)
  ring = [1, 40, 70].map(length => heap.allocate(length, :links))
  for at, array in ring {
    heap.set_link(array, heap.length(array) - 1, ring[(at + 1) % 3])
  }

  heap.hold(ring[2])
  for array in ring { heap.release(array) }
  heap.collect()
  expect ring.all(array => heap.has(array))

  heap.release(ring[2])
  heap.collect()
  expect not ring.any(array => heap.has(array))
  expect heap.free_space() == heap.capacity
}

test "a reused piece is cleared, and its old handle stays dead" {
  var heap = Heap.new(1, id: 0)
  earlier = heap.allocate(32)
  heap.set(earlier, 31, 7)
  heap.release(earlier)
  heap.collect()
  later = heap.allocate(32)
  expect heap.get(later, 31) == 0 and not heap.has(earlier)
}

test "an array survives when its only link moves, at any point in a cycle" {
  var heap = Heap.new(3, id: 0)
  parents = [1, 1].map(length => heap.allocate(length, :links))
  child = heap.allocate(1)
  from = each(0, 1)
  heap.set_link(parents[from], 0, child)
  heap.release(child)

  _ = heap.step(each(0..16))
  if each(true, false) { heap.set_link(parents[1 - from], 0, child) } else { heap.hold(child) }
  heap.set_link(parents[from], 0, none)
  step_until_idle(edit heap)
  expect heap.has(child)
}

test "a dropped array is either gone or can be held again, with all that it links to" {
  var heap = Heap.new(2, id: 0)
  child = heap.allocate(1)
  parent = heap.allocate(1, :links)
  heap.set_link(parent, 0, child)
  heap.release(child)
  heap.release(parent)

  _ = heap.step(each(0..12))
  was_in_time = heap.has(parent)
  if was_in_time { heap.hold(parent) }
  step_until_idle(edit heap)
  expect heap.has(parent) == was_in_time and heap.has(child) == was_in_time
}

test "a dead array's first piece can be reused while the rest are still being freed" {
  var heap = Heap.new(4, id: 0)
  heap.release(heap.allocate(128))
  while heap.free_space().pieces == 0 { _ = heap.step(1) }
  expect heap.free_space().pieces == 1
  newcomer = heap.allocate(1)
  step_until_idle(edit heap)
  expect heap.has(newcomer) and heap.free_space().pieces == 3
}

test "collect reclaims an array that the cycle under way has already marked" {
  var heap = Heap.new(1, id: 0)
  array = heap.allocate(1)
  _ = heap.step(each(0..6))
  heap.release(array)
  heap.collect()
  expect not heap.has(array)
}

test "a step stops when its cycle ends, which an array that was made during it outlasts" {
  var heap = Heap.new(8, id: 0)
  _ = heap.step(1)
  array = heap.allocate(100)
  heap.release(array)
  expect heap.step(1_000_000) and heap.phase() == :idle
  expect heap.has(array) and heap.free_space() == space(4, 8)
  expect heap.step(1_000_000)
  expect not heap.has(array) and heap.free_space() == space(8, 8)
}

test "a dead array's spine entries are free when marking ends, and its pieces after the sweep" {
  var heap = Heap.new(8, id: 0)
  log = heap.allocate(100, maximum: 256)
  expect heap.free_space() == space(4, 0)
  heap.release(log)
  while heap.phase() != :sweeping {
    expect heap.has(log)
    _ = heap.step(1)
  }

  expect not heap.has(log) and heap.free_space() == space(4, 8)
  step_until_idle(edit heap)
  expect heap.free_space() == space(8, 8)
}

test "a heap with no pieces can be collected" {
  var heap = Heap.new(0, id: 0)
  expect not heap.step(0) and heap.phase() == :idle
  expect heap.step(3)
}

test "a long array of links is scanned no faster than the budget allows" {
  var heap = Heap.new(40, id: 0)
  _ = heap.allocate(1000, :links)
  for _ in 0..100 { expect not heap.step(10) and heap.phase() == :marking }
  expect heap.step(10)
}

test "a heap full of links is collected within the work that README.md allows" {
  var heap = Heap.new(100, id: 0)
  for _ in 0..100 { _ = heap.allocate(32, :links) }
  expect heap.step(4 * 100 + 3200 + 3)
}
