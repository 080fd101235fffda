// A controller that makes every call. It's in the package's own project, so its first line has
// `stet prove` reject any guard in the package that isn't proved. slow/releases.py releases it too.

must not panic

import arraylets { Array, Heap, piece_length, space_needed }

// Files a log's first three readings. It knows nothing of the heaps but what it asks for.
fn file(edit archive: Heap, firing: Array, live: Heap, log: Array) {
  require live.has(log), live.kind(log) == :numbers, live.length(log) >= 3
  require archive.has(firing), archive.kind(firing) == :numbers, archive.length(firing) == 3

  archive.copy_elements(log, 0, firing, 0, 3, source_heap: live)
  archive.copy_elements(firing, 0, firing, 1, 2)
  archive.slice_from(firing, 0)[0] = 900
  Console.print("{archive.get(firing, 2)} {archive.as_slice(firing)?.size else 0}")
}

fn main() {
  var live = Heap.new(32, id: 1), archive = Heap.new(8, 3, id: 2)
  firing = archive.allocate(3)
  log = live.allocate(0, maximum: 100)
  live.append(log, 1180)
  live.resize(log, 40)
  live.set(log, 1, 1181)
  live.finish(log)

  zones = live.allocate(2, :links, maximum: 4)
  empty = archive.allocate(2, :links)
  live.copy_elements(empty, 0, zones, 0, 2, source_heap: archive)
  live.set_link(zones, 1, log)
  live.append_link(zones, log)
  live.hold(log)
  live.release(log)
  _ = live.step(3)
  live.collect()
  file(edit archive, firing, live, log)

  if live.get_link(zones, 2) is some(found) { Console.print("{live.length(found)}") }
  Console.print("{live.has(log)} {live.is_held(log)} {live.kind(log)} {live.is_contiguous(log)}")
  Console.print("{live.maximum(zones) else 0} {live.phase()} {live.id} {live.capacity}")
  Console.print("{live.allocations_left()} {live.holds_left(log)}")
  Console.print("{live.free_space()}, {space_needed(piece_length + 1)}")
}
