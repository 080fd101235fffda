// Arrays that have a maximum.

import arraylets { Heap, Kind, OutOfSpace, PastMaximum, space_needed }
import sim
import tasks
import ./helpers { space, step_until_idle }

expect space_needed(40, 200) == space(2, 7)
expect space_needed(0, 0) == space(1, 0)
expect space_needed(0, 32) == space(1, 0)
expect space_needed(0, 33) == space(1, 2)

test "an array has the maximum that it was given, or none" {
  var heap = Heap.new(8, id: 0)
  maximum = each(none, 0, 32, 33, 256)
  expect heap.maximum(heap.allocate(0, each(:numbers, :links), maximum)) == maximum
}

test "a maximum above 32 needs its spine entries, even if a run is free" {
  var heap = Heap.new(8, 3, id: 0)
  expect heap.allocate(0, maximum: 97) fails OutOfSpace { needed: space(1, 4), free: space(8, 3) }
  expect heap.allocate(0, maximum: 1 << 56) fails OutOfSpace { .. }
  expect not heap.is_contiguous(heap.allocate(0, maximum: 96))
  expect heap.free_space() == space(7, 0)
  expect heap.is_contiguous(heap.allocate(0, maximum: 32))
  expect heap.free_space() == space(6, 0)
}

test "a length above the maximum panics" {
  sim.allow_panics(1)
  pieces = each(0, 8)
  expect tasks.isolated(() => {
    var heap = Heap.new(pieces, 3, id: 0)
    _ = heap.allocate(5, maximum: 4) catch _ {}
  }) fails tasks.StopReport { reason: :panic, .. }
}

test "an array keeps its spine entries through every cycle, until it's collected" {
  var heap = Heap.new(8, id: 0)
  log = heap.allocate(40, maximum: 200)
  for _ in 0..60 {
    _ = heap.step(1)
    expect heap.free_space() == space(6, 1)
  }

  heap.release(log)
  heap.collect()
  expect heap.free_space() == heap.capacity
}

fn units_in_cycle(edit heap: Heap) -> Int {
  var units = 1
  while not heap.step(1) { units += 1 }
  units
}

test "room that an array hasn't grown into costs the collector nothing" {
  kind = each(Kind.all)
  var tight = Heap.new(8, 1000, id: 0), roomy = Heap.new(8, 1000, id: 0)
  a = tight.allocate(40, kind, maximum: 40)
  b = roomy.allocate(40, kind, maximum: 32_000)
  expect units_in_cycle(edit roomy) == units_in_cycle(edit tight)
  tight.release(a)
  roomy.release(b)
  expect units_in_cycle(edit roomy) == units_in_cycle(edit tight)
}

test "resizing takes and frees just the pieces that make the difference" {
  var heap = Heap.new(8, id: 0)
  log = heap.allocate(40, maximum: 200)
  expect heap.free_space() == space(6, 1) and not heap.is_contiguous(log)
  heap.set(log, 39, 1180)
  heap.resize(log, 200)
  expect heap.free_space() == space(1, 1)
  expect heap.get(log, 39) == 1180 and heap.get(log, 199) == 0

  for length in [201, Int.max_value()] {
    expect heap.resize(log, length) fails PastMaximum { length, maximum: 200 }
  }

  expect heap.append(log, 1) fails PastMaximum { length: 201, maximum: 200 }
  expect heap.length(log) == 200
  heap.resize(log, 39)
  heap.resize(log, 40)
  expect heap.free_space() == space(6, 1) and heap.get(log, 39) == 0
  heap.resize(log, 0)
  expect heap.free_space() == space(7, 1)
}

expect "{PastMaximum { length: 1001, maximum: 1000 }}"
  == "a length of 1,001 is past the array's maximum of 1,000"

test "a log can grow into the last free pieces, when no spine entry is free" {
  var heap = Heap.new(8, id: 0)
  log = heap.allocate(0, maximum: 256)
  small = List.filled_by(7, _ => heap.allocate(4))
  for at in [1, 3, 5] { heap.release(small[at]) }
  heap.collect()
  expect heap.free_space() == space(3, 0)

  expect heap.resize(log, 129) fails OutOfSpace { needed: space(4, 0), free: space(3, 0) }
  expect heap.length(log) == 0
  expect heap.resize(log, 257) fails PastMaximum { .. }
  for number in 1..=128 { heap.append(log, number) }
  expect heap.append(log, 129) fails OutOfSpace { needed: space(1, 0), free: space(0, 0) }
  expect heap.length(log) == 128
  for index in 0..128 { expect heap.get(log, index) == index + 1 }
}

test "a contiguous array is resized within its piece, and leaves its neighbor alone" {
  var heap = Heap.new(2, 0, id: 0)
  log = heap.allocate(32, maximum: 32)
  neighbor = heap.allocate(32)
  for array in [log, neighbor] { heap.slice_from(array, 0).fill(7) }
  kept = each(0..=32)
  heap.resize(log, kept)
  expect heap.as_slice(log)?.size == kept
  heap.resize(log, 32)
  for index in 0..32 {
    expect heap.get(log, index) == if index < kept { 7 } else { 0 }
    expect heap.get(neighbor, index) == 7
  }
}

fn step_by_ones(edit heap: Heap, steps: Int) {
  for _ in 0..steps { _ = heap.step(1) }
}

test "an array can shrink and then grow at any point in a cycle" {
  var heap = Heap.new(16, id: 0)
  log = heap.allocate(100, maximum: 320)
  for index in 0..100 { heap.set(log, index, index + 1) }
  step_by_ones(edit heap, each(0..=60))
  heap.resize(log, 40)
  heap.resize(log, 300)
  heap.set(log, 299, 7)

  expected = List.filled_by(300, at => if at < 40 { at + 1 } else if at < 299 { 0 } else { 7 })
  for _ in 0..=100 {
    expect List.filled_by(300, index => heap.get(log, index)) == expected
    expect heap.free_space() == space(6, 6)
    _ = heap.step(1)
  }
}

test "resizing doesn't disturb the freeing of a dead array that had the same first piece" {
  var heap = Heap.new(8, id: 0)
  heap.release(heap.allocate(256, maximum: each(none, 256)))
  while heap.free_space().pieces < 2 { _ = heap.step(1) }
  log = heap.allocate(0, maximum: 256)
  heap.resize(log, 64)
  heap.resize(log, 1)
  while not heap.step(1) {}
  expect heap.free_space() == space(7, 0)
}

test "a link that's cut off keeps nothing alive, and doesn't come back" {
  var heap = Heap.new(8, id: 0)
  t = heap.allocate(0, :links, maximum: 64)
  a = heap.allocate(4)
  b = heap.allocate(4)
  for array in [a, b] {
    heap.append_link(t, array)
    heap.release(array)
  }

  heap.collect()
  expect heap.has(a) and heap.has(b) and heap.free_space() == space(5, 6)
  heap.resize(t, 1)
  heap.collect()
  expect heap.has(a) and not heap.has(b) and heap.free_space() == space(6, 6)
  heap.resize(t, 2)
  expect heap.get_link(t, 1) is none
  heap.append_link(t, none)
  expect heap.length(t) == 3 and heap.get_link(t, 2) is none
}

test "an array survives when its only link is cut off and appended, at any point in a cycle" {
  var heap = Heap.new(16, id: 0)
  t = heap.allocate(70, :links, maximum: 100)
  a = heap.allocate(4)
  heap.set_link(t, 69, a)
  heap.release(a)
  step_by_ones(edit heap, each(0..=150))

  link = heap.get_link(t, 69)
  heap.resize(t, 1)
  heap.append_link(t, link)
  step_by_ones(edit heap, 200)
  expect heap.length(t) == 2 and heap.get_link(t, 1) == a and heap.has(a)
  expect heap.free_space() == space(14, 12)
}

test "a log can fill the heap, and the link to it still leads there" {
  var heap = Heap.new(4096, id: 0)
  log = heap.allocate(0, maximum: 131_072)
  root = heap.allocate(1, :links)
  heap.set_link(root, 0, log)
  heap.release(log)
  for number in 0..131_040 {
    heap.append(log, number)
    _ = heap.step(50)
  }

  expect heap.append(log, 131_040) fails OutOfSpace { needed: space(1, 0), free: space(0, 0) }
  expect heap.get_link(root, 0) == log and heap.length(log) == 131_040
  for index in 0..131_040 { expect heap.get(log, index) == index }
}

test "a log can be finished at any point in a cycle" {
  (length, is_contiguous, free) = each((70, false, space(5, 5)), (32, true, space(7, 8)))
  var heap = Heap.new(8, id: 0)
  log = heap.allocate(length, maximum: 256)
  heap.set(log, length - 1, 1180)
  step_by_ones(edit heap, each(0..=30))
  heap.finish(log)
  expect heap.maximum(log) is none and heap.is_contiguous(log) == is_contiguous
  expect heap.length(log) == length and heap.get(log, length - 1) == 1180

  if each(true, false) {
    heap.collect()
  } else {
    step_until_idle(edit heap)
    while not heap.step(1) {}
  }

  expect heap.maximum(log) is none and heap.is_contiguous(log) == is_contiguous
  expect heap.get(log, length - 1) == 1180 and heap.free_space() == free
}

test "finishing a contiguous log frees nothing, in either half of the spine area" {
  var heap = Heap.new(8, id: 0)
  log = heap.allocate(3, maximum: 32)
  _ = heap.allocate(0, maximum: 64)
  step_by_ones(edit heap, each(0..=30))
  heap.finish(log)
  expect heap.is_contiguous(log) and heap.free_space() == space(6, 6)
}

test "a short log is lent whole once it's finished" {
  var heap = Heap.new(8, id: 0)
  log = heap.allocate(0, maximum: 100)
  for reading in 1180..=1182 { heap.append(log, reading) }
  expect heap.free_space() == space(7, 4)
  expect heap.as_slice(log) is none and heap.slice_from(log, 1) == [1181, 1182]
  heap.finish(log)
  expect heap.as_slice(log) is some(readings) and readings == [1180, 1181, 1182]
  heap.collect()
  expect heap.free_space() == space(7, 8)
}

test "a finished log can't be resized, appended to or finished again" {
  sim.allow_panics(1)
  call = each(0..3)
  expect tasks.isolated(() => {
    var heap = Heap.new(8, id: 0)
    log = heap.allocate(70, maximum: 256)
    heap.finish(log)
    match call {
      0 => heap.resize(log, 70)
      1 => heap.append(log, 1)
      else => heap.finish(log)
    }
  }) fails tasks.StopReport { reason: :panic, .. }
}

test "the log in README.md takes the space that it says" {
  var heap = Heap.new(4096, id: 0)
  log = heap.allocate(0, maximum: 86_400)
  expect heap.free_space() == space(4096 - 1, 4096 - 2700)
  for second in 0..30_000 {
    heap.append(log, 20 + second / 25)
    _ = heap.step(50)
  }

  before = heap.free_space().pieces
  heap.resize(log, 29_000)
  expect heap.free_space().pieces == before + 31
  heap.finish(log)
  heap.collect()
  expect heap.get(log, 28_999) == 1179 and heap.free_space() == space(3189, 3189)
}

test "the default spine entries fit one long log, and those that README.md works out fit three" {
  var plain = Heap.new(4096, id: 1)
  _ = plain.allocate(0, maximum: 86_400)
  expect plain.allocate(0, maximum: 86_400) fails OutOfSpace {
    needed: space(1, 2700),
    free: space(4095, 1396),
  }

  spine_entries = 3 * space_needed(0, 86_400).spine_entries + 4096
  expect spine_entries == 12_196
  var planned = Heap.new(4096, spine_entries, id: 2)
  for _ in 0..3 { _ = planned.allocate(0, maximum: 86_400) }
  expect planned.free_space() == space(4093, 4096)
}

// Each way to misuse a call that's only for arrays with a maximum.
type Misuse =
  | negative_length
  | resize_fixed
  | resize_collected
  | maximum_of_collected
  | append_to_fixed
  | append_link_to_fixed
  | append_to_collected
  | append_link_to_collected
  | append_wrong_kind
  | append_link_wrong_kind
  | append_collected_link
  | finish_fixed
  | finish_collected

fn commit(misuse: Misuse, maximum: Size) {
  var heap = Heap.new(8, id: 0)
  numbers = heap.allocate(4, :numbers, maximum)
  links = heap.allocate(4, :links, maximum)
  fixed = heap.allocate(4)
  fixed_links = heap.allocate(4, :links)
  collected = heap.allocate(4, :numbers, maximum)
  collected_links = heap.allocate(4, :links, maximum)
  for array in [collected, collected_links] { heap.release(array) }
  heap.collect()
  for kind in Kind.all { _ = heap.allocate(4, kind, maximum) }
  match misuse {
    :negative_length => heap.resize(numbers, -1)
    :resize_fixed => heap.resize(fixed, 4)
    :resize_collected => heap.resize(collected, 1)
    :maximum_of_collected => _ = heap.maximum(collected)
    :append_to_fixed => heap.append(fixed, 1)
    :append_link_to_fixed => heap.append_link(fixed_links, none)
    :append_to_collected => heap.append(collected, 1)
    :append_link_to_collected => heap.append_link(collected_links, none)
    :append_wrong_kind => heap.append(links, 1)
    :append_link_wrong_kind => heap.append_link(numbers, none)
    :append_collected_link => heap.append_link(links, collected)
    :finish_fixed => heap.finish(fixed)
    :finish_collected => heap.finish(collected)
  }
}

test "misuse panics, whether or not the array has room to grow" {
  sim.allow_panics(1)
  misuse = each(Misuse.all)
  maximum = each(4, 5)
  expect tasks.isolated(() => commit(misuse, maximum)) fails tasks.StopReport { reason: :panic, .. }
}
