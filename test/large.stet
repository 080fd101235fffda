// Runs optimized code on a heap of a million pieces, and through a long life in a small one.

import arraylets { Array, Heap, piece_length, space_needed }
import random

const pieces = 1 << 20

fn check(holds: Bool, rule: Str) {
  if not holds { panic("expected that {rule}") }
}

// Fills the heap with one-piece arrays of -1, and frees every other one.
fn checker(edit heap: Heap) -> List<Array> {
  singles = List.filled_by(pieces, _ => heap.allocate(piece_length))
  for at, array in singles {
    heap.slice_from(array, 0).fill(-1)
    if at % 2 == 0 { heap.release(array) }
  }

  heap.collect()
  singles
}

fn fill_every_other_piece() {
  var heap = Heap.new(pieces, spine_entries: pieces / 2, id: 0)
  singles = checker(edit heap)
  length = pieces / 2 * piece_length
  long = heap.allocate(length)
  check(heap.free_space().pieces == 0 and heap.free_space().spine_entries == 0, "it fits exactly")
  for index in 0..length {
    check(heap.get(long, index) == 0, "it starts as zeros")
    heap.set(long, index, index)
    _ = heap.step(1)
  }

  for index in 0..length { check(heap.get(long, index) == index, "no write is lost") }
  for at in 1..pieces by 2 {
    check(heap.slice_from(singles[at], 0).all(n => n == -1), "its neighbors are untouched")
  }
}

fn collect_the_longest_chain() {
  var heap = Heap.new(pieces, id: 0)
  var head = heap.allocate(1, :links)
  for _ in 1..pieces {
    next = heap.allocate(1, :links)
    heap.set_link(next, 0, head)
    heap.release(head)
    head = next
  }

  heap.collect()
  check(heap.free_space().pieces == 0, "the whole chain is kept")
  heap.release(head)
  heap.collect()
  check(heap.free_space() == heap.capacity, "the whole chain is reclaimed")
}

// The heap has just the room for its arrays at their longest, so any space that it lost would show.
fn live_long() {
  longest = 500
  var heap = Heap.new(8 * space_needed(longest).pieces, id: 0), rng = random.new(1)
  var held = List.filled_by(8, _ => heap.allocate(longest))
  for _ in 0..2_000_000 {
    slot = rng.below(held.size)
    length = rng.below(longest + 1)
    heap.release(held[slot])
    held[slot] = heap.allocate(length) catch _ {
      heap.collect()
      heap.allocate(length)
    }

    _ = heap.step(rng.below(20))
  }

  for array in held { heap.release(array) }
  heap.collect()
  check(heap.free_space() == heap.capacity, "all the space comes back")
}

// The log takes every other piece, and the collector keeps copying its spine as it grows.
fn append_until_full() {
  var heap = Heap.new(pieces, id: 0)
  singles = checker(edit heap)
  log = heap.allocate(0, maximum: pieces * piece_length)
  length = pieces / 2 * piece_length
  for index in 0..length {
    heap.append(log, index)
    _ = heap.step(1)
  }

  check(heap.free_space().pieces == 0 and heap.free_space().spine_entries == 0, "it fills the heap")
  kept = length / 2 + 1
  heap.resize(log, kept)
  heap.resize(log, length)
  heap.finish(log)
  heap.collect()
  check(heap.free_space().spine_entries == pieces / 2, "its spare spine entries come back")
  for index in 0..length {
    check(heap.get(log, index) == if index < kept { index } else { 0 }, "it has just what it kept")
  }

  for at in 1..pieces by 2 {
    check(heap.slice_from(singles[at], 0).all(n => n == -1), "its neighbors are untouched")
  }
}

// The array takes every other piece, and is copied while its spine is half copied.
fn copy_the_longest_stretch() {
  var heap = Heap.new(pieces, id: 0), other = Heap.new(pieces / 2, id: 1)
  singles = checker(edit heap)
  length = pieces / 2 * piece_length
  long = heap.allocate(length)
  for index in 0..length { heap.set(long, index, index) }
  while heap.phase() != :sweeping { _ = heap.step(1) }
  _ = heap.step(pieces / 4)

  heap.copy_elements(long, 0, long, 45, length - 45)
  heap.copy_elements(long, 50, long, 0, length - 50)
  archive = other.allocate(length)
  other.copy_elements(long, 0, archive, 0, length, source_heap: heap)
  heap.collect()
  for index in 0..length {
    wanted = if index < length - 50 { index + 5 } else { index - 45 }
    check(heap.get(long, index) == wanted, "an overlap garbles nothing")
    check(other.get(archive, index) == wanted, "the archive has it all")
  }

  for at in 1..pieces by 2 {
    check(heap.slice_from(singles[at], 0).all(n => n == -1), "its neighbors are untouched")
  }
}

fn main() {
  fill_every_other_piece()
  collect_the_longest_chain()
  live_long()
  append_until_full()
  copy_the_longest_stretch()
}
