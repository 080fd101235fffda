// Times a heap of a million pieces (256 MiB of elements), with a List beside it for comparison.

import arraylets { Array, Heap, piece_length }
import random

const pieces = 1 << 20

// Prints the time that `work` takes for each of its items. Its result is printed too, so that the
// compiler can't leave the work out.
fn time(name: Str, items: Int, work: fn() -> Int) {
  start = Clock.monotonic()
  checksum = work()
  nanoseconds = (Clock.monotonic() - start).float_seconds() * 1e9 / F64(items)
  Console.print("{name.pad_end(44)}{nanoseconds.to_fixed(2).pad_start(8)} ns  ({checksum})")
}

fn allocate(edit heap: Heap, length: Size) -> Array {
  heap.allocate(length) catch _ { panic("the benchmark leaves enough room") }
}

// A heap in which every other piece is free.
fn checkered_heap() -> Heap {
  var heap = Heap.new(pieces, id: 0)
  for piece in 0..pieces {
    array = allocate(edit heap, 1)
    if piece % 2 == 0 { heap.release(array) }
  }

  heap.collect()
  heap
}

// The array fits in the cache, so that these time the steps of an access and not the memory.
const access_length = 1 << 14
const accesses = 1 << 26

fn scrambled(n: Int) -> Int { n * 40_503 % access_length }

fn time_access(layout: Str, edit heap: Heap) {
  array = allocate(edit heap, access_length)
  time("set, {layout}", accesses, () => {
    for n in 0..accesses { heap.set(array, scrambled(n), n) }
    heap.get(array, 1)
  })

  time("get, {layout}", accesses, () => {
    var total = 0
    for n in 0..accesses { total += heap.get(array, scrambled(n)) }
    total
  })
}

fn time_list() {
  var list = List.filled(access_length, 0)
  time("set, List", accesses, () => {
    for n in 0..accesses { list[scrambled(n)] = n }
    list[1]
  })

  time("get, List", accesses, () => {
    var total = 0
    for n in 0..accesses { total += list[scrambled(n)] }
    total
  })
}

// Replaces random arrays of up to `max_pieces` pieces, in a heap that's about a quarter live.
fn time_turnover(max_pieces: Int) {
  var heap = Heap.new(pieces, id: 0), rng = random.new(1)
  var held = List.filled_by(pieces / 2 / (max_pieces + 1), _ => allocate(edit heap, 1))
  rounds = 4_000_000
  time("allocate and collect, up to {max_pieces.with_noun("piece", "pieces")}", rounds, () => {
    var cycles = 0
    for _ in 0..rounds {
      slot = rng.below(held.size)
      heap.release(held[slot])
      held[slot] = allocate(edit heap, 1 + rng.below(max_pieces * piece_length))
      cycles += Int(heap.step(8 * (max_pieces + 1)))
    }

    cycles
  })
}

fn time_longest_array(edit heap: Heap) {
  size = heap.free_space().pieces
  time("allocate a long scattered array, per piece", size, () => {
    heap.release(allocate(edit heap, size * piece_length))
    size
  })

  time("collect it, per piece of the heap", pieces, () => {
    heap.collect()
    heap.free_space().pieces
  })
}

fn time_log() {
  var heap = Heap.new(pieces, id: 0)
  length = pieces * piece_length
  log = heap.allocate(0, maximum: length) catch _ { panic("the benchmark leaves enough room") }
  time("append", length, () => {
    for n in 0..length {
      heap.append(log, n) catch _ { panic("it's within the maximum") }
    }

    heap.length(log)
  })

  for (name, to) in [("shrink", 0), ("grow", length)] {
    time("{name} a log, per piece", pieces, () => {
      heap.resize(log, to) catch _ { panic("it's within the maximum") }
      heap.free_space().pieces
    })
  }
}

// Copies a stretch that fits in the cache, or one that doesn't, to a place that's a little off.
fn time_copy(length: Size, maximum: Size?) {
  var heap = Heap.new(pieces, id: 0), other = Heap.new(pieces, id: 1)
  array = heap.allocate(length, :numbers, maximum) catch _ { panic("the heap has room") }
  archive = other.allocate(length, :numbers, maximum) catch _ { panic("the heap has room") }
  for index in 0..length { heap.set(array, index, index) }
  count = length - 7
  rounds = accesses / length
  what = "{length.with_commas()} {if maximum is none { "contiguous" } else { "scattered" }}"
  time("get and set {what}", rounds * count, () => {
    for _ in 0..rounds {
      for index in 0..count { heap.set(array, index, heap.get(array, index + 7)) }
    }

    heap.get(array, 0)
  })

  for (name, from, to) in [("down", 7, 0), ("up", 0, 7)] {
    time("copy {what} {name}", rounds * count, () => {
      for _ in 0..rounds { heap.copy_elements(array, from, array, to, count) }
      heap.get(array, 0)
    })
  }

  time("copy {what} to another heap", rounds * count, () => {
    for _ in 0..rounds {
      other.copy_elements(array, 7, archive, 0, count, source_heap: heap)
    }

    other.get(archive, 0)
  })
}

fn time_link_copy() {
  var heap = Heap.new(pieces, id: 0)
  length = access_length
  array = heap.allocate(length, :links, length) catch _ { panic("the heap has room") }
  for index in 0..length { heap.set_link(array, index, allocate(edit heap, 1)) }
  count = length - 7
  rounds = accesses / length
  time("get_link and set_link", rounds * count, () => {
    for _ in 0..rounds {
      for index in 0..count { heap.set_link(array, index, heap.get_link(array, index + 7)) }
    }

    Int(heap.get_link(array, 0) is none)
  })

  time("copy links", rounds * count, () => {
    for _ in 0..rounds { heap.copy_elements(array, 7, array, 0, count) }
    Int(heap.get_link(array, 0) is none)
  })
}

fn main() {
  time_list()
  var heap = Heap.new(pieces, id: 0)
  time_access("contiguous", edit heap)
  heap = checkered_heap()
  time_access("scattered", edit heap)
  time_longest_array(edit heap)
  time_turnover(1)
  time_turnover(8)
  time_log()
  for length in [access_length, pieces * piece_length] {
    time_copy(length, none)
    time_copy(length, length)
  }

  time_link_copy()
}
