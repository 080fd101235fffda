// Makes the calls whose instructions test/work.py counts. Each one stands between two readings of
// the clock, and then prints a line with its name and the size of its arrays.

import arraylets { Array, Heap, Kind, piece_length }

const budget = 64
const stretch = 1000

fn measure(name: Str, size: Int, call: fn() -> Int) {
  _ = Clock.monotonic()
  answer = call()
  _ = Clock.monotonic()
  Console.print("{name},{size},{answer}")
}

fn allocate(edit heap: Heap, pieces: Size, kind: Kind = :numbers) -> Array {
  heap.allocate(pieces * piece_length, kind) catch _ { panic("the heap has enough room") }
}

// An empty heap with room for an array of this many pieces, either in one run or in two.
fn heap_for(pieces: Size, is_contiguous: Bool) -> Heap {
  if is_contiguous { return Heap.new(pieces, id: 0) }
  var heap = Heap.new(pieces + 1, id: 0)
  half = allocate(edit heap, pieces / 2)
  _ = allocate(edit heap, 1)
  heap.release(half)
  heap.collect()
  heap
}

fn measure_access(edit heap: Heap, array: Array, layout: Str, size: Int) {
  length = heap.length(array)
  for index in [0, length / 2, length - 1] {
    if heap.kind(array) == :numbers {
      measure("access: get {layout}", size, () => heap.get(array, index))
      measure("access: set {layout}", size, () => {
        heap.set(array, index, 7)
        0
      })
    } else {
      measure("access: get_link {layout}", size, () => Int(heap.get_link(array, index) == array))
      measure("access: set_link {layout}", size, () => {
        heap.set_link(array, index, array)
        0
      })
    }
  }
}

fn measure_step(edit heap: Heap, name: Str, size: Int) {
  measure(name, size, () => Int(heap.step(budget)))
}

// Follows one array through a cycle that keeps it, and then through one that frees it. Its `size`
// is the number of its links, or else of its pieces.
fn measure_life(kind: Kind, is_contiguous: Bool, size: Size) {
  pieces = if kind == :links { size / piece_length } else { size }
  var heap = heap_for(pieces, is_contiguous)
  array = allocate(edit heap, pieces, kind)
  if heap.is_contiguous(array) != is_contiguous { panic("the heap's room decides the layout") }
  layout = if is_contiguous { "contiguous" } else { "scattered" }

  measure_access(edit heap, array, layout, size)
  for steps in 0..Int.max_value() {
    measure_step(edit heap, "keep: {layout} {kind}", size)
    if heap.phase() == :idle { break }
    if steps < 16 or steps % 64 == 0 { measure_access(edit heap, array, layout, size) }
  }

  heap.release(array)
  loop {
    measure_step(edit heap, "free: {layout} {kind}", size)
    if heap.phase() == :idle { break }
  }
}

// A cycle over this many small arrays, each of which links to the one before it.
fn measure_chain(size: Size) {
  var heap = Heap.new(size, id: 0)
  var head = allocate(edit heap, 1, :links)
  for _ in 1..size {
    next = allocate(edit heap, 1, :links)
    heap.set_link(next, 0, head)
    heap.release(head)
    head = next
  }

  loop {
    measure_step(edit heap, "keep: a chain", size)
    if heap.phase() == :idle { break }
  }
}

// Links to a long array that marking hasn't reached, which is the only access that has to mark.
fn measure_marking_link(size: Size) {
  var heap = heap_for(size / piece_length + 1, is_contiguous: false)
  target = allocate(edit heap, size / piece_length, :links)
  source = allocate(edit heap, 1, :links)
  _ = heap.step(1)
  measure("access: set_link that marks", size, () => {
    heap.set_link(source, 0, target)
    0
  })

  // This keeps the write from being optimized away.
  heap.collect()
  if heap.get_link(source, 0) != target { panic("the link was stored") }
}

// Changes the end of a log that has `size` pieces, and room for twice as many, in mid-cycle.
fn measure_log(kind: Kind, size: Size) {
  var heap = Heap.new(size + 4, 2 * size, id: 0)
  length = size * piece_length
  log = heap.allocate(length, kind, maximum: 2 * length) catch _ { panic("the heap has room") }
  _ = heap.step(size / 2)
  for job in ["piece", "element"] {
    measure("{job}: append {kind}", size, () => {
      (if kind == :links { heap.append_link(log, log) } else { heap.append(log, 7) }) catch _ {
        panic("the heap has room")
      }

      0
    })
  }

  for (name, change) in [("grow", 2), ("shrink", 1)] {
    measure("piece: {name} {kind}", size, () => {
      heap.resize(log, length + change * piece_length) catch _ { panic("the heap has room") }
      0
    })
  }

  measure("element: finish {kind}", size, () => {
    heap.finish(log)
    0
  })

  // This keeps the changes from being optimized away.
  heap.collect()
  if heap.free_space().spine_entries != size - 1 { panic("the spare entries are free") }
}

// Copies the same stretch at the end of an array of `size` pieces, in mid-cycle.
fn measure_copy(kind: Kind, is_contiguous: Bool, size: Size) {
  var heap = heap_for(size, is_contiguous), other = heap_for(size, is_contiguous)
  array = allocate(edit heap, size, kind)
  archive = allocate(edit other, size, kind)
  layout = if is_contiguous { "contiguous" } else { "scattered" }
  last = heap.length(array) - stretch
  measure("{kind}: import {layout}", size, () => {
    other.copy_elements(array, last, archive, last - 7, stretch, source_heap: heap)
    0
  })

  if kind == :links {
    for index in last..last + stretch { heap.set_link(array, index, array) }
  }

  _ = heap.step(size / 128)
  for (from, to) in [(last, last - 7), (last - 7, last)] {
    measure("{kind}: copy {layout}", size, () => {
      heap.copy_elements(array, from, array, to, stretch)
      0
    })
  }
}

fn main() {
  for _ in 0..2 { measure("nothing", 0, () => 0) }
  for size in [1 << 12, 1 << 17] {
    for kind in Kind.all {
      for is_contiguous in [true, false] {
        measure_life(kind, is_contiguous, size)
        measure_copy(kind, is_contiguous, size)
      }

      measure_log(kind, size)
    }

    measure_chain(size / 16)
    measure_marking_link(size)
  }
}
