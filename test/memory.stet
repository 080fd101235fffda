// Checks that a heap takes all its memory when it's made. The system only backs a page once it's
// written to, so this asks Linux how much memory the process really has.

import arraylets { Array, Heap, piece_length }
import io

const pieces = 1 << 20
const report = "/proc/self/smaps_rollup"

// What taking a reading may itself use, in bytes.
const slack = 32 * 1024

// The bytes of memory that the system has given this process, apart from its code.
fn memory_taken() -> Int {
  contents = io.read(report) catch e { panic("couldn't read the report: {e}") }
  for line in contents.utf8_lossy().lines() {
    if line.words().list() is ["Anonymous:", kibibytes, "kB"] {
      return 1024 * (kibibytes.to_int() else panic("the size is a number"))
    }
  }

  panic("the report has a line for anonymous memory")
}

// What README.md says that a heap takes, to within a byte for each piece.
fn expect_planned_size(taken: Int, spine_entries: Int) {
  planned = 301 * pieces + 8 * spine_entries
  if (taken - planned).abs() > pieces {
    panic("a new heap took {taken.with_commas()} bytes, and not about {planned.with_commas()}")
  }
}

// Fills the heap with one-piece arrays that are all linked to from the one that's returned.
fn fill_with_links(edit heap: Heap) -> Array {
  root = heap.allocate(pieces, :links)
  for index in 0..heap.free_space().pieces {
    array = heap.allocate(1, :links)
    heap.set_link(root, index, array)
    heap.release(array)
  }

  root
}

// Uses every part of a heap: all the pieces and headers, a deep stack of arrays to scan, and both
// halves of the spine area. After each stage it calls `done`.
fn use_everything(edit heap: Heap, done: fn(Str)) {
  heap.release(heap.allocate(pieces * piece_length))
  done("allocating one long array")
  heap.collect()
  done("freeing it")

  root = fill_with_links(edit heap)
  done("allocating many short arrays")
  heap.collect()
  done("marking them")

  in_the_middle = heap.get_link(root, pieces / 2) else panic("it was linked to")
  heap.hold(in_the_middle)
  heap.release(root)
  heap.collect()
  long = heap.allocate((pieces - 1) * piece_length)
  if heap.is_contiguous(long) { panic("the held array splits the free pieces") }
  done("making a long spine")
  heap.collect()
  done("copying it")

  heap.release(long)
  heap.collect()
  log = heap.allocate(0, maximum: pieces * piece_length)
  heap.resize(log, (pieces - 2) * piece_length)
  heap.append(log, 1180)
  done("growing a log")
  heap.copy_elements(log, 0, log, 1, heap.length(log) - 1)
  done("copying within it")
  heap.resize(log, pieces)
  heap.finish(log)
  heap.collect()
  done("shrinking and finishing it")
}

fn main() {
  if not io.exists(report) {
    skip_file = Env.get("SKIP_FILE") else panic("stet test runs this script")
    return io.save("{skip_file}", "measuring memory needs Linux")
  }

  without_heap = memory_taken()
  var heap = Heap.new(pieces, id: 0)
  with_heap = memory_taken()

  var has_grown = false, most = with_heap
  use_everything(edit heap, stage => {
    now = memory_taken()
    if now - with_heap > slack and now > most {
      Console.print("{stage} took {(now - most).with_commas()} more bytes")
      has_grown = true
      most = now
    }
  })

  if has_grown { panic("a heap takes no more memory once it's made") }
  expect_planned_size(with_heap - without_heap, heap.capacity.spine_entries)
}
