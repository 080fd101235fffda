// Checks that a heap takes all its memory when it's made. The system only backs a page once it's
// written to, so this asks Linux how much memory the process really has.

import arraylets { Heap, piece_length }
import io

const pieces = 1 << 20
const report = "/proc/self/smaps_rollup"

// What taking a reading may itself use, in bytes.
const slack = 32 * 1024

// The bytes of memory that the system has given this process, apart from its code.
fn memory_taken() -> Int {
  for line in io.read(report).utf8_lossy().lines() {
    if line.words().list() is ["Anonymous:", kibibytes, "kB"] {
      return 1024 * (kibibytes.to_int() else panic("the size is a number"))
    }
  }

  panic("the report has a line for anonymous memory")
}

fn main() {
  if not io.exists(report) {
    skip_file = Env.get("SKIP_FILE") else panic("stet test runs this script")
    return io.save("{skip_file}", "measuring memory needs Linux")
  }

  var heap = Heap.new(pieces)
  at_first = memory_taken()
  array = heap.allocate(pieces * piece_length)
  more = memory_taken() - at_first
  if more > slack {
    panic("the heap took {more.with_commas()} more bytes after it was made")
  }

  // A heap is freed after its last use, which mustn't come before the last reading.
  heap.release(array)
}
