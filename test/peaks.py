#!/usr/bin/env python3
# Measures the peak memory of each way that README.md gives to share a heap without Stet copying it.

import os
import subprocess
import sys

from importer import new_project

HEAP_MIB = 309

SHARING = """
import kiln/arraylets { Array, Heap }
import tasks

data Record { heap: Heap, log: Array }

fn new_record() -> Record {
  var heap = Heap.new(1 << 20, id: 1)
  log = heap.allocate(100) catch _ { panic("it fits") }
  heap.set(log, 7, 1180)
  Record { heap, log }
}

fn Record.reading(self) -> Int { @heap.get(@log, 7) }

fn Record.rewrite(edit self) -> Int {
  @heap.set(@log, 7, 1180)
  @reading()
}

shared port Shared = Record { rewrite }
locked port Locked = Record { rewrite }

fn share(way: Str) -> Int {
  record = new_record()
  match way {
    "keeping" => record.reading()
    "lending" => tasks.isolated(() => record.reading())
    "shared" => with Shared = record { tasks.isolated(() => Shared.rewrite()) }
    "locked" => with Locked = record { tasks.isolated(() => Locked.rewrite()) }
    else => {
      frozen = Frozen.of(record)
      tasks.isolated(() => frozen.reading())
    }
  }
}

fn main() {
  [place, way] = Env.args().map(argument => "{argument}") else panic("it has two arguments")
  reading = if place == "main" { share(way) } else { tasks.isolated(() => share(way)) }
  Console.print("{reading}")
}
"""

# Each is where the heap is made, how it's shared, and the most heaps' worth of memory that it takes.
CASES = [
    *(
        (place, way, 1)
        for place in ["main", "isolated"]
        for way in ["keeping", "lending", "shared", "locked"]
    ),
    ("main", "freezing", 1),
    ("isolated", "freezing", 2),  # This is README.md's limit.
]


def run(*command):
    """Returns what a command printed, and its peak memory in MiB."""
    with subprocess.Popen(command, stdout=subprocess.PIPE, text=True) as process:
        printed = process.stdout.read()
        _, _, usage = os.wait4(process.pid, 0)
    return printed, usage.ru_maxrss // 1024


def main():
    if sys.platform != "linux":
        with open(os.environ["SKIP_FILE"], "w") as reason:
            reason.write("measuring memory needs Linux")
        return

    has_failed = False
    with new_project(SHARING) as project:
        project.must_run("stet", "build")
        for place, way, heaps in CASES:
            printed, peak = run(project.folder / "tmp/main", place, way)
            is_fine = printed == "1180\n" and HEAP_MIB <= peak <= heaps * HEAP_MIB + 10
            print(f"{place:10}{way:10}{peak:5} MiB{'' if is_fine else f'  wrong: {printed!r}'}")
            has_failed |= not is_fine
    sys.exit(has_failed)


main()
