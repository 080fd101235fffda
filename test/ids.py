#!/usr/bin/env python3
# Checks that a program has to choose each heap's id, and is then stopped if it mixes two heaps up.

import itertools
import sys

from importer import errors_in, new_project

FILING = """
import kiln/arraylets { Heap }

fn main() {
  var live = Heap.new(LIVE), archive = Heap.new(ARCHIVE)
  log = live.allocate(3)
  earlier = archive.allocate(3)
  firing = archive.allocate(3)
  for index in 0..3 {
    live.set(log, index, 1180 + index)
    archive.set(earlier, index, 900 + index)
  }

  archive.copy_elements(log, 0, firing, 0, 3)
  Console.print("{archive.get(firing, 0)}")
}
"""

MAKING = """
import kiln/arraylets { Heap }

fn main() {
  heap = CALL
  Console.print("{heap.id}: {heap.free_space()}")
}
"""


def outcome(source):
    """Returns the errors that refuse a program, or else "panic", or else what it prints."""
    with new_project(source) as project:
        was_built, printed = project.run("stet", "build", "--dev")
        if not was_built:
            return set(errors_in(printed))
        succeeded, printed = project.run("tmp/main")
        was_stopped = not succeeded and printed.startswith("stopped: Requires")
        return "panic" if was_stopped else printed.strip()


def filing(live, archive):
    """A program that copies a log to the archive, and forgets to give the log's heap."""
    return FILING.replace("LIVE", live).replace("ARCHIVE", archive)


def ways_to_make_a_heap():
    """Each way to write the call builds exactly if it gives an id, and the heap has that one."""
    for maker, spines, id_label, heap_id in itertools.product(
        ["Heap.new", "Heap"], [None, "3", "spine_entries: 3"], ["", "id: "], [None, 0, 2**32 - 1]
    ):
        # A second argument with no label is the spine entries.
        if not id_label and (heap_id is None or spines is None):
            continue
        arguments = ["8", spines, None if heap_id is None else f"{id_label}{heap_id}"]
        call = f"{maker}({', '.join(filter(None, arguments))})"
        described = f"{heap_id}: 8 pieces and {3 if spines else 8} spine entries"
        yield call, MAKING.replace("CALL", call), {"arg-count"} if heap_id is None else described


CASES = [
    ("filing a log without ids", filing("8", "8"), {"arg-count"}),
    ("filing a log with ids", filing("8, id: 1", "8, id: 2"), "panic"),
    *ways_to_make_a_heap(),
]


def main():
    failures = 0
    for name, source, wanted in CASES:
        if (got := outcome(source)) != wanted:
            print(f"{name}: expected {wanted!r}, but got {got!r}")
            failures += 1
    print(f"{len(CASES) - failures} of {len(CASES)} programs ended as they should")
    sys.exit(failures > 0)


main()
