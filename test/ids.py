#!/usr/bin/env python3
# Checks that a program has to choose each heap's id, and is then stopped if it mixes two heaps up.

import itertools

from importer import errors_in, new_project
from programs import check_and_exit, filing

MAKING = """
import kiln/arraylets { Heap }

fn main() {
  heap = CALL
  Console.print("{heap.id}: {heap.free_space()}")
}
"""


def outcome(source):
    """Returns the errors that refuse a program, or else "panic", or else what it prints."""
    with new_project(source) as project:
        was_built, printed = project.run("stet", "build", "--dev")
        if not was_built:
            return set(errors_in(printed))
        succeeded, printed = project.run("tmp/main")
        was_stopped = not succeeded and printed.startswith("stopped: Requires")
        return "panic" if was_stopped else printed.strip()


def problem_with(source, wanted):
    if (got := outcome(source)) != wanted:
        return f"expected {wanted!r}, but got {got!r}"


def ways_to_make_a_heap():
    """Each way to write the call builds exactly if it gives an id, and the heap has that one."""
    for maker, spines, id_label, heap_id in itertools.product(
        ["Heap.new", "Heap"], [None, "3", "spine_entries: 3"], ["", "id: "], [None, 0, 2**32 - 1]
    ):
        # A second argument with no label is the spine entries.
        if not id_label and (heap_id is None or spines is None):
            continue
        arguments = ["8", spines, None if heap_id is None else f"{id_label}{heap_id}"]
        call = f"{maker}({', '.join(filter(None, arguments))})"
        described = f"{heap_id}: 8 pieces and {3 if spines else 8} spine entries"
        yield call, MAKING.replace("CALL", call), {"arg-count"} if heap_id is None else described


PROGRAMS = [
    ("misfiling without ids", filing(gives_ids=False, gives_source_heap=False), {"arg-count"}),
    ("misfiling with ids", filing(gives_source_heap=False), "panic"),
    *ways_to_make_a_heap(),
]

check_and_exit(PROGRAMS, problem_with)
