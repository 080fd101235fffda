#!/usr/bin/env python3
# Checks that a program that uses the package correctly builds with no warning. Stet ignores a
# package's `allow` notes in an importer's project, so only a new project shows this.

import sys

from importer import new_project, readme_programs, warnings_in

FILING = """
import kiln/arraylets { Heap }

fn main() {
  var live = Heap.new(8, id: 1), archive = Heap.new(8, id: 2)
  log = live.allocate(3)
  earlier = archive.allocate(3)
  firing = archive.allocate(3)
  for index in 0..3 {
    live.set(log, index, 1180 + index)
    archive.set(earlier, index, 900 + index)
  }

  archive.copy_elements(log, 0, firing, 0, 3, source_heap: live)
  for index in 0..3 { Console.print("{archive.get(firing, index)} {archive.get(earlier, index)}") }
}
"""

# Every call, in a function that knows nothing of its arguments, so that each check has to run.
CALLS = [
    "_ = Heap.new(n, n, id: n)", "_ = space_needed(n, n)", "_ = heap.allocate(n, :links, n)",
    "heap.resize(a, n)", "heap.append(a, n)", "heap.append_link(a, b)", "heap.finish(a)",
    "_ = heap.get(a, n)", "heap.set(a, n, n)", "_ = heap.get_link(a, n)", "heap.set_link(a, n, b)",
    "heap.copy_elements(a, n, b, n, n)", "heap.copy_elements(a, n, b, n, n, source_heap: other)",
    "_ = heap.as_slice(a)", "_ = heap.slice_from(a, n)", "heap.hold(a)", "heap.release(a)",
    "_ = heap.step(n)", "heap.collect()", "_ = heap.has(a)", "_ = heap.length(a)",
    "_ = heap.maximum(a)", "_ = heap.kind(a)", "_ = heap.is_contiguous(a)", "_ = heap.is_held(a)",
    "_ = heap.free_space()", "_ = heap.phase()", "_ = heap.allocations_left()",
    "_ = heap.holds_left(a)",
]

ANY_CALL = """
import kiln/arraylets { Array, Heap, space_needed }

pub fn call(which: Int, edit heap: Heap, other: Heap, a: Array, b: Array, n: Int) {
  match which {
    ARMS
    else => {}
  }
}

fn main() {
  var heap = Heap.new(8, id: 1), other = Heap.new(8, id: 2)
  (a, b) = (heap.allocate(3), other.allocate(3))
  call(Env.args().size, edit heap, other, a, b, 3)
}
""".replace("ARMS", "\n    ".join(f"{at} => {call}" for at, call in enumerate(CALLS)))

# Each is a name, a main program, and what it prints, if that's checked here.
PROGRAMS = [
    *((f"README.md's program {at + 1}", text, None) for at, text in enumerate(readme_programs())),
    ("filing a log", FILING, "1180 900\n1181 901\n1182 902\n"),
    ("any call", ANY_CALL, None),
]


def problem_with(source, wanted):
    with new_project(source) as project:
        if warnings := warnings_in(project.must_run("stet", "check")):
            return ", ".join(warnings)
        if wanted is not None:
            project.must_run("stet", "build")
            if (got := project.must_run("tmp/main")) != wanted:
                return f"expected {wanted!r}, but got {got!r}"


def main():
    failures = 0
    for name, source, wanted in PROGRAMS:
        if problem := problem_with(source, wanted):
            print(f"{name}: {problem}")
            failures += 1
    print(f"{len(PROGRAMS) - failures} of {len(PROGRAMS)} programs were fine")
    sys.exit(failures > 0)


main()
