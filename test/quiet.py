#!/usr/bin/env python3
# Checks that a program that uses the package correctly builds with no warning. Stet ignores a
# package's `allow` notes in an importer's project, so only a new project shows this.

from importer import new_project, warnings_in
from programs import FILING_PRINTS, check_and_exit, filing, problem_running, readme_programs

# Every call, in a function that knows nothing of its arguments, so that each check has to run.
CALLS = [
    "_ = Heap.new(n, n, id: n)", "_ = space_needed(n, n)", "_ = heap.allocate(n, :links, n)",
    "heap.resize(a, n)", "heap.append(a, n)", "heap.append_link(a, b)", "heap.finish(a)",
    "_ = heap.get(a, n)", "heap.set(a, n, n)", "_ = heap.get_link(a, n)", "heap.set_link(a, n, b)",
    "heap.copy_elements(a, n, b, n, n)", "heap.copy_elements(a, n, b, n, n, source_heap: other)",
    "_ = heap.as_slice(a)", "_ = heap.slice_from(a, n)", "heap.hold(a)", "heap.release(a)",
    "_ = heap.step(n)", "heap.collect()", "_ = heap.has(a)", "_ = heap.length(a)",
    "_ = heap.maximum(a)", "_ = heap.kind(a)", "_ = heap.is_contiguous(a)", "_ = heap.is_held(a)",
    "_ = heap.free_space()", "_ = heap.phase()", "_ = heap.allocations_left()",
    "_ = heap.holds_left(a)",
]

ANY_CALL = """
import kiln/arraylets { Array, Heap, space_needed }

pub fn call(which: Int, edit heap: Heap, other: Heap, a: Array, b: Array, n: Int) {
  match which {
    ARMS
    else => {}
  }
}

fn main() {
  var heap = Heap.new(8, id: 1), other = Heap.new(8, id: 2)
  (a, b) = (heap.allocate(3), other.allocate(3))
  call(Env.args().size, edit heap, other, a, b, 3)
}
""".replace("ARMS", "\n    ".join(f"{at} => {call}" for at, call in enumerate(CALLS)))

# Each is a name, a main program, and the lines that it prints, if it can be run.
PROGRAMS = [
    *readme_programs(),
    ("filing a log", filing(), FILING_PRINTS),
    ("any call", ANY_CALL, None),
]


def problem_with(source, lines):
    with new_project(source) as project:
        if warnings := warnings_in(project.must_run("stet", "check")):
            return ", ".join(warnings)
        if lines is not None:
            project.must_run("stet", "build")
            return problem_running(project, "tmp/main", lines)


check_and_exit(PROGRAMS, problem_with)
