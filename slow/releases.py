#!/usr/bin/env python3
# Releases programs that import the package, each in a new project and with no earlier proof to
# reuse. A release proves the package's claims again there, so this takes some minutes. Give it
# words to run only the programs that have one in their names.

import pathlib
import sys

sys.path.insert(0, str(pathlib.Path(__file__).resolve().parent.parent / "test"))

from importer import PACKAGE, new_project, warnings_in
from programs import FILING_PRINTS, check_and_exit, filing, problem_running, readme_programs

COLLECTING = """
import kiln/arraylets { Heap }

fn main() {
  var heap = Heap.new(8, id: 1)
  readings = heap.allocate(100)
  heap.set(readings, 7, 1180)
  heap.collect()
  Console.print("{heap.get(readings, 7)}")
}
"""

STEPPING = """
must not panic

import kiln/arraylets { Heap }

fn main() {
  var heap = Heap.new(8, id: 1)
  readings = heap.allocate(100)
  heap.set(readings, 7, 1180)
  _ = heap.step(50)
  Console.print("{heap.get(readings, 7)}")
}
"""

LOOPING = """
must not panic

import kiln/arraylets { Heap }

fn main() {
  var heap = Heap.new(8192, id: 1)
  zones = heap.allocate(1, :links)
  readings = heap.allocate(86_400)
  heap.set_link(zones, 0, readings)
  for second in 0..86_400 {
    invariant heap.has(readings), heap.is_held(readings)
    invariant heap.kind(readings) == :numbers, heap.length(readings) == 86_400

    heap.set(readings, second, 1180)
    _ = heap.step(50)
  }

  heap.release(readings)
  _ = heap.step(50)
  if heap.has(readings) { Console.print("{heap.get(readings, 86_399)}") }
}
"""

CONTROLLER = (PACKAGE / "test/controller.stet").read_text().replace(
    "import arraylets", "import kiln/arraylets"
)

CONTROLLER_PRINTS = [
    "1181 3",
    "40",
    "true true numbers false",
    "4 idle 1 32 pieces and 32 spine entries",
    f"{2**56 - 2} {2**56 - 1}",
    "29 pieces and 30 spine entries, 2 pieces and 2 spine entries",
]

# A release proves only what its program calls, and that changes how each proof is searched for. So
# each of these jobs is released alone, and then all together.
JOBS = {
    "holding": ("""
  held = heap.allocate(40)
  heap.hold(held)
  heap.release(held)
  Console.print("{heap.is_held(held)} {heap.has(held)} {heap.length(held)} {heap.kind(held)}")
  Console.print("{heap.allocations_left() > 0} {heap.holds_left(held) > 0}")
""", "true true 40 numbers\ntrue true"),
    "linking": ("""
  zones = heap.allocate(2, :links)
  heap.set_link(zones, 1, zones)
  _ = heap.step(1)
  Console.print("{heap.get_link(zones, 1) == zones} {heap.phase()}")
""", "true marking"),
    "slicing": ("""
  sliced = heap.allocate(40)
  heap.slice_from(sliced, 7)[0] = 1180
  Console.print("{heap.get(sliced, 7)} {heap.as_slice(sliced)?.size else 0}")
  Console.print("{heap.is_contiguous(sliced)}")
""", "1180 40\ntrue"),
    "resizing": ("""
  resized = heap.allocate(0, maximum: 100)
  heap.resize(resized, 70)
  Console.print("{heap.length(resized)} {heap.maximum(resized) else 0}")
""", "70 100"),
    "appending": ("""
  log = heap.allocate(0, maximum: 100)
  logs = heap.allocate(0, :links, maximum: 100)
  heap.append(log, 1180)
  heap.append_link(logs, log)
  Console.print("{heap.get(log, 0)} {heap.length(logs)}")
""", "1180 1"),
    "finishing": ("""
  finished = heap.allocate(40, maximum: 100)
  heap.finish(finished)
  heap.collect()
  Console.print("{heap.maximum(finished) is none}")
""", "true"),
    "copying": ("""
  var other = Heap.new(8, 3, id: 2)
  source = other.allocate(3)
  target = heap.allocate(3)
  other.set(source, 0, 1180)
  heap.copy_elements(source, 0, target, 0, 3, source_heap: other)
  heap.copy_elements(target, 0, target, 1, 2)
  Console.print("{heap.get(target, 1)} {other.id} {other.capacity} {other.free_space()}")
""", "1180 2 8 pieces and 3 spine entries 7 pieces and 3 spine entries"),
    "planning": ("""
  Console.print("{arraylets.space_needed(arraylets.piece_length + 1)} {heap.id}")
""", "2 pieces and 2 spine entries 1"),
}


def doing(jobs, first_line=""):
    """Returns a program that does these jobs, and the lines that it prints."""
    body = "".join(JOBS[job][0] for job in jobs)
    start = "import kiln/arraylets { Heap }\n\nfn main() {\n  var heap = Heap.new(32, id: 1)\n"
    return f"{first_line}{start}{body}}}\n", "\n".join(JOBS[job][1] for job in jobs).splitlines()


# Each is a name, a main program, and the lines that its release prints.
PROGRAMS = [
    *readme_programs(),
    ("collecting", COLLECTING, ["1180"]),
    ("stepping, with no panic", STEPPING, ["1180"]),
    ("looping, with no panic", LOOPING, ["1180"]),
    ("filing, with no panic", "must not panic\n" + filing(), FILING_PRINTS),
    *((job, *doing([job])) for job in JOBS),
    *((f"{job}, with no panic", *doing([job], "must not panic\n\n")) for job in JOBS),
    ("every call", *doing(JOBS)),
    ("the controller, with no panic", CONTROLLER, CONTROLLER_PRINTS),
]


def problem_with(source, lines):
    with new_project(source) as project:
        was_released, printed = project.run("stet", "release", "--fresh")
        if not was_released:
            return printed
        if warnings := warnings_in(printed):
            return ", ".join(warnings)

        # A proof that only just passes here may be lost in another program. Give it a step.
        saved = [file.name for file in project.folder.glob("proofs/found/*")]
        if slow := [name for name in saved if not name.startswith("main-")]:
            return f"these proofs of the package's took a long search: {slow}"

        return problem_running(project, "out/main", lines)


words = sys.argv[1:]
chosen = [program for program in PROGRAMS if not words or any(word in program[0] for word in words)]
check_and_exit(chosen, problem_with)
