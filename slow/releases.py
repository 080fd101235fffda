#!/usr/bin/env python3
# Releases programs that import the package, each in a new project and with no earlier proof to
# reuse. A release proves the package's claims again there, so this takes some minutes. Give it
# words to run only the programs that have one in their names.

import pathlib
import re
import sys
import time

sys.path.insert(0, str(pathlib.Path(__file__).resolve().parent.parent / "test"))

from importer import PACKAGE, new_project

README_PRINTS = [
    ["1180", "2,700 pieces and 2,700 spine entries", "false"],
    ["1179", "3,189 pieces and 3,189 spine entries"],
    ["6400", "9999"],
]

COLLECTING = """
import kiln/arraylets { Heap }

fn main() {
  var heap = Heap.new(8, id: 1)
  readings = heap.allocate(100)
  heap.set(readings, 7, 1180)
  heap.collect()
  Console.print("{heap.get(readings, 7)}")
}
"""


def readme_programs():
    samples = re.findall(r"```stet\n(.*?)```", (PACKAGE / "README.md").read_text(), re.DOTALL)
    sources = [sample for sample in samples if "fn main" in sample]
    for number, (source, lines) in enumerate(zip(sources, README_PRINTS, strict=True), 1):
        yield f"README.md's program {number}", source, lines


# Each is a name, a main program, and the lines that its release prints.
PROGRAMS = [
    *readme_programs(),
    ("collecting", COLLECTING, ["1180"]),
]


def problem_with(source, lines):
    with new_project(source) as project:
        was_released, printed = project.run("stet", "release", "--fresh")
        if not was_released:
            return printed
        got = project.must_run("out/main").splitlines()
        return None if got == lines else f"expected {lines}, but got {got}"


def main():
    failures = 0
    for name, source, lines in PROGRAMS:
        if sys.argv[1:] and not any(word in name for word in sys.argv[1:]):
            continue
        start = time.monotonic()
        problem = problem_with(source, lines)
        print(f"{name}, in {time.monotonic() - start:.0f} s: {problem or 'released'}", flush=True)
        failures += problem is not None
    sys.exit(failures > 0)


main()
