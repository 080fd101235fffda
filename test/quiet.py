#!/usr/bin/env python3
# Checks that a program that uses the package correctly builds with no warning. Stet ignores a
# package's `allow` notes in an importer's project, so only a new project shows this.

import sys

from importer import new_project, readme_programs, warnings_in

FILING = """
import kiln/arraylets { Heap }

fn main() {
  var live = Heap.new(8, id: 1), archive = Heap.new(8, id: 2)
  log = live.allocate(3)
  earlier = archive.allocate(3)
  firing = archive.allocate(3)
  for index in 0..3 {
    live.set(log, index, 1180 + index)
    archive.set(earlier, index, 900 + index)
  }

  archive.copy_elements(log, 0, firing, 0, 3, source_heap: live)
  for index in 0..3 { Console.print("{archive.get(firing, index)} {archive.get(earlier, index)}") }
}
"""

# Each is a name, a main program, and what it prints, if that's checked here.
PROGRAMS = [
    *((f"README.md's program {at + 1}", text, None) for at, text in enumerate(readme_programs())),
    ("filing a log", FILING, "1180 900\n1181 901\n1182 902\n"),
]


def problem_with(source, wanted):
    with new_project(source) as project:
        if warnings := warnings_in(project.must_run("stet", "check")):
            return ", ".join(warnings)
        if wanted is not None:
            project.must_run("stet", "build")
            if (got := project.must_run("tmp/main")) != wanted:
                return f"expected {wanted!r}, but got {got!r}"


def main():
    failures = 0
    for name, source, wanted in PROGRAMS:
        if problem := problem_with(source, wanted):
            print(f"{name}: {problem}")
            failures += 1
    print(f"{len(PROGRAMS) - failures} of {len(PROGRAMS)} programs were fine")
    sys.exit(failures > 0)


main()
