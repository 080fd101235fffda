# The programs that several scripts use, and the loop in which each script checks its own.

import re
import sys
import time

from importer import PACKAGE

FILING = """
import kiln/arraylets { Heap }

fn main() {
  var live = Heap.new(LIVE), archive = Heap.new(ARCHIVE)
  log = live.allocate(3)
  earlier = archive.allocate(3)
  firing = archive.allocate(3)
  for index in 0..3 {
    live.set(log, index, 1180 + index)
    archive.set(earlier, index, 900 + index)
  }

  archive.copy_elements(log, 0, firing, 0, 3SOURCE_HEAP)
  for index in 0..3 { Console.print("{archive.get(firing, index)} {archive.get(earlier, index)}") }
}
"""

FILING_PRINTS = ["1180 900", "1181 901", "1182 902"]

README_PRINTS = [
    ["1180", "2,700 pieces and 2,700 spine entries", "false"],
    ["1179", "3,189 pieces and 3,189 spine entries"],
    ["6400", "9999"],
    ["8 pieces and 8 spine entries"],
]


def filing(gives_ids=True, gives_source_heap=True):
    """Returns a program that copies a log to an archive, and is correct if it gives both."""
    return (
        FILING.replace("LIVE", "8, id: 1" if gives_ids else "8")
        .replace("ARCHIVE", "8, id: 2" if gives_ids else "8")
        .replace("SOURCE_HEAP", ", source_heap: live" if gives_source_heap else "")
    )


def readme_programs():
    """Returns a name, a main program and the lines that it prints, for each in README.md."""
    samples = re.findall(r"```stet\n(.*?)```", (PACKAGE / "README.md").read_text(), re.DOTALL)
    sources = [sample for sample in samples if "fn main" in sample]
    return [
        (f"README.md's program {at + 1}", source, lines)
        for at, (source, lines) in enumerate(zip(sources, README_PRINTS, strict=True))
    ]


def problem_running(project, program, lines):
    """Says what's wrong, unless a program that has been built prints these lines."""
    # README.md's last program takes a number of passes.
    got = project.must_run(program, "1000").splitlines()
    return None if got == lines else f"expected {lines}, but got {got}"


def check_and_exit(programs, problem_with):
    """Reports on each (name, source, wanted), and fails if `problem_with` finds any fault."""
    failures = 0
    for name, source, wanted in programs:
        start = time.monotonic()
        problem = problem_with(source, wanted)
        print(f"{name}, in {time.monotonic() - start:.0f} s: {problem or 'fine'}", flush=True)
        failures += problem is not None
    print(f"{len(programs) - failures} of {len(programs)} programs were fine")
    sys.exit(failures > 0 or not programs)
