#!/usr/bin/env python3
# Checks that a program that would copy a heap doesn't build. Each program imports the package, and
# would build if it weren't for its copy.

import os
import re
import subprocess
import sys
import tempfile

DECLARATIONS = """
import arraylets { Heap }

data Controller { heap: Heap }
"""

# Each is the error that refuses a program, and the lines of its main.
SLIPS = [
    ("use-after-move", [
        "var heap = Heap.new(8)",
        "controller = Controller { heap }",
        "_ = heap.allocate(100)",
        "_ = controller.heap.free_space()",
    ]),
    ("unmet-trait", ["heap = Heap.new(8)", "_ = copy heap"]),
    ("unmet-trait", ["controller = Controller { heap: Heap.new(8) }", "_ = copy controller"]),
]


def build(lines):
    """Returns whether a program with this main was built, and the codes of its errors."""
    body = "".join(f"  {line}\n" for line in lines)
    with tempfile.TemporaryDirectory(dir="tmp") as folder:
        with open(f"{folder}/main.stet", "w") as source:
            source.write(f"{DECLARATIONS}\nfn main() {{\n{body}}}\n")
        command = ["stet", "build", f"{folder}/main.stet", "--dev", "-o", f"{folder}/main"]
        run = subprocess.run(command, stdout=subprocess.PIPE, stderr=subprocess.STDOUT, text=True)
    return run.returncode == 0, re.findall(r": error: ([a-z-]+):", run.stdout)


def main():
    os.makedirs("tmp", exist_ok=True)
    failures = 0
    for error, lines in SLIPS:
        was_built, errors = build(lines)
        if was_built or errors != [error]:
            print(f"expected {error}, but {'it built' if was_built else f'got {errors}'}:")
            print(f"  {'; '.join(lines)}")
            failures += 1
    print(f"{len(SLIPS) - failures} of {len(SLIPS)} copies were refused")
    sys.exit(failures > 0)


main()
