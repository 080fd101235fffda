#!/usr/bin/env python3
# Checks that a program that would copy a heap, or anything that holds one, doesn't build. Each
# program imports the package, and would build if it weren't for its copy.

import os
import subprocess
import tempfile

from importer import errors_in
from programs import check_and_exit

DECLARATIONS = """
import arraylets { Heap }

data Controller { heap: Heap }
data Holder<T> { value: T }
type Kiln = off | running(Heap)

fn look<T>(_value: T) {}
fn keep<T>(take value: T) -> T { value }
fn duplicate<T: Copy>(value: T) -> T { copy value }
"""

# Each is the error that refuses a program, and the lines of its main.
SLIPS = [
    ("use-after-move", [
        "var heap = Heap.new(8, id: 0)",
        "controller = Controller { heap }",
        "_ = heap.allocate(100)",
        "_ = controller.heap.free_space()",
    ]),
    ("unmet-trait", ["heap = Heap.new(8, id: 0)", "_ = copy heap"]),
    ("unmet-trait", [
        "controller = Controller { heap: Heap.new(8, id: 0) }",
        "_ = copy controller",
    ]),
    ("edit-overlap", [
        "var heap = Heap.new(8, id: 0)",
        "array = heap.allocate(4)",
        "heap.copy_elements(array, 0, array, 1, 2, source_heap: heap)",
    ]),
]

HOLDERS = [
    "Heap.new(8, id: 0)",
    "Controller { heap: Heap.new(8, id: 0) }",
    "Kiln.running(Heap.new(8, id: 0))",
    "(1, Heap.new(8, id: 0))",
    "Box.of(Heap.new(8, id: 0))",
    "List.filled_by(2, _ => Heap.new(8, id: 0))",
    "List.filled_by(2, _ => Heap.new(8, id: 0)).pop()",
    "Map.of([1, 2], key => (key, Heap.new(8, id: 0)))",
]

# Ways to get a `second` value while `first` is still in use. The last stands for all generic code.
COPIES = [
    ("use-after-move", "var second = first"),
    ("use-after-move", "second = Holder { value: first }"),
    ("use-after-move", "second = keep(first)"),
    ("unmet-trait", "second = copy first"),
    ("unmet-trait", "second = duplicate(first)"),
]

MAINS = SLIPS + [
    (error, [f"first = {holder}", copy, "look(second)", "look(first)"])
    for holder in HOLDERS
    for error, copy in COPIES
]


def problem_with(lines, error):
    """Says what's wrong, unless just this error refuses a program with this main."""
    body = "".join(f"  {line}\n" for line in lines)
    with tempfile.TemporaryDirectory(dir="tmp") as folder:
        with open(f"{folder}/main.stet", "w") as source:
            source.write(f"{DECLARATIONS}\nfn main() {{\n{body}}}\n")
        command = ["stet", "build", f"{folder}/main.stet", "--dev", "-o", f"{folder}/main"]
        run = subprocess.run(command, stdout=subprocess.PIPE, stderr=subprocess.STDOUT, text=True)
    if run.returncode == 0:
        return f"expected {error}, but it built"
    if (errors := errors_in(run.stdout)) != [error]:
        return f"expected {error}, but got {errors}"


os.makedirs("tmp", exist_ok=True)
check_and_exit([("; ".join(lines), lines, error) for error, lines in MAINS], problem_with)
