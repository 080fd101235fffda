#!/usr/bin/env python3
# Counts the instructions that each access, step, resize and copy really runs, in an optimized
# build. The counts come from valgrind, so they don't depend on how fast or how busy the machine is.

import os
import shutil
import subprocess
import sys
import tempfile

BUDGET, STRETCH = 64, 1000  # As in bench/work.stet.

# Up to twice what the slowest of each takes today. Freeing a piece also updates the tree of runs.
# A "piece" is a call on a log that takes or frees one, and an "element" is one that doesn't.
# "numbers" and "links" are copies of a stretch.
LIMITS = {
    "access": 100, "keep": 120 * BUDGET, "free": 1500 * BUDGET, "element": 300, "piece": 2500,
    "numbers": 20 * STRETCH, "links": 100 * STRETCH,
}


def count_instructions():
    """Returns a (name, size, instructions) for each call that bench/work.stet measures."""
    with tempfile.TemporaryDirectory() as folder:
        program, counts = f"{folder}/work", f"{folder}/counts"
        subprocess.run(["stet", "build", "bench/work.stet", "-o", program], check=True)
        command = [
            "valgrind", "--quiet", "--tool=callgrind", "--dump-before=*Clock*",
            "--combine-dumps=yes", f"--callgrind-out-file={counts}", program,
        ]
        calls = subprocess.run(command, check=True, stdout=subprocess.PIPE, text=True).stdout
        with open(counts) as lines:
            totals = [int(line.split()[1]) for line in lines if line.startswith("totals:")]

    # Each reading of the clock ends one count, so every other count is of a measured call.
    calls = [line.split(",") for line in calls.splitlines()]
    if not calls or len(totals) != 2 * len(calls) + 1:
        sys.exit(f"got {len(totals)} counts for {len(calls)} calls")
    return [(name, int(size), total) for (name, size, _), total in zip(calls, totals[1::2])]


def main():
    if not shutil.which("valgrind"):
        with open(os.environ["SKIP_FILE"], "w") as reason:
            reason.write("counting instructions needs valgrind")
        return

    # The first call also pays for finding the clock.
    _, (_, _, overhead), *calls = count_instructions()
    worst = {}
    for name, size, total in calls:
        if total <= overhead:
            sys.exit(f"{name} was moved out from between the readings of the clock")
        by_size = worst.setdefault(name, {})
        by_size[size] = max(by_size.get(size, 0), total - overhead)

    has_failed = False
    for name, by_size in worst.items():
        small, large = (by_size[size] for size in sorted(by_size))
        job = name.split(":")[0]
        is_fixed = job in ("access", "element", "numbers", "links")
        is_fine = max(small, large) <= LIMITS[job] and (not is_fixed or large <= small)
        print(f"{name:34}{small:8}{large:8}{'' if is_fine else '  too many'}")
        has_failed |= not is_fine
    sys.exit(has_failed)


main()
