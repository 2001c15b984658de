#!/usr/bin/env python3
"""usage: bench/compare.py OLD NEW

Compares the CPU time of two builds on muddled and ordinary streets, and stops if their answers
differ. It's run by hand, on Linux, and takes a few minutes.

A shared machine's cores drift apart by a fifth or more. So the two builds run at the same moment on
the same core, where they drift together.
"""
import os
import random
import shutil
import statistics
import subprocess
import sys
import tempfile
from pathlib import Path

sys.path.insert(0, str(Path(__file__).resolve().parent.parent / "test"))
import region

ROUNDS = 5

# How many streets there are, and the number, x and y of each one's addresses.
STRAIGHT_STREETS = {
    "scattered houses": (60, [(n, 37 * n % 400, 10) for n in range(1, 160, 2)]),
    "scattered flats": (60, [(n, 100 + 17 * n % 40, 40) for n in range(1, 121)]),
    "flats by floor": (
        400, [(100 * f + d, 100 + 5 * d, 40) for f in range(1, 9) for d in range(1, 9)]),
    "ordinary town": (8000, [(n, 5 * n - 2, 10 if n % 2 else -10) for n in range(1, 81)]),
}


def write_straight_streets(count, addresses):
    with open("streets.csv", "w") as file:
        file.write("id,street,geometry\n")
        file.writelines(f's{i},Street {i},"LINESTRING (0 0, 400 0)"\n' for i in range(count))
    with open("addresses.csv", "w") as file:
        file.write("street,number,x,y\n")
        for i in range(count):
            file.writelines(f"Street {i},{number},{x},{y}\n" for number, x, y in addresses)


def start(program, out):
    command = [program, "streets.csv", "addresses.csv", "--out", out]
    return subprocess.Popen(command, stdout=subprocess.PIPE)


def finish(run, out):
    """Returns the run's CPU seconds, and all that it printed and wrote."""
    summary = run.stdout.read()
    _, status, usage = os.wait4(run.pid, 0)
    assert status == 0, f"the {out} build failed"
    files = {path.name: path.read_bytes() for path in Path(out).iterdir()}
    shutil.rmtree(out)
    return usage.ru_utime + usage.ru_stime, (summary, files)


def compare(name, old, new):
    changes = []
    for _ in range(ROUNDS):
        old_run, new_run = start(old, "old"), start(new, "new")
        old_time, old_answer = finish(old_run, "old")
        new_time, new_answer = finish(new_run, "new")
        assert old_answer == new_answer, f"{name}: the answers differ"
        changes.append(new_time / old_time - 1)
    median, least, most = statistics.median(changes), min(changes), max(changes)
    print(f"{name:18}{median:+6.1%}  ({least:+.1%} to {most:+.1%})", flush=True)


def main():
    if len(sys.argv) != 3:
        sys.exit(__doc__)
    old, new = map(os.path.abspath, sys.argv[1:])
    os.sched_setaffinity(0, {min(os.sched_getaffinity(0))})
    print(f"The change in CPU time from OLD to NEW, as the median of {ROUNDS} rounds:")
    with tempfile.TemporaryDirectory() as folder:
        os.chdir(folder)
        for name, (count, addresses) in STRAIGHT_STREETS.items():
            write_straight_streets(count, addresses)
            compare(name, old, new)
        rng = random.Random(1)
        region.write_inputs(rng, region.make_region(rng, 2000))
        compare("made-up region", old, new)


main()
