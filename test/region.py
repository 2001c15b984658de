#!/usr/bin/env python3
"""Runs the built program on a made-up region, and audits its files as the customer would.

The audit shares nothing with the program. It reads the files, and does its own geometry in floats.
An argument sets the number of streets, which have about 125 addresses each.
"""
import csv
import math
import os
import random
import subprocess
import sys
import time
from collections import defaultdict

ALLOWED = 50
ROUNDING = 0.005  # The program rounds points to the millimetre, and this script doesn't.


def length(line):
    return sum(map(math.dist, line, line[1:]))


def place(line, along, left=0):
    """The point that far along the line, and that far to its left."""
    for a, b in zip(line, line[1:]):
        size = math.dist(a, b)
        if along <= size or b is line[-1]:
            dx, dy = (b[0] - a[0]) / size, (b[1] - a[1]) / size
            return a[0] + dx * along - dy * left, a[1] + dy * along + dx * left
        along -= size


def nearest(line, point):
    """The distance to a gently curved line, and the point's side of it."""
    found = []
    for a, b in zip(line, line[1:]):
        dx, dy, px, py = b[0] - a[0], b[1] - a[1], point[0] - a[0], point[1] - a[1]
        share = min(max((px * dx + py * dy) / (dx * dx + dy * dy), 0), 1)
        side = "left" if dx * py > dy * px else "right"
        found.append((math.hypot(px - share * dx, py - share * dy), side))
    return min(found)


def make_street(rng, segment_count, longest):
    """Curved segments, drawn either way, with uneven spacing, gaps and some misplaced houses."""
    point = (rng.uniform(4e5, 4.5e5), rng.uniform(5.4e6, 5.45e6))
    heading = rng.uniform(0, math.tau)
    lines, houses, numbers = [], [], [1, 2]
    for _ in range(segment_count):
        line = [point]
        for _ in range(rng.randint(1, longest)):
            turned, step = heading + rng.uniform(-0.3, 0.3), rng.uniform(40, 120)
            point = (round(point[0] + step * math.cos(turned), 2),
                     round(point[1] + step * math.sin(turned), 2))
            line.append(point)
        for side, sign in enumerate([1, -1]):
            along, spacing, end = rng.uniform(2, 15), rng.choice([8, 15, 25]), length(line)
            while along < end:
                left = sign * rng.uniform(6, 25) * rng.choices([1, -1, 9], [98, 1, 1])[0]
                label = f"{numbers[side]}{'A' if rng.random() < 0.01 else ''}"
                spot = place(line, rng.uniform(0, end) if rng.random() < 0.01 else along, left)
                houses.append((label, (round(spot[0], 2), round(spot[1], 2))))
                numbers[side] += rng.choices([2, 4], [9, 1])[0]
                if rng.random() < 0.05:
                    spacing = rng.choice([8, 15, 25, 90])
                along += spacing * rng.uniform(0.7, 1.3)
        lines.append(line if rng.random() < 0.5 else line[::-1])
    return lines, houses


def write_inputs(streets):
    with open("streets.csv", "w") as segments, open("addresses.csv", "w") as addresses:
        segments.write("id,street,geometry\n")
        addresses.write("street,number,x,y\n")
        for name, (lines, houses) in streets.items():
            for index, line in enumerate(lines):
                pairs = ", ".join(f"{x} {y}" for x, y in line)
                segments.write(f'{name}/{index},{name},"LINESTRING ({pairs})"\n')
            addresses.writelines(f"{name},{label},{x},{y}\n" for label, (x, y) in houses)


def read_by_street(name):
    rows = defaultdict(list)
    with open(f"out/{name}.csv") as file:
        for row in csv.DictReader(file):
            rows[row["street"]].append(row)
    return rows


def audit(lines, houses, pieces, exception_rows, error_rows):
    """Checks one street, and returns how many nonexistent numbers its ranges imply."""
    real, stops, nonexistent, total_length = dict(houses), {}, 0, 0
    for piece in pieces:
        line = [tuple(map(float, pair.split())) for pair in piece["geometry"][12:-1].split(",")]
        size = length(line)
        total_length += size
        for side in ["left", "right"]:
            if piece[f"{side}_first"]:
                first, last = int(piece[f"{side}_first"]), int(piece[f"{side}_last"])
                step = 1 if (last - first) % 2 else 2
                numbers = range(min(first, last), max(first, last) + 1, step)
                for number in numbers:
                    assert str(number) not in stops, f"{number} is claimed twice: {piece}"
                    share = 0.5 if first == last else (number - first) / (last - first)
                    stops[str(number)] = (piece, line, side, place(line, size * share))
                missing = sum(str(number) not in real for number in numbers)
                assert missing == int(piece[f"{side}_nonexistent"]), piece
                nonexistent += missing
    assert abs(total_length - sum(map(length, lines))) < ROUNDING * len(pieces), "pieces are lost"

    listed = [row["number"] for row in exception_rows + error_rows]
    assert sorted(listed) == sorted(real), "each address has to be listed exactly once"
    for row in exception_rows:
        assert (float(row["x"]), float(row["y"])) == real[row["number"]], row
    for row in error_rows:
        house, (piece, line, side, stop) = real[row["number"]], stops[row["number"]]
        assert (row["segment"], row["part"], row["side"]) == (piece["segment"], piece["part"], side)
        assert nearest(line, house)[1] == side, row
        assert math.dist(stop, house) <= ALLOWED + ROUNDING, row
        assert abs(math.dist(stop, house) - float(row["error"])) <= ROUNDING, row
    return nonexistent


def main():
    rng = random.Random(1)
    count = int(sys.argv[1]) if len(sys.argv) > 1 else 1000
    streets = {f"Street {n}": make_street(rng, rng.randint(1, 9), 4) for n in range(count)}
    streets["Many Blocks"] = make_street(rng, 400, 4)
    streets["Long Segments"] = make_street(rng, 3, 300)
    write_inputs(streets)

    began = time.monotonic()
    command = [os.environ["PROGRAM"], "streets.csv", "addresses.csv", "--out", "out"]
    summary = subprocess.run(command, check=True, stdout=subprocess.PIPE, text=True).stdout
    print(f"{summary}took {time.monotonic() - began:.1f} s")

    tables = [read_by_street(name) for name in ["ranges", "exceptions", "errors"]]
    nonexistent = sum(audit(*streets[name], *(rows[name] for rows in tables)) for name in streets)
    assert f" nonexistent numbers {nonexistent:,} " in " ".join(summary.split())

    # All of the above would pass if every address were an exception. About 4% are made to be.
    pieces, exceptions, served = (sum(map(len, rows.values())) for rows in tables)
    assert exceptions < 0.06 * (served + exceptions), "too many exceptions"
    assert pieces < 0.08 * (served + exceptions), "too many pieces"


main()
