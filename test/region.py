#!/usr/bin/env python3
"""Runs the built program on a made-up region, and audits its files as the customer would.

The audit shares nothing with the program. It reads the files, and does its own geometry in floats.
An argument sets the number of streets, which have about 125 addresses each.
"""
import csv
import math
import os
import random
import re
import subprocess
import sys
import time
import unicodedata
from collections import defaultdict, namedtuple

ALLOWED = 50
ROUNDING = 0.005  # The program rounds points to the millimetre, and this script doesn't.
LOCALITIES = ["Ash", "Birch", "Sainte-Cécile"]

# `key` is "locality/name". The lines run one after another, whichever way the file draws them.
Street = namedtuple("Street", "key lines is_reversed houses is_gentle")
Stop = namedtuple("Stop", "piece line side point along")


def length(line):
    return sum(map(math.dist, line, line[1:]))


def place(line, along, left=0):
    """The point that far along the line, and that far to its left."""
    for a, b in zip(line, line[1:]):
        size = math.dist(a, b)
        if along <= size or b is line[-1]:
            dx, dy = (b[0] - a[0]) / size, (b[1] - a[1]) / size
            return a[0] + dx * along - dy * left, a[1] + dy * along + dx * left
        along -= size


def nearest(line, point):
    """The distance to a gently curved line, and the point's side of it."""
    found = []
    for a, b in zip(line, line[1:]):
        dx, dy, px, py = b[0] - a[0], b[1] - a[1], point[0] - a[0], point[1] - a[1]
        share = min(max((px * dx + py * dy) / (dx * dx + dy * dy), 0), 1)
        side = "left" if dx * py > dy * px else "right"
        found.append((math.hypot(px - share * dx, py - share * dy), side))
    return min(found)


def cross(a, b, c):
    return (b[0] - a[0]) * (c[1] - a[1]) - (b[1] - a[1]) * (c[0] - a[0])


def frontage(line, point):
    """The distance to any line, how far along it the nearest place is, and the point's side.

    A point that's nearest to a bend is on the outside of the turn, however sharp that is.
    """
    best, reached = (math.inf,), 0
    for index, (a, b) in enumerate(zip(line, line[1:])):
        dx, dy, size = b[0] - a[0], b[1] - a[1], math.dist(a, b)
        ahead = min(max(((point[0] - a[0]) * dx + (point[1] - a[1]) * dy) / size, 0), size)
        distance = math.dist(point, (a[0] + dx * ahead / size, a[1] + dy * ahead / size))
        if distance < best[0]:
            corner = index if ahead == 0 else index + 1 if ahead == size else 0
            at_bend = 0 < corner < len(line) - 1
            left = -cross(*line[corner - 1:corner + 2]) if at_bend else cross(a, b, point)
            best = (distance, reached + ahead, left > 0)
        reached += size
    return best


def locate(street, segment, house):
    """Checks that the house is nearest to this segment, and returns its place and side on it."""
    index = int(segment.removeprefix(f"{street.key}/"))

    # The longest street runs nearly straight, so its distant segments are left out for speed.
    nearby = street.lines[max(index - 8, 0):index + 9]
    joined = nearby[0][:1] + [point for line in nearby for point in line[1:]]
    distance, _, is_left = frontage(joined, house)
    own_distance, along, _ = frontage(street.lines[index], house)
    assert own_distance <= distance + 1e-6, f"{segment} isn't the nearest to {house}"
    if street.is_reversed[index]:
        along, is_left = length(street.lines[index]) - along, not is_left
    return along, "left" if is_left else "right", distance


def make_street(rng, key, segment_count, longest, sharpest=0.3):
    """Curved segments, drawn either way, with uneven spacing, gaps and some misplaced houses."""
    point = (rng.uniform(4e5, 4.5e5), rng.uniform(5.4e6, 5.45e6))
    heading = rng.uniform(0, math.tau)
    lines, is_reversed, houses, numbers = [], [], [], [1, 2]
    for _ in range(segment_count):
        line = [point]
        for _ in range(rng.randint(1, longest)):
            turned, step = heading + rng.uniform(-sharpest, sharpest), rng.uniform(40, 120)
            point = (round(point[0] + step * math.cos(turned), 2),
                     round(point[1] + step * math.sin(turned), 2))
            line.append(point)
        for side, sign in enumerate([1, -1]):
            along, spacing, end = rng.uniform(2, 15), rng.choice([8, 15, 25]), length(line)
            while along < end:
                left = sign * rng.uniform(6, 25) * rng.choices([1, -1, 9], [98, 1, 1])[0]
                label = f"{numbers[side]}{'A' if rng.random() < 0.01 else ''}"
                spot = place(line, rng.uniform(0, end) if rng.random() < 0.01 else along, left)
                houses.append((label, (round(spot[0], 2), round(spot[1], 2))))
                numbers[side] += rng.choices([2, 4], [9, 1])[0]
                if rng.random() < 0.05:
                    spacing = rng.choice([8, 15, 25, 90])
                along += spacing * rng.uniform(0.7, 1.3)
        lines.append(line)
        is_reversed.append(rng.random() >= 0.5)
    return Street(key, lines, is_reversed, houses, sharpest <= 0.3)


def respell(rng, name):
    decomposed = unicodedata.normalize("NFD", name)
    return rng.choice([name, name.upper(), decomposed.lower(), f" {name.replace(' ', '  ')} "])


def write_inputs(rng, streets):
    """Writes the addresses in no order, respelled, and a few twice. Returns how many those are."""
    with open("streets.csv", "w", encoding="utf-8") as file:
        file.write("id,locality,street,geometry\n")
        for street in streets:
            for index, line in enumerate(street.lines):
                drawn = line[::-1] if street.is_reversed[index] else line
                pairs = ", ".join(f"{x} {y}" for x, y in drawn)
                names = street.key.replace("/", ",")
                file.write(f'{street.key}/{index},{names},"LINESTRING ({pairs})"\n')

    rows = [(street.key, house) for street in streets for house in street.houses]
    repeats = rng.sample(rows, len(rows) // 100)
    rows += repeats
    rng.shuffle(rows)
    with open("addresses.csv", "w", encoding="utf-8") as file:
        file.write("locality,street,number,x,y\n")
        for key, (label, (x, y)) in rows:
            locality, name = (respell(rng, part) for part in key.split("/"))
            file.write(f"{locality},{name},{label},{x},{y}\n")
    return len(repeats)


def read_by_street(name):
    rows = defaultdict(list)
    with open(f"out/{name}.csv", encoding="utf-8") as file:
        for row in csv.DictReader(file):
            rows[f"{row['locality']}/{row['street']}"].append(row)
    return rows


def audit_exception(street, row, house, stop):
    along, side, setback = locate(street, row["segment"], house)
    assert abs(along - float(row["along"])) <= ROUNDING and row["side"] == side, row
    is_on_segment = stop and stop.piece["segment"] == row["segment"]
    if is_on_segment and stop.side == side:
        error = max(math.dist(stop.point, house), abs(stop.along - along))
        assert error > ALLOWED - ROUNDING, f"a range serves {row}"

    if not row["number"].isdigit():
        reason = "not_a_plain_number"
    elif is_on_segment and stop.side != side:
        reason = "wrong_side"
    elif setback > ALLOWED:
        reason = "far_from_street"
    else:
        reason = "wrong_place" if stop else "no_range"
    assert row["reason"] == reason, row


def audit_figures(summary, label, errors):
    line = next(line for line in summary.splitlines() if line.strip().startswith(label))
    shown = [float(metres) for metres in re.findall(r"([0-9.]+) m\b", line)]
    most = sorted(errors, reverse=True)[len(errors) // 20]
    for one, other in zip(shown, [sum(errors) / len(errors), most, max(errors)], strict=True):
        assert abs(one - other) <= 0.05 + ROUNDING, line


def audit(street, pieces, exception_rows, error_rows):
    """Checks one street, and returns how many nonexistent numbers its ranges imply."""
    real, stops, nonexistent, total_length = dict(street.houses), {}, 0, 0
    for piece in pieces:
        line = [tuple(map(float, pair.split())) for pair in piece["geometry"][12:-1].split(",")]
        size = length(line)
        total_length += size
        for side in ["left", "right"]:
            if piece[f"{side}_first"]:
                first, last = int(piece[f"{side}_first"]), int(piece[f"{side}_last"])
                step = 1 if (last - first) % 2 else 2
                numbers = range(min(first, last), max(first, last) + 1, step)
                for number in numbers:
                    assert str(number) not in stops, f"{number} is claimed twice: {piece}"
                    share = 0.5 if first == last else (number - first) / (last - first)
                    along = float(piece["start"]) + size * share
                    stops[str(number)] = Stop(piece, line, side, place(line, size * share), along)
                missing = sum(str(number) not in real for number in numbers)
                assert missing == int(piece[f"{side}_nonexistent"]), piece
                nonexistent += missing
    lost = total_length - sum(map(length, street.lines))
    assert abs(lost) < ROUNDING * len(pieces), "pieces are lost"

    listed = [row["number"] for row in exception_rows + error_rows]
    assert sorted(listed) == sorted(real), "each address has to be listed exactly once"
    for row in exception_rows:
        assert (float(row["x"]), float(row["y"])) == real[row["number"]], row
        audit_exception(street, row, real[row["number"]], stops.get(row["number"]))
    for row in error_rows:
        house, (piece, line, side, stop, stop_along) = real[row["number"]], stops[row["number"]]
        assert (row["segment"], row["part"], row["side"]) == (piece["segment"], piece["part"], side)
        assert not street.is_gentle or nearest(line, house)[1] == side, row
        along, true_side, _ = locate(street, row["segment"], house)
        assert side == true_side, row
        assert abs(stop_along - along) <= ALLOWED + ROUNDING, row
        assert abs(abs(stop_along - along) - float(row["error_along"])) <= ROUNDING, row
        assert math.dist(stop, (float(row["x"]), float(row["y"]))) <= ROUNDING, row
        assert math.dist(stop, house) <= ALLOWED + ROUNDING, row
        assert abs(math.dist(stop, house) - float(row["error"])) <= ROUNDING, row
    return nonexistent


def main():
    rng = random.Random(1)
    count = int(sys.argv[1]) if len(sys.argv) > 1 else 1000
    keys = [f"{LOCALITIES[n % 3]}/Street {n // 3}" for n in range(count)]
    streets = [make_street(rng, key, rng.randint(1, 9), 4) for key in keys]
    streets.append(make_street(rng, "Ash/Many Blocks", 400, 4))
    streets.append(make_street(rng, "Ash/Long Segments", 3, 300))
    for n in range(count // 25):
        streets.append(make_street(rng, f"Birch/Switchback {n}", 6, 4, sharpest=math.pi))
    repeats = write_inputs(rng, streets)

    began = time.monotonic()
    command = [os.environ["PROGRAM"], "streets.csv", "addresses.csv", "--out", "out"]
    summary = subprocess.run(command, check=True, stdout=subprocess.PIPE, text=True).stdout
    print(f"{summary}took {time.monotonic() - began:.1f} s")

    tables = [read_by_street(name) for name in ["ranges", "exceptions", "errors"]]
    assert all(rows.keys() <= {street.key for street in streets} for rows in tables)
    nonexistent = sum(audit(street, *(rows[street.key] for rows in tables)) for street in streets)
    assert f" nonexistent numbers {nonexistent:,} " in " ".join(summary.split())
    assert f" repeated rows left out {repeats:,} " in " ".join(summary.split())
    for label, column in [("position error", "error"), ("along the street", "error_along")]:
        errors = [float(row[column]) for rows in tables[2].values() for row in rows]
        audit_figures(summary, label, errors)

    # All of the above would pass if every address were an exception. About 4% are made to be.
    pieces, exceptions, served = (sum(map(len, rows.values())) for rows in tables)
    assert exceptions < 0.06 * (served + exceptions), "too many exceptions"
    assert pieces < 0.08 * (served + exceptions), "too many pieces"


main()
