#!/usr/bin/env python3
"""Runs the built program on a made-up region, and audits its files as the customer would.

The audit shares nothing with the program. It reads the files, and does its own geometry in floats.
An argument sets the number of streets, which have about 125 addresses each. A second run has some
of those streets, and as many in the country, with gates and limits of their own. A third has the
second's town streets, with --drop-letters.
"""
import csv
import math
import os
import random
import re
import subprocess
import sys
import time
import unicodedata
from collections import defaultdict, namedtuple

ALLOWED = 50
COUNTRY, COUNTRY_ERROR, COUNTRY_SETBACK = "Long Vale", 60, 150
ROUNDING = 0.005  # The program rounds points to the millimetre, and this script doesn't.
LOCALITIES = ["Ash", "Birch", "Sainte-Cécile"]

# `key` is "locality/name". The lines run one after another, whichever way the file draws them.
# `gates` is by house number.
Street = namedtuple("Street", "key lines is_reversed houses is_gentle gates", defaults=[{}])
Stop = namedtuple("Stop", "piece line side point along")


def length(line):
    return sum(map(math.dist, line, line[1:]))


def place(line, along, left=0):
    """The point that far along the line, and that far to its left."""
    for a, b in zip(line, line[1:]):
        size = math.dist(a, b)
        if along <= size or b is line[-1]:
            dx, dy = (b[0] - a[0]) / size, (b[1] - a[1]) / size
            return a[0] + dx * along - dy * left, a[1] + dy * along + dx * left
        along -= size


def nearest(line, point):
    """The distance to a gently curved line, and the point's side of it."""
    found = []
    for a, b in zip(line, line[1:]):
        dx, dy, px, py = b[0] - a[0], b[1] - a[1], point[0] - a[0], point[1] - a[1]
        share = min(max((px * dx + py * dy) / (dx * dx + dy * dy), 0), 1)
        side = "left" if dx * py > dy * px else "right"
        found.append((math.hypot(px - share * dx, py - share * dy), side))
    return min(found)


def cross(a, b, c):
    return (b[0] - a[0]) * (c[1] - a[1]) - (b[1] - a[1]) * (c[0] - a[0])


def frontage(line, point):
    """The distance to any line, how far along it the nearest place is, and the point's side.

    A point that's nearest to a bend is on the outside of the turn, however sharp that is.
    """
    best, reached = (math.inf,), 0
    for index, (a, b) in enumerate(zip(line, line[1:])):
        dx, dy, size = b[0] - a[0], b[1] - a[1], math.dist(a, b)
        ahead = min(max(((point[0] - a[0]) * dx + (point[1] - a[1]) * dy) / size, 0), size)
        distance = math.dist(point, (a[0] + dx * ahead / size, a[1] + dy * ahead / size))
        if distance < best[0]:
            corner = index if ahead == 0 else index + 1 if ahead == size else 0
            at_bend = 0 < corner < len(line) - 1
            left = -cross(*line[corner - 1:corner + 2]) if at_bend else cross(a, b, point)
            best = (distance, reached + ahead, left > 0)
        reached += size
    return best


def locate(street, segment, house):
    """Checks that the house is nearest to this segment, and returns its place and side on it."""
    index = int(segment.removeprefix(f"{street.key}/"))

    # The longest street runs nearly straight, so its distant segments are left out for speed.
    nearby = street.lines[max(index - 8, 0):index + 9]
    joined = nearby[0][:1] + [point for line in nearby for point in line[1:]]
    distance, _, is_left = frontage(joined, house)
    own_distance, along, _ = frontage(street.lines[index], house)
    assert own_distance <= distance + 1e-6, f"{segment} isn't the nearest to {house}"
    if street.is_reversed[index]:
        along, is_left = length(street.lines[index]) - along, not is_left
    return along, "left" if is_left else "right", distance


def attach(street, segment, number, house):
    """Like `locate`, but at any gate, and with all the sides that would be right."""
    gate = street.gates.get(number)
    along, side, setback = locate(street, segment, gate or house)
    if not gate or setback > 1:
        return along, {side}, setback

    distances = [frontage(line, house)[0] for line in street.lines]
    closest = [f"{street.key}/{n}" for n, d in enumerate(distances) if d <= min(distances) + 1e-6]
    sides = {locate(street, segment, house)[1] if other == segment else "" for other in closest}
    return along, sides, setback


def is_country(street):
    return street.key.startswith(COUNTRY)


def excess(street, straight, along, setback):
    """How far a stop is beyond its street's limits. It's negative if it's well within them."""
    if is_country(street):
        return max(along - COUNTRY_ERROR, setback - COUNTRY_SETBACK)
    return max(straight, along) - ALLOWED


def make_street(rng, key, segment_count, longest, sharpest=0.3):
    """Curved segments, drawn either way, with uneven spacing, gaps and some misplaced houses."""
    point = (rng.uniform(4e5, 4.5e5), rng.uniform(5.4e6, 5.45e6))
    heading = rng.uniform(0, math.tau)
    lines, is_reversed, houses, numbers = [], [], [], [1, 2]
    for _ in range(segment_count):
        line = [point]
        for _ in range(rng.randint(1, longest)):
            turned, step = heading + rng.uniform(-sharpest, sharpest), rng.uniform(40, 120)
            point = (round(point[0] + step * math.cos(turned), 2),
                     round(point[1] + step * math.sin(turned), 2))
            line.append(point)
        for side, sign in enumerate([1, -1]):
            along, spacing, end = rng.uniform(2, 15), rng.choice([8, 15, 25]), length(line)
            while along < end:
                left = sign * rng.uniform(6, 25) * rng.choices([1, -1, 9], [98, 1, 1])[0]
                label = f"{numbers[side]}{'A' if rng.random() < 0.01 else ''}"
                spot = place(line, rng.uniform(0, end) if rng.random() < 0.01 else along, left)
                houses.append((label, (round(spot[0], 2), round(spot[1], 2))))
                numbers[side] += rng.choices([2, 4], [9, 1])[0]
                if rng.random() < 0.05:
                    spacing = rng.choice([8, 15, 25, 90])
                along += spacing * rng.uniform(0.7, 1.3)
        lines.append(line)
        is_reversed.append(rng.random() >= 0.5)
    return Street(key, lines, is_reversed, houses, sharpest <= 0.3)


def make_country_road(rng, key):
    """The farms stand 15 to 140 m back. Half have a gate, which may be on the centre line."""
    road = make_street(rng, key, rng.randint(1, 9), 12, sharpest=0.1)
    farms, gates, numbers = [], {}, [1, 2]
    for line in road.lines:
        for side, sign in enumerate([1, -1]):
            count = int(length(line) / rng.choice([30, 60, 120]))
            for index in range(count):
                label = str(numbers[side])
                along = length(line) * (index + rng.uniform(0.3, 0.7)) / count
                back = sign * rng.uniform(15, 140) * rng.choices([1, -1, 9], [98, 1, 1])[0]
                if rng.random() < 0.5:
                    gate = place(line, along, rng.choice([0, -0.5 * sign, 5 * sign]))
                    gates[label] = (round(gate[0], 2), round(gate[1], 2))
                    along = rng.uniform(0, length(line))
                farms.append((label, tuple(round(value, 2) for value in place(line, along, back))))
                numbers[side] += 2
    return road._replace(houses=farms, gates=gates, is_gentle=False)


def respell(rng, name):
    decomposed = unicodedata.normalize("NFD", name)
    return rng.choice([name, name.upper(), decomposed.lower(), f" {name.replace(' ', '  ')} "])


def write_inputs(rng, streets):
    """Writes the addresses in no order, respelled, and a few twice. Returns how many those are."""
    with open("streets.csv", "w", encoding="utf-8") as file:
        file.write("id,locality,street,geometry\n")
        for street in streets:
            for index, line in enumerate(street.lines):
                drawn = line[::-1] if street.is_reversed[index] else line
                pairs = ", ".join(f"{x} {y}" for x, y in drawn)
                names = street.key.replace("/", ",")
                file.write(f'{street.key}/{index},{names},"LINESTRING ({pairs})"\n')

    has_gates = any(street.gates for street in streets)
    rows = [(street, house) for street in streets for house in street.houses]
    repeats = rng.sample(rows, len(rows) // 100)
    rows += repeats
    rng.shuffle(rows)
    with open("addresses.csv", "w", encoding="utf-8") as file:
        file.write(f"locality,street,number,x,y{',gate_x,gate_y' if has_gates else ''}\n")
        for street, (label, (x, y)) in rows:
            locality, name = (respell(rng, part) for part in street.key.split("/"))
            gate = ",{},{}".format(*street.gates.get(label, ("", ""))) if has_gates else ""
            file.write(f"{locality},{name},{label},{x},{y}{gate}\n")
    return len(repeats)


def read_by_street(out, name):
    rows = defaultdict(list)
    with open(f"{out}/{name}.csv", encoding="utf-8") as file:
        for row in csv.DictReader(file):
            rows[f"{row['locality']}/{row['street']}"].append(row)
    return rows


def audit_exception(street, row, house, stop):
    along, sides, setback = attach(street, row["segment"], row["number"], house)
    side, gate = row["side"], street.gates.get(row["number"])
    assert abs(along - float(row["along"])) <= ROUNDING and side in sides, row
    written = tuple(float(row[name]) for name in ["gate_x", "gate_y"] if row.get(name))
    assert written == (gate or ()), row
    is_on_segment = stop and stop.piece["segment"] == row["segment"]
    if is_on_segment and stop.side == side:
        errors = math.dist(stop.point, gate or house), abs(stop.along - along)
        assert excess(street, *errors, setback) > -ROUNDING, f"a range serves {row}"

    if not row["number"].isdigit():
        reason = "not_a_plain_number"
    elif not side:
        reason = "no_side"
    elif is_on_segment and stop.side != side:
        reason = "wrong_side"
    elif setback > (COUNTRY_SETBACK if is_country(street) else ALLOWED):
        reason = "far_from_street"
    else:
        reason = "wrong_place" if stop else "no_range"
    assert row["reason"] == reason, row


def audit_figures(summary, label, errors):
    line = next(line for line in summary.splitlines() if line.strip().startswith(label))
    shown = [float(metres) for metres in re.findall(r"([0-9.]+) m\b", line)]
    most = sorted(errors, reverse=True)[len(errors) // 20]
    for one, other in zip(shown, [sum(errors) / len(errors), most, max(errors)], strict=True):
        assert abs(one - other) <= 0.05 + ROUNDING, line


def audit(street, drops_letters, pieces, exception_rows, error_rows):
    """Checks one street, and returns how many nonexistent numbers its ranges imply."""
    real, stops, nonexistent, total_length = dict(street.houses), {}, 0, 0
    for piece in pieces:
        line = [tuple(map(float, pair.split())) for pair in piece["geometry"][12:-1].split(",")]
        size = length(line)
        total_length += size
        for side in ["left", "right"]:
            if piece[f"{side}_first"]:
                first, last = int(piece[f"{side}_first"]), int(piece[f"{side}_last"])
                step = 1 if (last - first) % 2 else 2
                numbers = range(min(first, last), max(first, last) + 1, step)
                for number in numbers:
                    assert str(number) not in stops, f"{number} is claimed twice: {piece}"
                    share = 0.5 if first == last else (number - first) / (last - first)
                    along = float(piece["start"]) + size * share
                    stops[str(number)] = Stop(piece, line, side, place(line, size * share), along)
                missing = sum(str(number) not in real for number in numbers)
                assert missing == int(piece[f"{side}_nonexistent"]), piece
                nonexistent += missing
    lost = total_length - sum(map(length, street.lines))
    assert abs(lost) < ROUNDING * len(pieces), "pieces are lost"

    if drops_letters:
        stops.update({f"{number}A": stop for number, stop in stops.items()})

    listed = [row["number"] for row in exception_rows + error_rows]
    assert sorted(listed) == sorted(real), "each address has to be listed exactly once"
    for row in exception_rows:
        assert (float(row["x"]), float(row["y"])) == real[row["number"]], row
        audit_exception(street, row, real[row["number"]], stops.get(row["number"]))
    for row in error_rows:
        house, (piece, line, side, stop, stop_along) = real[row["number"]], stops[row["number"]]
        assert (row["segment"], row["part"], row["side"]) == (piece["segment"], piece["part"], side)
        assert not street.is_gentle or nearest(line, house)[1] == side, row
        along, sides, setback = attach(street, row["segment"], row["number"], house)
        straight = math.dist(stop, street.gates.get(row["number"], house))
        assert side in sides, row
        assert excess(street, straight, abs(stop_along - along), setback) <= ROUNDING, row
        assert abs(abs(stop_along - along) - float(row["error_along"])) <= ROUNDING, row
        assert math.dist(stop, (float(row["x"]), float(row["y"]))) <= ROUNDING, row
        assert abs(straight - float(row["error"])) <= ROUNDING, row
    return nonexistent


def check_run(rng, streets, out, *options):
    repeats = write_inputs(rng, streets)

    began = time.monotonic()
    command = [os.environ["PROGRAM"], "streets.csv", "addresses.csv", "--out", out, *options]
    summary = subprocess.run(command, check=True, stdout=subprocess.PIPE, text=True).stdout
    print(f"{summary}took {time.monotonic() - began:.1f} s")

    tables = [read_by_street(out, name) for name in ["ranges", "exceptions", "errors"]]
    assert all(rows.keys() <= {street.key for street in streets} for rows in tables)
    drops_letters = "--drop-letters" in options
    nonexistent = sum(
        audit(street, drops_letters, *(rows[street.key] for rows in tables)) for street in streets)
    assert f" nonexistent numbers {nonexistent:,} " in " ".join(summary.split())
    assert f" repeated rows left out {repeats:,} " in " ".join(summary.split())
    for label, column in [("position error", "error"), ("along the street", "error_along")]:
        errors = [float(row[column]) for rows in tables[2].values() for row in rows]
        audit_figures(summary, label, errors)

    # All of the above would pass if every address were an exception. About 4% are made to be.
    pieces, exceptions, served = (sum(map(len, rows.values())) for rows in tables)
    assert exceptions < 0.06 * (served + exceptions), "too many exceptions"
    assert pieces < 0.08 * (served + exceptions), "too many pieces"


def make_region(rng, count):
    keys = [f"{LOCALITIES[n % 3]}/Street {n // 3}" for n in range(count)]
    streets = [make_street(rng, key, rng.randint(1, 9), 4) for key in keys]
    streets.append(make_street(rng, "Ash/Many Blocks", 400, 4))
    streets.append(make_street(rng, "Ash/Long Segments", 3, 300))
    for n in range(count // 25):
        streets.append(make_street(rng, f"Birch/Switchback {n}", 6, 4, sharpest=math.pi))
    return streets


def main():
    rng = random.Random(1)
    count = int(sys.argv[1]) if len(sys.argv) > 1 else 1000
    streets = make_region(rng, count)
    check_run(rng, streets, "out")

    with open("limits.csv", "w") as file:
        file.write(f"locality,max_error,max_setback\n{COUNTRY},{COUNTRY_ERROR},{COUNTRY_SETBACK}\n")
    roads = [make_country_road(rng, f"{COUNTRY}/Road {n}") for n in range(count // 4)]
    check_run(rng, streets[:count // 4] + roads, "mixed", "--limits", "limits.csv")
    check_run(rng, streets[:count // 4], "lettered", "--drop-letters")


if __name__ == "__main__":
    main()
