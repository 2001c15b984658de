#!/usr/bin/env python3
"""Runs the built program on a network with half a million unnamed segments in one locality.

They're all gathered as one street, so any work for each pair of them would take minutes.
"""
import os
import subprocess

COUNT = 500_000

lines = [f'"LINESTRING ({x} 1000, {x} 1100)"' for x in range(1000, 1000 + COUNT)]
with open("streets.csv", "w") as file:
    file.write("id,street,geometry\n")
    file.writelines(f"r{index},,{line}\n" for index, line in enumerate(lines))
with open("addresses.csv", "w") as file:
    file.write("street,number,x,y\n")

command = [os.environ["PROGRAM"], "streets.csv", "addresses.csv", "--out", "out"]
subprocess.run(command, check=True, timeout=60)
with open("out/ranges.csv") as file:
    rows = file.read().splitlines()[1:]
assert rows == [f",,r{index},1,0,100,,,,,,,,,{line}" for index, line in enumerate(lines)]
