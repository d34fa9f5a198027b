#!/usr/bin/env python3
"""Converts a large plan whose written grids have a hole and an overlap, and checks every run.

The optional argument is the number of phones. Each has 960 runs on average.
"""
import itertools
import json
import os
import subprocess
import sys
import time

AXES = ["devices", "systems", "languages", "orientations"]
phone_count = int(sys.argv[1]) if len(sys.argv) > 1 else 200


# Each name stands for a family of values.
def grid(*axes):
    return {
        axis: [f"{name}-{n}" for name in names.split() for n in range(size)]
        for axis, names, size in zip(AXES, axes, [phone_count // 5, 5, 20, 2])
    }


def runs(lists):
    return itertools.product(*(lists[axis] for axis in AXES))


base = grid("b c d", "12 14 15", "de", "p")
additions = [
    grid("b d f", "15", "ja", "p"),
    grid("b d", "15", "de ja", "p"),
    grid("e f", "13 14", "de en ja", "p"),
]
hole = grid("b", "12", "de", "p")
lab = grid("b c d e f", "12 13 14 15")

with open("plan.json", "w") as file:
    phones = {name: {"properties": {}} for name in lab["devices"]}
    matrix = {"name": "all", **base, "add": additions, "exclude": [hole]}
    json.dump({"phones": phones, "matrices": [matrix]}, file)
with open("lab.json", "w") as file:
    json.dump({"phones": {name: {"systems": lab["systems"]} for name in lab["devices"]}}, file)

started = time.monotonic()
done = subprocess.run(
    [os.environ["PROGRAM"], "plan.json", "lab.json"], capture_output=True, text=True
)
summary = done.stderr.partition("\n")[0]
print(f"{summary}, in {time.monotonic() - started:.1f} s")
assert done.returncode == 0, summary

expected = {run for written in [base, *additions] for run in runs(written)} - set(runs(hole))
grids = json.loads(done.stdout)["plans"][0]["grids"]
assert sorted(run for found in grids for run in runs(found)) == sorted(expected)
assert len(grids) == 4
