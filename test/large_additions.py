#!/usr/bin/env python3
"""Converts a large plan whose written grids have a hole and an overlap, and checks every run.

The optional argument is the number of phones. Each has 960 runs on average.
"""
from harness import AXES, convert, phone_count, runs


# Each name stands for a family of values.
def grid(*axes):
    return {
        axis: [f"{name}-{n}" for name in names.split() for n in range(size)]
        for axis, names, size in zip(AXES, axes, [phone_count // 5, 5, 20, 2])
    }


base = grid("b c d", "12 14 15", "de", "p")
additions = [
    grid("b d f", "15", "ja", "p"),
    grid("b d", "15", "de ja", "p"),
    grid("e f", "13 14", "de en ja", "p"),
]
hole = grid("b", "12", "de", "p")
lab = grid("b c d e f", "12 13 14 15")

phones = {name: {"properties": {}} for name in lab["devices"]}
matrix = {"name": "all", **base, "add": additions, "exclude": [hole]}
lab_phones = {name: {"systems": lab["systems"]} for name in lab["devices"]}
result = convert({"phones": phones, "matrices": [matrix]}, lab_phones, exit_code=0)

expected = set(runs(base, *additions)) - set(runs(hole))
assert sorted(runs(*result.grids)) == sorted(expected)
assert len(result.grids) == 4
