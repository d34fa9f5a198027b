#!/usr/bin/env python3
"""Converts a large plan whose phones have long lists of replacements, and checks every run.

The optional argument is the number of phones. Each has 1,000 runs.
"""
import itertools
import random

from harness import convert, large_grid, phone_count, runs

rng = random.Random(1)
base = large_grid([str(n) for n in range(10)])

# Each phone lists half of the others, whether or not they're of its kind, which is essential.
phones = {}
for n, name in enumerate(base["devices"]):
    others = [other for other in base["devices"] if other != name]
    listed = rng.sample(others, phone_count // 2)
    phones[name] = {"properties": {"kind": n % 3}, "replace_with": listed}

# The lab has every second phone, with two systems each.
lab = {
    name: {"systems": rng.sample(base["systems"], 2), "properties": phones[name]["properties"]}
    for name in base["devices"][::2]
}

plan = {"phones": phones, "rules": {"essential": ["kind"]}, "matrices": [{"name": "all", **base}]}
result = convert(plan, lab, exit_code=0)

expected, moves = set(), {}
for device, system in itertools.product(base["devices"], base["systems"]):
    chosen = next(
        name
        for name in [device, *phones[device]["replace_with"], *lab]
        if name in lab
        and system in lab[name]["systems"]
        and lab[name]["properties"] == phones[device]["properties"]
    )
    expected.update(itertools.product([chosen], [system], base["languages"], base["orientations"]))
    if chosen != device:
        moves[device, chosen] = moves.get((device, chosen), 0) + 100

assert sorted(runs(*result.grids)) == sorted(expected)

# Most runs merge, so the grids alone wouldn't show which phone got them.
lines = result.report.splitlines()
assert sorted(line.partition(" of ")[0].strip() for line in lines if " -> " in line) == sorted(
    f"{device} -> {chosen}: {count:,}" for (device, chosen), count in moves.items()
)
assert [line for line in lines if line.startswith("warning")] == [
    f"warning: the lab has no {name} to replace {device}"
    for device in sorted(phones)
    for name in sorted(phones[device]["replace_with"])
    if name not in lab
] + [
    f"warning: {device} can't be replaced by {name}, which doesn't match kind"
    for device in sorted(phones)
    for name in sorted(phones[device]["replace_with"])
    if name in lab and lab[name]["properties"] != phones[device]["properties"]
]
