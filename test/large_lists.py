#!/usr/bin/env python3
"""Converts a large plan whose phones have long lists of replacements, and checks every run.

The optional argument is the number of phones. Each has 1,000 runs.
"""
import itertools
import json
import os
import random
import subprocess
import sys
import time

AXES = ["devices", "systems", "languages", "orientations"]
phone_count = int(sys.argv[1]) if len(sys.argv) > 1 else 200
rng = random.Random(1)

base = {
    "devices": [f"phone-{n}" for n in range(phone_count)],
    "systems": [str(n) for n in range(10)],
    "languages": [f"language-{n}" for n in range(50)],
    "orientations": ["portrait", "landscape"],
}

# Each phone lists half of the others, whether or not they're of its kind, which is essential.
phones = {}
for n, name in enumerate(base["devices"]):
    others = [other for other in base["devices"] if other != name]
    listed = rng.sample(others, phone_count // 2)
    phones[name] = {"properties": {"kind": n % 3}, "replace_with": listed}

# The lab has every second phone, with two systems each.
lab = {
    name: {"systems": rng.sample(base["systems"], 2), "properties": phones[name]["properties"]}
    for name in base["devices"][::2]
}

with open("plan.json", "w") as file:
    rules = {"essential": ["kind"]}
    json.dump({"phones": phones, "rules": rules, "matrices": [{"name": "all", **base}]}, file)
with open("lab.json", "w") as file:
    json.dump({"phones": lab}, file)

started = time.monotonic()
done = subprocess.run(
    [os.environ["PROGRAM"], "plan.json", "lab.json"], capture_output=True, text=True
)
summary = done.stderr.partition("\n")[0]
print(f"{summary}, in {time.monotonic() - started:.1f} s")
assert done.returncode == 0, summary

expected, moves = set(), {}
for device, system in itertools.product(base["devices"], base["systems"]):
    chosen = next(
        name
        for name in [device, *phones[device]["replace_with"], *lab]
        if name in lab
        and system in lab[name]["systems"]
        and lab[name]["properties"] == phones[device]["properties"]
    )
    expected.update(itertools.product([chosen], [system], base["languages"], base["orientations"]))
    if chosen != device:
        moves[device, chosen] = moves.get((device, chosen), 0) + 100

grids = json.loads(done.stdout)["plans"][0]["grids"]
written = (run for grid in grids for run in itertools.product(*(grid[axis] for axis in AXES)))
assert sorted(written) == sorted(expected)

# Most runs merge, so the grids alone wouldn't show which phone got them.
lines = done.stderr.splitlines()
assert sorted(line.partition(" of ")[0].strip() for line in lines if " -> " in line) == sorted(
    f"{device} -> {chosen}: {count:,}" for (device, chosen), count in moves.items()
)
assert [line for line in lines if line.startswith("warning")] == [
    f"warning: the lab has no {name} to replace {device}"
    for device in sorted(phones)
    for name in sorted(phones[device]["replace_with"])
    if name not in lab
] + [
    f"warning: {device} can't be replaced by {name}, which doesn't match kind"
    for device in sorted(phones)
    for name in sorted(phones[device]["replace_with"])
    if name in lab and lab[name]["properties"] != phones[device]["properties"]
]
