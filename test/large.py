#!/usr/bin/env python3
"""Converts a large plan with the built program, $PROGRAM, and checks every run of its output.

The optional argument is the number of phones. Each has 1,000 runs before exclusions.
"""
import itertools
import json
import os
import random
import subprocess
import sys
import time

AXES = ["devices", "systems", "languages", "orientations"]
phone_count = int(sys.argv[1]) if len(sys.argv) > 1 else 200
rng = random.Random(1)

base = {
    "devices": [f"phone-{n}" for n in range(phone_count)],
    "systems": [str(n) for n in range(10)],
    "languages": [f"language-{n}" for n in range(50)],
    "orientations": ["portrait", "landscape"],
}
exclusions = [
    {axis: rng.sample(base[axis], 1) for axis in rng.sample(AXES, 3)} for _ in range(phone_count)
]

# Phones come in families of four, and the family is essential. The lab has the first two of each
# family, and none of the last.
phones = {
    name: {"properties": {"family": n // 4, "screen": n}} for n, name in enumerate(base["devices"])
}
available = [n for n in range(phone_count - 4) if n % 4 < 2]
lab = {f"phone-{n}": {"systems": base["systems"], **phones[f"phone-{n}"]} for n in available}

with open("plan.json", "w") as file:
    rules = {"essential": ["family"], "prefer": [{"nearest": "screen"}]}
    matrix = {"name": "all", **base, "exclude": exclusions}
    json.dump({"phones": phones, "rules": rules, "matrices": [matrix]}, file)
with open("lab.json", "w") as file:
    json.dump({"phones": lab}, file)

started = time.monotonic()
done = subprocess.run(
    [os.environ["PROGRAM"], "plan.json", "lab.json", "--out", "grids.json"],
    capture_output=True,
    text=True,
)
summary = done.stderr.partition("\n")[0]
print(f"{summary}, in {time.monotonic() - started:.1f} s")
assert done.returncode == 1, done.stderr


def runs(lists):
    return itertools.product(*(lists.get(axis, base[axis]) for axis in AXES))


excluded = {run for exclusion in exclusions for run in runs(exclusion)}
expected, lost = set(), 0
for device, *rest in set(runs(base)) - excluded:
    first = phones[device]["properties"]["family"] * 4
    choices = [(name, *rest) for name in (device, f"phone-{first + 1}", f"phone-{first}")]
    allowed = [run for run in choices if run[0] in lab and run not in excluded]
    expected.update(allowed[:1])
    lost += not allowed

with open("grids.json") as file:
    grids = json.load(file)["plans"][0]["grids"]
assert sorted(run for grid in grids for run in runs(grid)) == sorted(expected)
assert f" {lost:,} lost)" in summary
assert len(grids) < len(expected) / 100
