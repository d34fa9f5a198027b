#!/usr/bin/env python3
"""Converts a large plan whose systems the lab mostly lacks, and checks every run of its output.

The optional argument is the number of phones. Each has 1,000 runs.
"""
import itertools
import json
import os
import subprocess
import sys
import time

AXES = ["devices", "systems", "languages", "orientations"]
phone_count = int(sys.argv[1]) if len(sys.argv) > 1 else 200
majors = range(10, 20)

base = {
    "devices": [f"phone-{n}" for n in range(phone_count)],
    "systems": [f"{major}.9" for major in majors],
    "languages": [f"language-{n}" for n in range(50)],
    "orientations": ["portrait", "landscape"],
}

# Every phone qualifies for every other, and the lab has every second one. It has 10.9, and for the
# rest it has a newer and an older version. 11.9 is exact.
releases = ["10.9"] + [f"{major}.{minor}" for major in majors for minor in (8, 10)]
lab = {name: {"systems": releases} for name in base["devices"][::2]}
exclusions = [
    {"systems": [f"{major}.10" for major in majors], "languages": ["language-0", "language-1"]},
    {"systems": [f"{major}.8" for major in majors], "languages": ["language-0"]},
]

with open("plan.json", "w") as file:
    phones = {name: {"properties": {}} for name in base["devices"]}
    rules = {"systems": {"same_major": True}}
    matrix = {"name": "all", **base, "exclude": exclusions, "exact_systems": ["11.9"]}
    json.dump({"phones": phones, "rules": rules, "matrices": [matrix]}, file)
with open("lab.json", "w") as file:
    json.dump({"phones": lab}, file)

started = time.monotonic()
done = subprocess.run(
    [os.environ["PROGRAM"], "plan.json", "lab.json"], capture_output=True, text=True
)
summary = done.stderr.partition("\n")[0]
print(f"{summary}, in {time.monotonic() - started:.1f} s")
assert done.returncode == 1, done.stderr


def runs(lists):
    return itertools.product(*(lists[axis] for axis in AXES))


expected, lost = set(), 0
for device, system, language, orientation in runs(base):
    if system == "11.9" or (system != "10.9" and language == "language-0"):
        lost += 1
        continue
    if system != "10.9":
        system = system[:-1] + ("8" if language == "language-1" else "10")
    expected.add((device if device in lab else "phone-0", system, language, orientation))

grids = json.loads(done.stdout)["plans"][0]["grids"]
assert sorted(run for grid in grids for run in runs(grid)) == sorted(expected)
assert f" {lost:,} lost)" in summary
assert "phone-1 / 12.9 -> phone-0 / 12.10: 96 of 100 runs, 96 merged with" in done.stderr
assert "misspelled?):\n    systems" not in done.stderr
