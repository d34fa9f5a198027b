#!/usr/bin/env python3
"""Converts a large plan whose systems the lab mostly lacks, and checks every run of its output.

The optional argument is the number of phones. Each has 1,000 runs.
"""
from harness import convert, large_grid, runs

majors = range(10, 20)
base = large_grid([f"{major}.9" for major in majors])

# Every phone qualifies for every other, and the lab has every second one. It has 10.9, and for the
# rest it has a newer and an older version. 11.9 is exact.
releases = ["10.9"] + [f"{major}.{minor}" for major in majors for minor in (8, 10)]
lab = {name: {"systems": releases} for name in base["devices"][::2]}
exclusions = [
    {"systems": [f"{major}.10" for major in majors], "languages": ["language-0", "language-1"]},
    {"systems": [f"{major}.8" for major in majors], "languages": ["language-0"]},
]

phones = {name: {"properties": {}} for name in base["devices"]}
rules = {"systems": {"same_major": True}}
matrix = {"name": "all", **base, "exclude": exclusions, "exact_systems": ["11.9"]}
result = convert({"phones": phones, "rules": rules, "matrices": [matrix]}, lab, exit_code=1)

expected, lost = set(), 0
for device, system, language, orientation in runs(base):
    if system == "11.9" or (system != "10.9" and language == "language-0"):
        lost += 1
        continue
    if system != "10.9":
        system = system[:-1] + ("8" if language == "language-1" else "10")
    expected.add((device if device in lab else "phone-0", system, language, orientation))

assert sorted(runs(*result.grids)) == sorted(expected)
assert f" {lost:,} lost)" in result.summary
assert "phone-1 / 12.9 -> phone-0 / 12.10: 96 of 100 runs, 96 merged with" in result.report
assert "misspelled?):\n    systems" not in result.report
