#!/usr/bin/env python3
"""Converts a large plan with the built program, $PROGRAM, and checks every run of its output.

The optional argument is the number of phones. Each has 1,000 runs before exclusions.
"""
import random

from harness import AXES, convert, large_grid, phone_count, runs

rng = random.Random(1)
base = large_grid([str(n) for n in range(10)])
exclusions = [
    {axis: rng.sample(base[axis], 1) for axis in rng.sample(AXES, 3)} for _ in range(phone_count)
]

# Phones come in families of four, and the family is essential. The lab has the first two of each
# family, and none of the last.
phones = {
    name: {"properties": {"family": n // 4, "screen": n}} for n, name in enumerate(base["devices"])
}
available = [n for n in range(phone_count - 4) if n % 4 < 2]
lab = {f"phone-{n}": {"systems": base["systems"], **phones[f"phone-{n}"]} for n in available}

rules = {"essential": ["family"], "prefer": [{"nearest": "screen"}]}
matrix = {"name": "all", **base, "exclude": exclusions}
plan = {"phones": phones, "rules": rules, "matrices": [matrix]}
result = convert(plan, lab, exit_code=1, out="grids.json")

excluded = set(runs(*({**base, **exclusion} for exclusion in exclusions)))
expected, lost = set(), 0
for device, *rest in set(runs(base)) - excluded:
    first = phones[device]["properties"]["family"] * 4
    choices = [(name, *rest) for name in (device, f"phone-{first + 1}", f"phone-{first}")]
    allowed = [run for run in choices if run[0] in lab and run not in excluded]
    expected.update(allowed[:1])
    lost += not allowed

assert sorted(runs(*result.grids)) == sorted(expected)
assert f" {lost:,} lost)" in result.summary
assert len(result.grids) < len(expected) / 100
