"""What the large*.py scripts share. Each works out its own expected answer."""
import itertools
import json
import os
import subprocess
import sys
import time
from typing import NamedTuple

AXES = ["devices", "systems", "languages", "orientations"]

# Each script's optional argument.
phone_count = int(sys.argv[1]) if len(sys.argv) > 1 else 200


class Result(NamedTuple):
    grids: list
    report: str
    summary: str


def large_grid(systems):
    """A grid with 100 runs for each phone on each of these systems."""
    return {
        "devices": [f"phone-{n}" for n in range(phone_count)],
        "systems": systems,
        "languages": [f"language-{n}" for n in range(50)],
        "orientations": ["portrait", "landscape"],
    }


def runs(*grids):
    """Every run of these grids, as many times as it's there."""
    return [run for grid in grids for run in itertools.product(*(grid[axis] for axis in AXES))]


def convert(plan, lab_phones, exit_code, out=None):
    """Runs $PROGRAM on a plan of one matrix, prints how long it took and checks its exit code."""
    with open("plan.json", "w") as file:
        json.dump(plan, file)
    with open("lab.json", "w") as file:
        json.dump({"phones": lab_phones}, file)

    command = [os.environ["PROGRAM"], "plan.json", "lab.json"] + (["--out", out] if out else [])
    started = time.monotonic()
    done = subprocess.run(command, capture_output=True, text=True)
    summary = done.stderr.partition("\n")[0]
    print(f"{summary}, in {time.monotonic() - started:.1f} s")
    assert done.returncode == exit_code, summary

    if out:
        with open(out) as file:
            written = json.load(file)
    else:
        written = json.loads(done.stdout)
    return Result(written["plans"][0]["grids"], done.stderr, summary)
