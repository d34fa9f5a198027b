# regrid

Rewrites test matrices that are full of exclusions and additions as a short list of complete grids,
for a device lab that accepts nothing else. It replaces the phones that the lab doesn't have, and
reports each substitution and any coverage that's gone.

    stet build -o tmp/regrid
    tmp/regrid examples/plan.json examples/lab.json --out tmp/grids.json

That writes [the new plans](examples/grids.json), one for each matrix, and prints
[a report](examples/report.txt) on standard error. Without `--out`, the plans go to standard output.

| Exit code | Meaning |
|-|-|
| 0 | The plans were written, and no run was lost |
| 1 | The plans were written, and some runs were lost, as in this example |
| 2 | An argument or an input is wrong, and nothing was written |
| 3 | The plans couldn't be written |

## The input
A *run* is a device, a system, a language and an orientation. [The plan](examples/plan.json) has:

- `matrices`. Each has a `name`, and wants every combination of its `devices`, `systems`,
  `languages` and `orientations`.
  - `add` lists more grids. An axis that one leaves out has the matrix's own values.
  - `exclude` lists runs that must never happen, even if they're added. An axis that an exclusion
    leaves out matches anything. It may name a phone of the lab, to rule that out as a substitute.
- `phones`, with the `properties` (text, numbers or Booleans) of every phone that a matrix uses.
- `rules`, which are optional.
  - `essential` lists the properties that a substitute has to match. A phone may list more in an
    `essential` of its own.
  - `prefer` ranks the phones that qualify, by `{"same": PROPERTY}` and `{"nearest": PROPERTY}`.
    Later rules break the ties of earlier ones, and then the lab's order does.

[The lab](examples/lab.json) has `phones`, each with its `systems` and `properties`.

A run keeps its phone if the lab offers that phone with that system. Otherwise it moves to the
best-ranked phone that matches the essential properties, has the system and isn't excluded for that
run. If there's none, the run is lost.

## How far to trust it
**Proved,** for each matrix as it was read:
- Every wanted run is kept, moved or marked as lost. It's kept whenever the lab offers it, and lost
  only if no phone qualifies.
- A substitute matches every essential property.
- No run that goes into the grids is excluded, or needs a phone or a system that the lab lacks.

**Checked on every call,** by a check that's proved to accept no wrong answer: the grids hold each
kept or moved run exactly once, and nothing else. The program would stop before it wrote other grids.

**Only tested:** reading and writing the files, the report, that the substitute is the best-ranked
one, and the small definitions that the proofs share with the code, such as when an exclusion
matches a run. Generated plans are compared with a separate model, from JSON to JSON.

The list of grids is found greedily, and isn't always the shortest possible. Time grows with runs
times exclusions: 200,000 runs with 200 exclusions took 1 s, and a million with 1,000 took 9 s and
350 MB.
