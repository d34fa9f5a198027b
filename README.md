# regrid

Rewrites test matrices that are full of exclusions and additions as a short list of complete grids,
for a device lab that accepts nothing else. It replaces the phones that the lab doesn't have, and
the systems too if you allow it, and reports each substitution and any coverage that's gone.

    stet build -o tmp/regrid
    tmp/regrid examples/plan.json examples/lab.json --out tmp/grids.json

That writes [the new plans](examples/grids.json), one for each matrix, and prints
[a report](examples/report.txt) on standard error. Without `--out`, the plans go to standard output.
Don't send standard error to the `--out` file: the plans replace that file, so the report is lost,
and the exit code doesn't show it.

| Exit code | Meaning |
|-|-|
| 0 | The plans were written, and no run was lost |
| 1 | The plans were written, and some runs were lost, as in this example |
| 2 | An argument or an input is wrong, and nothing was written |
| 3 | The plans couldn't be written |
| 4 | The plans were written, but the report wasn't, or not all of it. Runs may have been lost |

## The input
A *run* is a device, a system, a language and an orientation. [The plan](examples/plan.json) has:

- `matrices`. Each has a `name`, and wants every combination of its `devices`, `systems`,
  `languages` and `orientations`.
  - `add` lists more grids. An axis that one leaves out has the matrix's own values.
  - `exclude` lists runs that must never happen, even if they're added. An axis that an exclusion
    leaves out matches anything. It may name a phone of the lab, to rule that out as a substitute.
  - An axis that's `null` or `[]` is refused, and doesn't count as left out.
  - `exact_systems` lists those of its systems, or its additions', whose runs never change system.
    They may still stand in for others.
- `phones`, with the `properties` (text, numbers or Booleans) of every phone that a matrix uses.
  - A phone may have a `replace_with`, such as `["iPhone 13 mini", "iPhone 14"]`. Those phones of the
    lab rank first as its substitutes, in that order and in every matrix, whatever `prefer` says. They
    still have to match the essential properties. One that doesn't, or that the lab lacks, is passed
    over, with a warning. A listed phone's own list doesn't count.
- `rules`, which are optional.
  - `essential` lists the properties that a substitute has to match. A phone may list more in an
    `essential` of its own.
  - `prefer` ranks the other phones that qualify, by `{"same": PROPERTY}` and
    `{"nearest": PROPERTY}`. Later rules break the ties of earlier ones, and then the lab's order does.
    Values are compared exactly, so "google" isn't "Google", and nothing warns of it.
  - `systems`, such as `{"instead": {"11": ["12", "13"]}, "same_major": true}`, gives a system
    *stand-ins*. Both fields are optional. The best are those that `instead` lists for it, in that
    order. With `same_major`, the lab's other versions with the same first number follow: those that
    aren't older, oldest first, and then older ones, newest first. A stand-in's own stand-ins don't
    count.

A version is whole numbers joined by dots, with missing ones as 0. So 16.10 is newer than 16.9, and
"14.0" is a stand-in for "14". Equal versions go in text order. Other names, such as "17-beta", work
only through `instead`.

[The lab](examples/lab.json) has `phones`, each with its `systems` and `properties`.

A run keeps its phone if the lab offers that phone with that system. Otherwise it moves to the
best-ranked phone that matches the essential properties, has the system and isn't excluded for that
run. Only if there's none are stand-ins tried, on the run's own phone and then on the phones that
qualify, by rank. The first that has a stand-in on which the run isn't excluded gets it, with its best
such stand-in. Here, and only here, an exclusion's system also matches any equal version, so excluding
"14" keeps a run from moving to "14.0". A run that changes system counts as moved, and the report
lists it under "Changed systems":

    a / 16.4 -> c / 16.6: 2 of 4 runs, 1 merged with what c already runs

The 4 counts the wanted runs of `a` on 16.4. If no phone can take a run either way, it's lost.

The runs are merged into grids greedily, all together. They're also merged one written grid at a time:
the matrix's own, and then its additions in order. Each has the runs that it comes to after exclusions,
substitutions, stand-ins and losses, less those that an earlier one has. If that gives fewer grids in
all, those are written instead, and are merged no further.

The report ends with a warning for each preferred or essential property that no phone of the lab
states, and for each essential property to which the lab gives another value on a phone of the same
name. That phone still keeps its runs. Next comes one for each name in a `replace_with` that the lab
lacks, in case it's misspelled:

    warning: the lab has no iPhone 14 to replace iPhone 12

Last come warnings for each phone of the plan and each preferred property that it doesn't state, for
each essential property that a listed phone of the lab differs in or doesn't state, and for each name
that `instead` lists and that no phone of the lab has as a system, compared exactly:

    warning: a doesn't state the preferred property screen
    warning: a can't be replaced by c, which doesn't match os
    warning: system 13 can't be replaced by 14.0, which the lab lacks

Warnings change neither the grids nor the exit code.

## How far to trust it
**Proved of each matrix's grids:**
- Every wanted run is kept, moved or marked as lost. It's kept whenever the lab offers it, and lost
  only if no phone can take it on its system or on a stand-in.
- The grids hold each kept or moved run exactly once, and nothing else. A run's language and
  orientation never change.
- No run in the grids is excluded, or needs a phone or a system that the lab lacks. No run moves to
  a stand-in on which it's excluded, however that version is written. For a run that keeps its system,
  an exclusion matches names exactly.
- A substitute matches every essential property, even if it's listed in `replace_with`. A lab phone
  with the run's own name isn't a substitute, and doesn't have to match.
- A substitute is the best of the phones that could take the run: by `replace_with`, then by `prefer`,
  and then by the lab's order.
- `replace_with` never loses a run. Whatever the lists say, the same runs are kept, the same ones
  change system and the same ones are lost.
- A run changes system only if no phone can take it on its own system, only to one of that system's
  stand-ins, and never if that system is exact. Its own phone is tried first, and then the substitutes,
  best first. The first that can take it does so with its best stand-in.
- If a matrix's own grid and its additions stay complete and share no run, you get no more grids than
  you wrote, not counting any that have no runs left. You never get more than merging all of the runs
  together gives.
- Finding the grids for an accepted plan never stops with an internal error, unless it runs out of
  memory or stack, or a grid has 2^63 runs.

**Proved of the findings that the report is written from:**
- Which runs moved to each substitute or stand-in, and how many of them were merged.
- Which runs were lost, and why.
- Which values are no longer tested, and which added runs an exclusion removed.
- Which properties, phones, listed replacements and listed stand-ins call for a warning.

**Proved of the command:**
- If a conversion exits with 0 or 1, every matrix was converted, and no write of the plans, the report
  or the warnings failed. Of those two codes, it's 1 exactly when a run was lost.
- It writes no file but the one that `--out` names, and only after it has accepted both inputs and
  found that this file is neither of them. It can't tell which file a piped input came from.

The proofs rely on Stet's libraries, for instance to tell whether two names are the same file.

**Only tested,** though the rules above depend on some of these:
- Reading the JSON, with its refusals and the axes that an addition leaves out.
- Which names are versions, which of those are the same version, and that their numbers compare as
  numbers do.
- That the JSON that's written holds just the grids that were found.
- That every finding and warning gets its line in the report, with the right words and in the right
  order, and that making those lines never stops with an internal error.
- The counts in the report's first line, and its list of possible misspellings.
- That you get the grids of merging one written grid at a time whenever they're fewer, even if the
  written grids overlap or have holes.
- That the greedy grids are few, that grids are largest first and sorted, and that none is empty.
- That `--out` holds the old plans or the new ones after a crash or a disk failure.

Generated plans with several matrices, with and without stand-ins and lists of replacements, are run
through the command. Their grids, every line of their report and their exit code are compared with a
separate model.

The list of grids isn't always the shortest possible. If the written grids overlap, or one of them is
no longer complete, it can be longer than a matrix and its additions were. If they overlap, it can
also depend on the order of the additions.

Time grows with runs times exclusions: 200,000 runs with 200 exclusions took under 1 s, and a million
with 1,000 took 8 s and 350 MB. A run goes through the exclusions again for each substitute that it
tries, so 200,000 runs took 12 s when 200 exclusions ruled out all 200 lab phones for half of them.
Stand-ins multiply the time that exclusions take, since a run goes through them again for each stand-in
on each phone. When 200 lab phones with 20 versions each were all excluded for half of 20,000 runs, that
took 13 s with `same_major`, and under 1 s without it.
A matrix with additions takes up to about twice as long, since its runs are merged both ways.
A run that changes system has tried every phone that qualifies first, so a million runs that all
changed took 4 s and 520 MB with 200 lab phones, and a million that mostly changed took 9 s with 500.
A million runs of 1,000 phones that each listed 500 replacements took 4 s and 490 MB.
