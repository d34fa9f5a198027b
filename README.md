# regrid

regrid moves a mobile team's test plan to a new device lab. The old plan is made of matrices of
phones, systems, languages and orientations, with many exclusions and additions. The new lab accepts
only complete grids, in which every listed value runs with every other. regrid rewrites each matrix as
a short list of such grids. It replaces the phones that the lab doesn't have, and the systems too if
you allow it, and it reports each substitution and any coverage that's gone.

## An example
Save this plan as `plan.json`. It tests a pixel-4, except in German on system 13, and adds a few runs
on two other phones. A phone may only be replaced by one of the same platform.

```json
{
  "phones": {
    "pixel-4": {"properties": {"platform": "android"}},
    "pixel-7": {"properties": {"platform": "android"}},
    "iphone-12": {"properties": {"platform": "ios"}}
  },
  "rules": {"essential": ["platform"]},
  "matrices": [{
    "name": "smoke",
    "devices": ["pixel-4"],
    "systems": ["13", "14"],
    "languages": ["de", "en"],
    "orientations": ["portrait"],
    "exclude": [{"systems": ["13"], "languages": ["de"]}],
    "add": [
      {"devices": ["pixel-7"], "systems": ["14"]},
      {"devices": ["iphone-12"], "systems": ["17"], "languages": ["en"]}
    ]
  }]
}
```

Save this lab, which has just one phone, as `lab.json`.

```json
{"phones": {"pixel-7": {"systems": ["13", "14"], "properties": {"platform": "android"}}}}
```

Then build the program, and run it.

```sh
stet build -o tmp/regrid
tmp/regrid plan.json lab.json
```

It prints the new plans on standard output, one for each matrix.

```json
{"plans": [
  {"name": "smoke", "grids": [
    {
      "devices": ["pixel-7"],
      "systems": ["14"],
      "languages": ["de", "en"],
      "orientations": ["portrait"]
    },
    {
      "devices": ["pixel-7"],
      "systems": ["13"],
      "languages": ["en"],
      "orientations": ["portrait"]
    }
  ]}
]}
```

It prints the report on standard error.

```text
smoke: 6 runs wanted (2 kept, 3 moved, 1 lost), now 3 runs in 2 grids
  Substitutions:
    pixel-4 -> pixel-7: 3 of 3 runs, 2 merged with what pixel-7 already runs
  Lost runs:
    iphone-12: 1 run, no phone in the lab qualifies (essential: platform)
      iphone-12 / 17 / en / portrait
  No longer tested at all:
    devices: iphone-12, pixel-4
    systems: 17
```

A *run* is a device, a system, a language and an orientation. The report says what became of each:

- A run is *kept* if the lab performs it as it was written, as it does both runs of the pixel-7.
- It's *moved* if another phone or system takes it. All three runs of the pixel-4 moved to the pixel-7,
  which is their *substitute*.
- A moved run is also *merged* if it has become the same as one that's performed anyway. The lab
  performs that run once, and it doesn't count as lost. Here the pixel-7 already had both runs on 14, so
  five kept and moved runs came to three.
- It's *lost* if no phone can take it. This lab has nothing that can replace the iPhone.

The folder [examples](examples) has a larger plan and lab, with their grids and report.

## The command
The command is `regrid PLAN LAB [--out FILE]`. With `--out`, the plans go to that file, and not to
standard output. Don't send standard error to the `--out` file: the plans replace that file, so the
report is lost, and the exit code doesn't show it.

| Exit code | Meaning |
|-|-|
| 0 | The plans were written, and no run was lost |
| 1 | The plans were written, and some runs were lost, as in the example |
| 2 | An argument or an input is wrong, and nothing was written |
| 3 | The plans couldn't be written |
| 4 | The plans were written, but the report wasn't, or not all of it. Runs may have been lost |

## The input
[The plan](examples/plan.json) has three fields.

- `matrices` lists the matrices. Each has a `name`, and wants every combination of its `devices`,
  `systems`, `languages` and `orientations`.
  - `add` lists more grids. An axis that one leaves out has the matrix's own values.
  - `exclude` lists runs that must never happen, even if they're added. An axis that an exclusion
    leaves out matches anything. It may name a phone of the lab, to rule that out as a substitute.
  - An axis that's `null` or `[]` is refused, and doesn't count as left out.
  - `exact_systems` lists those of its systems, or its additions', whose runs never change system.
    They may still stand in for others.
- `phones` gives the `properties` (text, numbers or Booleans) of every phone that a matrix uses.
  - A phone may have a `replace_with`, such as `["iPhone 13 mini", "iPhone 14"]`. Those phones of the
    lab rank first as its substitutes, in that order and in every matrix, whatever `prefer` says. They
    still have to match the essential properties. One that doesn't, or that the lab lacks, is passed
    over, with a warning. A listed phone's own list doesn't count.
- `rules` says how phones and systems are replaced, and is optional.
  - `essential` lists the properties that a substitute has to match. A phone may list more in an
    `essential` of its own.
  - `prefer` ranks the other phones that qualify, by `{"same": PROPERTY}` and
    `{"nearest": PROPERTY}`. Later rules break the ties of earlier ones, and then the lab's order does.
    Values are compared exactly, so "google" isn't "Google", and nothing warns of it.
  - `systems`, such as `{"instead": {"11": ["12", "13"]}, "same_major": true}`, gives a system
    *stand-ins*. Both fields are optional. The best are those that `instead` lists for it, in that
    order. With `same_major`, the lab's other versions with the same first number follow: those that
    aren't older, oldest first, and then older ones, newest first. A stand-in's own stand-ins don't
    count.

A version is whole numbers joined by dots, with missing ones as 0. So 16.10 is newer than 16.9, and
"14.0" is a stand-in for "14". Equal versions go in text order. Other names, such as "17-beta", work
only through `instead`.

[The lab](examples/lab.json) has `phones`, each with its `systems` and `properties`.

## Where each run goes
A run keeps its phone if the lab offers that phone with that system. Otherwise it moves to the
best-ranked phone that matches the essential properties, has the system and isn't excluded for that
run.

Only if there's no such phone are stand-ins tried, on the run's own phone and then on the phones that
qualify, by rank. The first that has a stand-in on which the run isn't excluded gets it, with its best
such stand-in. Here, and only here, an exclusion's system also matches any equal version, so excluding
"14" keeps a run from moving to "14.0". A run that changes system counts as moved, and the report
lists it under "Changed systems":

    a / 16.4 -> c / 16.6: 2 of 4 runs, 1 merged with what c already runs

The 4 counts the wanted runs of `a` on 16.4. If no phone can take a run either way, it's lost.

## How runs are merged into grids
The runs are merged into grids greedily, all together. They're also merged one *written grid* at a
time: the matrix's own, and then its additions in order. Each has the runs that it comes to after
exclusions, substitutions, stand-ins and losses, less those that an earlier one has. If that gives
fewer grids in all, those are written instead, and are merged no further.

The list of grids isn't always the shortest possible. If the written grids overlap, or one of them is
no longer complete, it can be longer than a matrix and its additions were. If they overlap, it can
also depend on the order of the additions.

## Warnings
The report ends with any warnings, which change neither the grids nor the exit code. There are six
kinds, and they come in this order.

1. No phone of the lab states a preferred or essential property:
   `warning: no phone in the lab states screen`
2. The lab gives an essential property another value on a phone of the same name, which still keeps
   its runs: `warning: the plan and the lab disagree about os on b`
3. The lab lacks a phone that a `replace_with` lists, so the name may be misspelled:
   `warning: the lab has no x to replace a`
4. A phone of the plan doesn't state a preferred property:
   `warning: b doesn't state the preferred property screen`
5. A phone of the lab that a `replace_with` lists differs in an essential property, or doesn't state
   it: `warning: a can't be replaced by c, which doesn't match os`
6. No phone of the lab has a system that `instead` lists, by that exact name:
   `warning: system 13 can't be replaced by 14.0, which the lab lacks`

## What's proved and what's only tested
What's proved holds for every input, and what's tested has only been tried on some.

**These are proved of each matrix's grids:**
- Every wanted run is kept, moved or marked as lost. It's kept whenever the lab offers it, and lost
  only if no phone can take it on its system or on a stand-in.
- The grids hold each kept or moved run exactly once, and nothing else. A run's language and
  orientation never change.
- No run in the grids is excluded, or needs a phone or a system that the lab lacks. No run moves to
  a stand-in on which it's excluded, however that version is written. For a run that keeps its system,
  an exclusion matches names exactly.
- A substitute matches every essential property, even if it's listed in `replace_with`. A lab phone
  with the run's own name isn't a substitute, and doesn't have to match.
- A substitute is the best of the phones that could take the run: by `replace_with`, then by `prefer`,
  and then by the lab's order.
- `replace_with` never loses a run. Whatever the lists say, the same runs are kept, the same ones
  change system and the same ones are lost.
- A run changes system only if no phone can take it on its own system, only to one of that system's
  stand-ins, and never if that system is exact. Its own phone is tried first, and then the substitutes,
  best first. The first that can take it does so with its best stand-in.
- If a matrix's own grid and its additions stay complete and share no run, you get no more grids than
  you wrote, not counting any that have no runs left. You never get more than merging all of the runs
  together gives.
- Finding the grids for an accepted plan never stops with an internal error, unless it runs out of
  memory or stack, or a grid has 2^63 runs.

**These findings, which the report is written from, are proved to be right:**
- Which runs moved to each substitute or stand-in, and how many of them were merged.
- Which runs were lost, and why.
- Which values are no longer tested, and which added runs an exclusion removed.
- Which properties, phones, listed replacements and listed stand-ins call for a warning.

**These are proved of the command:**
- If a conversion exits with 0 or 1, every matrix was converted, and no write of the plans, the report
  or the warnings failed. Of those two codes, it's 1 exactly when a run was lost.
- It writes no file but the one that `--out` names, and only after it has accepted both inputs and
  found that this file is neither of them. It can't tell which file a piped input came from.

The proofs rely on Stet's libraries, for instance to tell whether two names are the same file.

**These are only tested,** though the rules above depend on some of them:
- Reading the JSON, with its refusals and the axes that an addition leaves out.
- Which names are versions, which of those are the same version, and that their numbers compare as
  numbers do.
- That the JSON that's written holds just the grids that were found.
- That every finding and warning gets its line in the report, with the right words and in the right
  order, and that making those lines never stops with an internal error.
- The counts in the report's first line, and its list of possible misspellings.
- That you get the grids of merging one written grid at a time whenever they're fewer, even if the
  written grids overlap or have holes.
- That the greedy grids are few, that grids are largest first and sorted, and that none is empty.
- That `--out` holds the old plans or the new ones after a crash or a disk failure.

Generated plans with several matrices, with and without stand-ins and lists of replacements, are run
through the command. Their grids, every line of their report and their exit code are compared with a
separate model.

## Speed
A plan of 200,000 runs usually takes under a second, and one of a million takes a few seconds and
about half a gigabyte of memory.

Exclusions are what makes it slow, since a run is checked against them again for each substitute and
each stand-in that it tries. If hundreds of exclusions rule out most of a large lab, 200,000 runs can
take ten seconds, or two minutes with stand-ins. A matrix with additions takes up to about twice as
long as one without, since its runs are merged both ways.
