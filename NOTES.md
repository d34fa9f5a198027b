# Notes

## Rules that must always hold
1. Every run that I want is in the new grids exactly once, on its own phone or its substitute and on
   its own system or a stand-in, unless it's reported as lost.
2. No run that I excluded is in the new grids, not even by way of a substitute or a stand-in. No run
   moves to a stand-in on which I excluded it, however that version is written.
3. The grids hold nothing that I didn't ask for, and no phone or system that the lab doesn't offer.
4. A substitute always matches the properties that I marked essential, even if I listed it in
   `replace_with`.
5. A run is reported as lost when no phone can take it on its system or on a stand-in, and only then.
6. A run that the lab offers on its own phone stays there, whatever `replace_with` says. Otherwise,
   of the qualifying phones that can take it, I get the first that I listed, or else the one that my
   rules rank first.
7. My input files are never overwritten, and a refused plan writes nothing. That doesn't cover the
   shell's pipes and redirections, as in `regrid plan.json lab.json >> plan.json`, or an `--out` that
   names the file that an input was piped from.
8. If writing the plans or the report fails, the exit code isn't 0 or 1.
9. A null never stands for "any". It's refused wherever it is.
10. Written grids that stay complete and apart never come back as more grids. Those are a matrix's
    own grid and its additions, after exclusions, substitutions, changes of system and losses, without
    any that come to nothing.
11. Allowing stand-ins changes only runs that would have been lost.
12. A system is replaced only by one of its stand-ins, and never if it's exact. Language and
    orientation never change.
13. A `replace_with` list never loses me a run that's performed without it.

## Other rules
### The input
- These are refused:
  - an unknown field, or a name that's repeated in a list
  - an empty list or a blank name on an axis, or in `instead`, `exact_systems` or `replace_with`
  - an exclusion or addition with no axis, or two matrices with one name
  - an exact system that neither its matrix nor an addition lists
  - a phone that a matrix uses and the plan doesn't describe, though it needn't describe one that's
    only listed in `replace_with`
  - a system as its own stand-in, or a phone that lists itself, even one that no matrix uses
  - an old phone that lacks an essential property, a preference for a property that no old phone
    states, or a `nearest` property that isn't a number
  - a number with over six decimal places, or beyond about nine trillion
- A repeated preference, `"systems": {}` and `"instead": {}` are accepted, and have no effect.
- Names, text and numbers are compared exactly, so "14" isn't "14.0", and the text "8" isn't the
  number 8. Versions are read only by `same_major`, and by exclusions when a run would move to a
  stand-in.
- A version's numbers are ASCII digits, of any length, and leading zeros don't count. So "16.04" and
  "16.4" are equal versions, and "v16", "16." and "+16" aren't versions.

### Placing the runs
- Each matrix is converted by itself. Its exclusions don't apply to the others, and a run that two
  matrices want is in both plans.
- Every phone of the lab is taken to support every language and orientation.
- A phone in the lab with the same name is the same phone, whatever its properties say. So it's the
  first to be tried with stand-ins, even if it wouldn't qualify as a substitute.
- A lab phone that doesn't state an essential property doesn't qualify. One that doesn't state a
  `same` property ties, by that rule, with one that states another value. One that doesn't state a
  `nearest` property comes after every phone that does. A rule is skipped for an old phone that
  doesn't state its property.
- Equal versions go in text order among the older stand-ins too.
- A run doesn't move to a stand-in on which it's excluded, even if the same run is wanted there, and
  so performed anyway.

### The grids
- "Greedily" means merging everything that can be merged along one axis, and then along the next, in
  the order of axes that leaves the fewest grids. It doesn't mean taking the largest grid first.
- A plan's grids are listed largest first, and their values are sorted as text. Grids of one size
  are in the order of their first runs. A matrix with no runs left is written with no grids.

### The report
- Runs that become the same are performed once, and a worse phone isn't chosen to keep them apart.
  All but one of them are reported as merged, and none as lost. That one is the run that was kept, or
  else the first that the matrix lists of those that keep their system, or else the first of all.
- A run that changes system is listed under "Changed systems" alone, even if its phone changes too.
- A lost run is "excluded with every system that could stand in" whenever its own phone or a
  qualifying one has a stand-in for it, even if it was excluded on its own system too. A run on an
  exact system never has that reason.
- The report lists every added run that an exclusion removes. To keep such a run, narrow the
  exclusion.
- A value that only an exclusion names is reported as a possible misspelling, and isn't refused,
  since old plans often exclude things that are long gone. A phone of the lab isn't reported, and
  nor is a system of the lab that's a stand-in for one that the matrix lists, even an exact one. A
  phone that the lab lacks is reported even if a `replace_with` names it too, and so is "14" even if
  excluding it keeps a run from moving to "14.0".
- Every count in the report has commas between thousands.
- Each warning is given once for the whole plan, even one with no matrices, and they cover every phone
  that it describes, even one that no matrix uses. A lab phone that leaves a property unstated doesn't
  disagree about it. Each kind is sorted as text, first by the plan's phone or system, and then by the
  line's other names from left to right.
- Of the report's findings, only lost runs change the exit code.
- If standard error is closed, or its reader leaves before the report and its warnings are written,
  the exit code is 4. Sending the report to /dev/null isn't a failure.
