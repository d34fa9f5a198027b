# Notes

## Open questions
- **Does a special addition override an exclusion?** Here it doesn't, since the spec promises "no
  excluded one". Some CI systems let the addition win, so the report lists every added run that an
  exclusion removes. To keep such a run, narrow the exclusion.
- **Does "greedily" mean taking the largest grid first?** Here it means merging everything that can
  be merged along one axis, and then along the next. On random matrices, taking a largest grid
  first left scraps, and made lists 20 to 75% longer.

## Rules that must always hold
1. Every run that I want is in the new grids exactly once, on its own phone or its substitute,
   unless it's reported as lost.
2. No run that I excluded is in the new grids, not even by way of a substitute.
3. The grids hold nothing that I didn't ask for, and no phone or system that the lab doesn't offer.
4. A substitute always matches the properties that I marked essential.
5. A run is reported as lost when no phone qualifies for it, and only then.
6. A phone that the lab has is kept. Otherwise I get the qualifying phone that my rules rank first.
7. My input files are never overwritten, and a refused plan writes nothing.
