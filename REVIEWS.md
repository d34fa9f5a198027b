# Reviews

## 2027-01-07, at b2caab3
**No bug found.**

### What I tried
- The 23 given cases, and 8,000 generated plans against a model that I wrote in Python. They mixed
  exclusions, additions, essential properties, preferences, `replace_with`, stand-ins and exact
  systems. The runs, the number and order of the grids, the report's first line, its lines of moved
  and merged runs, the warnings of missing replacements and the exit code all agreed. In 382 matrices
  the written grids beat the greedy ones.
- Odd input: a file that's empty, cut short, doubled, in UTF-16 or with a byte-order mark, repeated
  keys, deep nesting, numbers at their limits, control characters in names, malformed lists and
  preferences, the two files swapped, and the output piped back in.
- `--out` as an input, a link, a pipe, a folder and standard output, a write that fails, closed
  standard streams, and eight runs writing one file at once.
- Size: 4 million runs (9 s, 1.9 GB), 20,000 matrices (5 s), 50,000 additions (0.3 s), and 5,000
  phones that the lab all has (5 s, 1 GB).

### For the owner to decide
The first four follow README.md or NOTES.md, but could hurt a user.

1. **Should an exclusion of "14" also rule out "14.0"?** Take a matrix with the systems "14" and
   "14.1", the exclusion `{"systems": ["14"]}` and `same_major`, and a lab that has only "14.0". The
   runs on 14.1 move to 14.0, which is the excluded version under the lab's name for it. The report
   lists the change, there's no warning, and the exit code is 0.
2. **Should a listed phone that fails an essential property get a warning?** This is the open question
   in NOTES.md. With `os` essential and `"replace_with": ["c"]`, a lab whose `c` says "iOS" for "ios",
   or doesn't state `os`, sends the runs to `b`. The report says `a -> b`, and nothing about `c`.
3. **Should a name in `instead` that the lab lacks get a warning,** as one in `replace_with` does? With
   `{"13": ["14.0", "15"]}` and a lab that has "14" and "15", the runs go to 15, with no hint why.
4. **Should an addition that only repeats other runs be ignored when the written grids are tried?**
   `a b c / 12 14 15 / de` with the additions `d / 14 / de fr` and `b c d / 13 15 / fr` gives three
   grids. Writing the first addition twice gives four grids for the same runs.
5. **Does the time matter when stand-ins meet many exclusions?** Take 100 phones, the systems 17.0 to
   17.19, 50 languages and 2 orientations, which is 200,000 runs. The lab has 200 other phones with all
   of those systems, and each has an exclusion of its own for the same 25 languages. That took 7 s, and
   111 s with `same_major`, for the same lost runs. README.md gives only the time without stand-ins. I
   don't count it as a bug, since it needs a large plan that loses half its runs to exclusions. One
   of 19,200 runs that lost a tenth in this way took 0.4 s.
6. **Should rule 7 in NOTES.md make an exception for what the shell does?** It says that
   inputs are never overwritten. `cat plan.json | regrid /dev/stdin lab.json --out plan.json` replaces
   the plan, which the program can't know, and `regrid plan.json lab.json >> plan.json` appends to it.

Two gaps that you've already accepted are still there. `--out F 2> F` loses the report, and 200,000
runs with 20,000 exclusions took 85 s.
