# Reviews
The owner has since settled questions 1 to 9. README.md and NOTES.md say what holds today.

## 2027-01-07, at b2caab3
**No bug found.**

### What I tried
- The 23 given cases, and 8,000 generated plans against a model that I wrote in Python. They mixed
  exclusions, additions, essential properties, preferences, `replace_with`, stand-ins and exact
  systems. The runs, the number and order of the grids, the report's first line, its lines of moved
  and merged runs, the warnings of missing replacements and the exit code all agreed. In 382 matrices
  the written grids beat the greedy ones.
- Odd input: a file that's empty, cut short, doubled, in UTF-16 or with a byte-order mark, repeated
  keys, deep nesting, numbers at their limits, control characters in names, malformed lists and
  preferences, the two files swapped, and the output piped back in.
- `--out` as an input, a link, a pipe, a folder and standard output, a write that fails, closed
  standard streams, and eight runs writing one file at once.
- Size: 4 million runs (9 s, 1.9 GB), 20,000 matrices (5 s), 50,000 additions (0.3 s), and 5,000
  phones that the lab all has (5 s, 1 GB).

### For the owner to decide
The first four follow README.md or NOTES.md, but could hurt a user.

1. **Should an exclusion of "14" also rule out "14.0"?** Take a matrix with the systems "14" and
   "14.1", the exclusion `{"systems": ["14"]}` and `same_major`, and a lab that has only "14.0". The
   runs on 14.1 move to 14.0, which is the excluded version under the lab's name for it. The report
   lists the change, there's no warning, and the exit code is 0.
2. **Should a listed phone that fails an essential property get a warning?** This is the open question
   in NOTES.md. With `os` essential and `"replace_with": ["c"]`, a lab whose `c` says "iOS" for "ios",
   or doesn't state `os`, sends the runs to `b`. The report says `a -> b`, and nothing about `c`.
3. **Should a name in `instead` that the lab lacks get a warning,** as one in `replace_with` does? With
   `{"13": ["14.0", "15"]}` and a lab that has "14" and "15", the runs go to 15, with no hint why.
4. **Should an addition that only repeats other runs be ignored when the written grids are tried?**
   `a b c / 12 14 15 / de` with the additions `d / 14 / de fr` and `b c d / 13 15 / fr` gives three
   grids. Writing the first addition twice gives four grids for the same runs.
5. **Does the time matter when stand-ins meet many exclusions?** Take 100 phones, the systems 17.0 to
   17.19, 50 languages and 2 orientations, which is 200,000 runs. The lab has 200 other phones with all
   of those systems, and each has an exclusion of its own for the same 25 languages. That took 7 s, and
   111 s with `same_major`, for the same lost runs. README.md gives only the time without stand-ins. I
   don't count it as a bug, since it needs a large plan that loses half its runs to exclusions. One
   of 19,200 runs that lost a tenth in this way took 0.4 s.
6. **Should rule 7 in NOTES.md make an exception for what the shell does?** It says that
   inputs are never overwritten. `cat plan.json | regrid /dev/stdin lab.json --out plan.json` replaces
   the plan, which the program can't know, and `regrid plan.json lab.json >> plan.json` appends to it.

Two gaps that you've already accepted are still there. `--out F 2> F` loses the report, and 200,000
runs with 20,000 exclusions took 85 s.

## 2027-01-07, second review, at d2ef9d1
**No bug found.** The program hasn't changed since the first review, so I looked where that one didn't.

### What I tried
- The rest of the report. For 5,000 generated plans, I replayed its lines on the old plan, and always
  got just the runs of the new grids. The reasons for losses, the values no longer tested, the
  overruled additions, the possible misspellings and the total of merged runs were right. I wrote 921
  of the results back as plans, and each gave the same runs in no more grids.
- How short the list is. On 1,500 plans with up to 8 exclusions and 6 additions, it had 4% more grids
  in all than cutting up the written grids gives, and 40% more at worst. But see question 7.
- Values and text: one number written in several ways, numbers against text and Booleans, wrong JSON
  types in rules and labs, keys repeated through escapes, and every Unicode character in a name.
- Files: odd arguments, names that are very long or aren't UTF-8, looping and dangling links, an input
  reached through a descriptor, and 45 signals during a write. Those always left the old plans or the
  new ones, and the old ones had a hidden temporary file beside them.
- Size: 200 matrices of 50 phones with four preferences and a lab of 3,000 (6 s), 1,000 matrices of 100
  phones with a lab of 1,000 (19 s, though no run moved), and 300 copies of an addition of 100,000
  runs (7 s).

### For the owner to decide
These all follow README.md or NOTES.md, but could hurt a user. Questions 1 to 6 are still open.

7. **Should one exclusion cost you all of the written grids?** `b c d / 12 14 15 / de` with the
   additions `b d f / 15 / ja` and `e f / 13 14 / de en ja` gives three grids. Excluding just the run
   `b / 12 / de` gives six, where splitting the first grid in two would give four. With 20 random
   written grids that were apart, excluding one run typically gave 40, and at worst 67 where 23 would do.
8. **Should a preference that can't work for a phone get a warning?** With `{"nearest": "screen"}`, a
   phone that says `"scren": 6.1` goes to the lab's first phone, a 12.9-inch tablet, though the lab has
   a 6.1-inch phone. The plan is accepted as long as another phone spells it right. Likewise,
   `{"same": "maker"}` does nothing if the plan says "google" and the lab says "Google". Both moves are
   reported, with no warning and exit 0.
9. **Should an exclusion be pointed out if it names a stand-in that can't be used?** Take a matrix whose
   only system is "14", which is exact, and the mistyped exclusion
   `{"systems": ["14.0"], "languages": ["ar"]}`. The Arabic runs stay in the grids, and the report lists
   "14.0" as a possible misspelling. With `same_major` and any lab phone that has "14.0", that line
   disappears, though the exclusion still can't match any run.
