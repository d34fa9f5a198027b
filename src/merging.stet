// Chooses between two ways to merge a matrix's runs into grids: all together, or one written grid
// at a time. The written grids are the matrix's own and its additions.
part proofs/merging

import ./cover { times_run }
import ./grid { Axis, Grid, Run }
import ./outcome { Outcomes }

// Whether `run` is among those that a written grid comes to, after exclusions, substitutions and
// losses. An excluded run has no outcome.
spec fn comes_to(written: Grid, outcomes: Outcomes, run: Run) -> Bool {
  any wanted, outcome in outcomes { written.has(wanted) and outcome.performed(wanted) == run }
}

spec fn share_no_run(grids: [Grid]) -> Bool {
  every run: Run { times_run(grids, run) <= 1 }
}

// Whether each written grid comes to just the runs of the grid at its position in `after`, and no
// two of those share a run.
pub spec fn stay_plain(written: [Grid], outcomes: Outcomes, after: [Grid]) -> Bool {
  after.size == written.size
    and (every at, grid in after {
      every run: Run { grid.has(run) == comes_to(written[at], outcomes, run) }
    })
    and share_no_run(after)
}

pub spec fn has_runs(grid: Grid) -> Bool {
  any run: Run { grid.has(run) }
}

fn performed_for(wanted: Run, outcomes: Outcomes) -> Run? {
  (try outcomes.get(wanted)).performed(wanted)
}

// The runs that a written grid comes to, less those that an earlier one has.
fn own_runs(written: Grid, outcomes: Outcomes, earlier: Set<Run>) -> Set<Run> {
  claim every run: Run {
    result.has(run) == (comes_to(written, outcomes, run) and not earlier.has(run))
  }

  Set.of(written.runs().filter_map(wanted => {
    run = try performed_for(wanted, outcomes)
    if earlier.has(run) { none } else { run }
  }))
}

fn first_run(grid: Grid) -> List<Text> {
  Axis.all.filter_map(axis => grid.values(axis).keys().first())
}

// Puts grids in the order that `cover` gives. That sorts by size alone, since its grids start out
// in the order of their first runs. These come from several calls of it, in the order that the plan
// was written, so they have to be put in that order first.
fn largest_first(grids: [Grid]) -> List<Grid> {
  claim result.size == grids.size
  claim every run: Run { times_run(result, run) == times_run(grids, run) }

  var sorted = grids.sorted_by(grid => first_run(grid))
  sorted.sort_by_int(grid => -grid.size())
  sorted
}

// The greedy grids of each written grid's own runs, if they're fewer in all than `to_beat`.
fn shorter_list(written: [Grid], outcomes: Outcomes, to_beat: Int) -> List<Grid>? {
  claim if result is some(shorter) {
    shorter.size < to_beat and every run: Run {
      times_run(shorter, run) == Int(any grid in written { comes_to(grid, outcomes, run) })
    }
  }

  claim every after: List<Grid> {
    if stay_plain(written, outcomes, after) {
      (result?.size else to_beat) <= after.count(grid => has_runs(grid))
    }
  }

  var grids = List<Grid>(), covered = Set<Run>()
  for at, grid in written {
    invariant every run: Run {
      covered.has(run) == any earlier in 0..at { comes_to(written[earlier], outcomes, run) }
    }

    invariant every run: Run { times_run(grids, run) == Int(covered.has(run)) }
    invariant every after: List<Grid> {
      if stay_plain(written, outcomes, after) {
        grids.size <= after[..at].count(each => has_runs(each))
      }
    }

    if grids.size >= to_beat { return none }

    own = own_runs(grid, outcomes, covered)
    prove every after: List<Grid> {
      if stay_plain(written, outcomes, after) {
        cover.is_complete(own) and (own.is_empty() or has_runs(after[at]))
      }
    } by {
      if stay_plain(written, outcomes, after) {
        plain_grid_keeps_its_runs(written, outcomes, after, at, own)
      }
    }

    grids.append(cover.cover(own))
    covered.add_all(own)
  }

  if grids.size < to_beat { largest_first(grids) } else { none }
}

// Merges the runs all together, unless merging one written grid at a time gives fewer grids.
pub fn grids_for(written: [Grid], outcomes: Outcomes, performed: Set<Run>) -> List<Grid> {
  proved require is_all_from(written, outcomes, performed)
  claim every run: Run { times_run(result, run) == Int(performed.has(run)) }
  claim identical(result, cover.cover(performed)) or result.size < cover.cover(performed).size
  claim every after: List<Grid> {
    if stay_plain(written, outcomes, after) { result.size <= after.count(grid => has_runs(grid)) }
  }

  greedy = cover.cover(performed)

  // With no additions, the two ways are the same.
  if written.size == 1 {
    prove every after: List<Grid> {
      if stay_plain(written, outcomes, after) { greedy.size <= Int(has_runs(after[0])) }
    } by {
      if stay_plain(written, outcomes, after) {
        plain_grid_keeps_its_runs(written, outcomes, after, 0, performed)
      }
    }

    return greedy
  }

  shorter_list(written, outcomes, greedy.size) else greedy
}
