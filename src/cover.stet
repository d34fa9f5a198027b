// Covers a set of runs with grids that don't overlap and hold nothing else.
import ./grid { Grid, Run }
import ./merging

// How many times a lab that's given these grids performs the run.
pub spec fn times_run(grids: [Grid], run: Run) -> Int { grids.count(grid => grid.has(run)) }

fn is_exact_cover(grids: [Grid], runs: Set<Run>) -> Bool {
  claim if result {
    every run: Run { times_run(grids, run) == Int(runs.has(run)) }
  }

  var covered = Set<Run>()
  for at, grid in grids {
    invariant every run: Run { times_run(grids[..at], run) == Int(covered.has(run)) }

    held = grid.runs()
    if held.any(run => covered.has(run)) { return false }
    covered.add_all(held)
  }

  covered == runs
}

pub fn cover(runs: Set<Run>) -> List<Grid> {
  claim every run: Run { times_run(result, run) == Int(runs.has(run)) }

  grids = merging.propose_grids(runs)
  if not is_exact_cover(grids, runs) { panic("merging keeps every run exactly once") }
  grids
}
