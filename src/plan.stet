// The old plan, and its conversion into grids that the new lab can run.
part placing, specs/plan, specs/placing, proofs/plan

import ./cover { times_run }
import ./grid { Grid, Run }
import ./matrix { Matrix, Pattern, matches_any }
import ./outcome { Loss, Outcome, Outcomes, performed_runs }
import ./phones { Lab, OldPhone, Rules }
import ./merging { has_runs, stay_plain }

pub data Plan { phones: Map<Text, OldPhone>, rules: Rules, matrices: List<Matrix> }

pub data Conversion { matrix: Matrix, outcomes: Outcomes, grids: List<Grid> }

pub fn Conversion.lost_count(self) -> Int { @outcomes.count((_, outcome) => outcome is :lost(_)) }

pub fn Plan.convert(self, matrix: Matrix, lab: Lab) -> Conversion {
  proved require @describes_phones_of(matrix)

  // A conversion never stops partway. `cover` says why its two exceptions are harmless.
  claim never panics except ["deep recursion", grid.Grid.size]

  // Each wanted run has an outcome, and is kept, moved, changed or lost only when it should be.
  claim every run: Run { result.outcomes.has(run) == matrix.wants(run) }
  claim every run, outcome in result.outcomes { @is_fair(matrix, lab, run, outcome) }

  // The grids hold each kept, moved or changed run exactly once, and nothing else.
  claim every wanted, outcome in result.outcomes {
    if outcome.performed(wanted) is some(run) { times_run(result.grids, run) == 1 }
  }

  claim every run: Run {
    if times_run(result.grids, run) > 0 {
      any wanted, outcome in result.outcomes { outcome.performed(wanted) == run }
    }
  }

  // Nothing goes untested without being marked as lost, and nothing is run that nobody asked for.
  claim every wanted, outcome in result.outcomes {
    outcome is :lost(_) or any run: Run {
      times_run(result.grids, run) == 1 and @tests_the_same(matrix, lab, run, wanted)
    }
  }

  claim every run: Run {
    if times_run(result.grids, run) > 0 {
      any wanted: Run {
        matrix.wants(wanted) and @tests_the_same(matrix, lab, run, wanted)
      }
    }
  }

  // Stand-ins change only runs that would have been lost: a run stays on its own system exactly
  // when a phone can take it there.
  claim every wanted, outcome in result.outcomes {
    (outcome is :kept | :moved(_)) == not @is_stranded(matrix, lab, wanted)
  }

  // Whatever was substituted, the lab is never asked for an excluded run, or one that it can't do.
  claim every run: Run {
    if times_run(result.grids, run) > 0 {
      has_phone_with(lab, run.device, run.system)
        and every exclusion in matrix.exclusions { not exclusion.matches(run) }
    }
  }

  // No run moves to a stand-in on which it's excluded, however that version is written.
  claim every wanted, outcome in result.outcomes {
    if outcome.performed(wanted) is some(run) and run.system != wanted.system {
      not matrix.excludes_version(run)
    }
  }

  // Written grids that stay complete and apart never come back as more grids.
  claim every after: List<Grid> {
    if stay_plain([matrix.base] + matrix.additions, result.outcomes, after) {
      result.grids.size <= after.count(grid => has_runs(grid))
    }
  }

  // The greedy list gives way only to a shorter one.
  claim identical(result.grids, cover.cover(performed_runs(result.outcomes)))
    or result.grids.size < cover.cover(performed_runs(result.outcomes)).size

  outcomes = @place_all(matrix, lab)
  prove every wanted, outcome in outcomes {
    if outcome.performed(wanted) is some(run) {
      every exclusion in matrix.exclusions { not exclusion.matches(run) }
    }
  } by {
    fair_runs_are_allowed(self, matrix, lab, wanted, outcome)
  }

  grids = merging.grids_for([matrix.base] + matrix.additions, outcomes, performed_runs(outcomes))
  Conversion { matrix, outcomes, grids }
}
