// Keeps a matrix's written grids, if they stay complete and apart and the greedy list is longer.
//
// It guesses what each written grid comes to, and then checks the guesses. That rules out most
// matrices after a few lookups, where expanding them again would nearly double the time.
import ./grid { Axis, Grid, Run }
import ./plan { Outcome }

type Outcomes = Map<Run, Outcome>

// An excluded run has no outcome.
fn performed_for(wanted: Run, outcomes: Outcomes) -> Run? {
  (try outcomes.get(wanted)).performed(wanted)
}

// The lab's phones that perform `run` for any of these old phones.
fn performers(run: Run, devices: Set<Text>, outcomes: Outcomes) -> List<Text> {
  devices.filter_map(device => performed_for(Run { ..run, device }, outcomes)?.device)
}

fn sorted_where(values: Set<Text>, is_kept: fn(Text) -> Bool) -> Set<Text> {
  Set.of(values.keys().filter(is_kept).sorted())
}

// What `written` comes to if that's a complete grid, or none if it comes to nothing. All of a
// complete grid's values can be found from one of its runs, by changing one axis at a time.
fn guess(written: Grid, outcomes: Outcomes) -> Grid? {
  run = try written.first_run_where(wanted => performed_for(wanted, outcomes) is not none)
  Grid {
    devices: Set.of(performers(run, written.devices, outcomes).sorted()),
    systems: sorted_where(written.systems, system => {
      not performers(Run { ..run, system }, written.devices, outcomes).is_empty()
    }),
    languages: sorted_where(written.languages, language => {
      not performers(Run { ..run, language }, written.devices, outcomes).is_empty()
    }),
    orientations: sorted_where(written.orientations, orientation => {
      not performers(Run { ..run, orientation }, written.devices, outcomes).is_empty()
    }),
  }
}

// Whether `guessed` has only runs that are performed, and all of those that `written` comes to. If
// that's so of every guess, and no two share a run, then each has just its written grid's runs.
fn fits(guessed: Grid, written: Grid, outcomes: Outcomes, performed: Set<Run>) -> Bool {
  if guessed.first_run_where(run => not performed.has(run)) is not none { return false }
  missed = written.first_run_where(wanted => {
    performed_for(wanted, outcomes) is some(run) and not guessed.has(run)
  })

  missed is none
}

fn are_apart(grids: [Grid]) -> Bool {
  var seen = Set<Run>()
  for grid in grids {
    runs = grid.runs()
    if runs.any(run => seen.has(run)) { return false }
    seen.add_all(runs)
  }

  true
}

// What the written grids come to, if they stay complete and apart and are fewer than `to_beat`.
pub fn shorter_list(
  written: [Grid],
  outcomes: Outcomes,
  performed: Set<Run>,
  to_beat: Int,
) -> List<Grid>? {
  guesses = written.map(grid => guess(grid, outcomes))
  var grids = guesses.filter_map(guessed => guessed)
  if grids.size >= to_beat { return none }

  for at, guessed in guesses {
    if guessed is some(grid) and not fits(grid, written[at], outcomes, performed) { return none }
  }

  if not are_apart(grids) { return none }

  // As in the greedy list, ties go by the first run, and not by how the plan was written.
  grids.sort_by(grid => (-grid.size(), Axis.all.map(axis => copy grid.values(axis).key_at(0))))
  grids
}
