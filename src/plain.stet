// Keeps a matrix's written grids, if they stay complete and apart and the greedy list is longer.
//
// It guesses what each written grid comes to, and then checks the guesses. That rules out most
// matrices after a few lookups, where expanding them again would nearly double the time.
part proofs/plain

import ./cover { times_run }
import ./grid { Axis, Grid, Run }
import ./plan { Outcome }

type Outcomes = Map<Run, Outcome>

// Whether `run` is among those that a written grid comes to, after exclusions, substitutions and
// losses. An excluded run has no outcome.
spec fn comes_to(written: Grid, outcomes: Outcomes, run: Run) -> Bool {
  any wanted, outcome in outcomes { written.has(wanted) and outcome.performed(wanted) == run }
}

spec fn share_no_run(grids: [Grid]) -> Bool {
  every run: Run { times_run(grids, run) <= 1 }
}

// Whether each written grid comes to just the runs of the grid at its position in `after`, and no
// two of those share a run.
pub spec fn stay_plain(written: [Grid], outcomes: Outcomes, after: [Grid]) -> Bool {
  after.size == written.size
    and (every at, grid in after {
      every run: Run { grid.has(run) == comes_to(written[at], outcomes, run) }
    })
    and share_no_run(after)
}

pub spec fn has_runs(grid: Grid) -> Bool {
  any run: Run { grid.has(run) }
}

fn performed_for(wanted: Run, outcomes: Outcomes) -> Run? {
  (try outcomes.get(wanted)).performed(wanted)
}

// The phones and systems of a layer, which is what a written grid comes to in one language and
// orientation.
data Layer { devices: Set<Text> = Set(), systems: Set<Text> = Set() }

// A run's phone and system may both change, so this takes all of the grid's phones and systems.
fn layer_of(run: Run, written: Grid, outcomes: Outcomes) -> Layer {
  claim every item: LayerValue {
    result.lists(item) == is_in_layer(run, written, outcomes, item)
  }

  var layer = Layer {}
  for device in written.devices {
    invariant every item: LayerValue {
      layer.lists(item) == any seen in written.devices {
        not _rest.has(seen) and any each in written.systems {
          yields(Run { ..run, device: seen, system: each }, outcomes, item)
        }
      }
    }

    spec before = layer
    for system in written.systems {
      invariant every item: LayerValue {
        layer.lists(item)
          == (before.lists(item) or any seen in written.systems {
            not _rest.has(seen) and yields(Run { ..run, device, system: seen }, outcomes, item)
          })
      }

      done = performed_for(Run { ..run, device, system }, outcomes) else continue
      layer.devices.add(done.device)
      layer.systems.add(done.system)
    }
  }

  layer
}

fn has_layer(run: Run, written: Grid, outcomes: Outcomes) -> Bool {
  claim if written.has(run) { result == comes_to_layer(written, outcomes, run) }

  written.devices.any(device => written.systems.any(system => {
    performed_for(Run { ..run, device, system }, outcomes) is not none
  }))
}

fn sorted_set(values: Set<Text>) -> Set<Text> {
  claim every value: Text { result.has(value) == values.has(value) }

  Set.of(values.keys().sorted())
}

fn sorted_where(values: Set<Text>, is_kept: fn(Text) -> Bool) -> Set<Text> {
  claim every value: Text { result.has(value) == (values.has(value) and is_kept(value)) }

  Set.of(values.keys().filter(is_kept).sorted())
}

// What `written` comes to if that's a complete grid, or none if it comes to nothing. One layer of a
// complete grid has all of its phones and systems, and its other values are those that have layers.
fn guess(written: Grid, outcomes: Outcomes) -> Grid? {
  claim is_good_guess(result, written, outcomes)

  run = try written.first_run_where(wanted => performed_for(wanted, outcomes) is not none)
  layer = layer_of(run, written, outcomes)
  grid = Grid {
    devices: sorted_set(layer.devices),
    systems: sorted_set(layer.systems),
    languages: sorted_where(written.languages, language => {
      has_layer(Run { ..run, language }, written, outcomes)
    }),
    orientations: sorted_where(written.orientations, orientation => {
      has_layer(Run { ..run, orientation }, written, outcomes)
    }),
  }

  prove every name: Text {
    grid.devices.has(name) == any system: Text {
      comes_to(written, outcomes, Run { ..run, device: name, system })
    }
  } by {
    layer_has_device(run, written, outcomes, name)
  }

  prove every name: Text {
    grid.systems.has(name) == any device: Text {
      comes_to(written, outcomes, Run { ..run, device, system: name })
    }
  } by {
    layer_has_system(run, written, outcomes, name)
  }

  proof finds_a_good_guess(run, grid, written, outcomes)
  grid
}

// Whether `guessed` has only runs that are performed, and all of those that `written` comes to. If
// that's so of every guess, and no two share a run, then each has just its written grid's runs.
fn fits(guessed: Grid, written: Grid, outcomes: Outcomes, performed: Set<Run>) -> Bool {
  claim result == lies_between(guessed, written, outcomes, performed)

  if guessed.first_run_where(run => not performed.has(run)) is not none { return false }
  missed = written.first_run_where(wanted => {
    performed_for(wanted, outcomes) is some(run) and not guessed.has(run)
  })

  missed is none
}

fn are_apart(grids: [Grid]) -> Bool {
  claim result == share_no_run(grids)

  var seen = Set<Run>()
  for at, grid in grids {
    invariant share_no_run(grids[..at])
    invariant every run: Run { seen.has(run) == (times_run(grids[..at], run) > 0) }

    runs = grid.runs()
    if runs.any(run => seen.has(run)) { return false }
    seen.add_all(runs)
  }

  true
}

fn first_run(grid: Grid) -> List<Text> {
  Axis.all.filter_map(axis => grid.values(axis).keys().first())
}

// As in the greedy list, ties go by the first run, and not by how the plan was written.
fn largest_first(grids: [Grid]) -> List<Grid> {
  claim result.size == grids.size
  claim every run: Run { times_run(result, run) == times_run(grids, run) }

  var sorted = grids.sorted_by(grid => first_run(grid))
  sorted.sort_by_int(grid => -grid.size())
  sorted
}

// What the written grids come to, if they stay complete and apart and are fewer than `to_beat`.
pub fn shorter_list(
  written: [Grid],
  outcomes: Outcomes,
  performed: Set<Run>,
  to_beat: Int,
) -> List<Grid>? {
  proved require is_all_from(written, outcomes, performed)
  claim if result is some(shorter) {
    shorter.size < to_beat and every run: Run { times_run(shorter, run) == Int(performed.has(run)) }
  }

  claim every after: List<Grid> {
    if stay_plain(written, outcomes, after) {
      (result?.size else to_beat) <= after.count(grid => has_runs(grid))
    }
  }

  guesses = written.map(grid => guess(grid, outcomes))
  grids = guesses.filter_map(guessed => guessed)
  prove every after: List<Grid> {
    if stay_plain(written, outcomes, after) {
      grids.size == after.count(grid => has_runs(grid))
        and share_no_run(grids)
        and all_fit(guesses, written, outcomes, performed)
    }
  } by {
    if stay_plain(written, outcomes, after) {
      plain_guesses_pass(guesses, written, outcomes, performed, after)
    }
  }

  if grids.size >= to_beat { return none }

  for at, guessed in guesses {
    if guessed is some(grid) and not fits(grid, written[at], outcomes, performed) { return none }
  }

  if not are_apart(grids) { return none }

  prove every run: Run { times_run(grids, run) == Int(performed.has(run)) } by {
    fitting_guesses_cover(guesses, written, outcomes, performed, run)
  }

  largest_first(grids)
}
