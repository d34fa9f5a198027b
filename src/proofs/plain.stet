// Why the guesses are accepted whenever the written grids stay complete and apart, and why accepted
// ones hold every run exactly once.
part of plain

spec fn is_all_from(written: [Grid], outcomes: Outcomes, performed: Set<Run>) -> Bool {
  every run: Run {
    performed.has(run) == any grid in written { comes_to(grid, outcomes, run) }
  }
}

spec fn is_result(grid: Grid, written: Grid, outcomes: Outcomes) -> Bool {
  every run: Run { grid.has(run) == comes_to(written, outcomes, run) }
}

spec fn is_good_guess(guessed: Grid?, written: Grid, outcomes: Outcomes) -> Bool {
  if guessed is some(grid) {
    has_runs(grid)
      and (any run: Run { comes_to(written, outcomes, run) })
      and every complete: Grid {
        if is_result(complete, written, outcomes) { is_result(grid, written, outcomes) }
      }
  } else {
    every run: Run { not comes_to(written, outcomes, run) }
  }
}

spec fn lies_between(grid: Grid, written: Grid, outcomes: Outcomes, performed: Set<Run>) -> Bool {
  (every run: Run {
    if grid.has(run) { performed.has(run) }
  })
    and every run: Run {
      if comes_to(written, outcomes, run) { grid.has(run) }
    }
}

type LayerValue = device(Text) | system(Text)

spec fn Layer.lists(self, item: LayerValue) -> Bool {
  match item {
    :device(name) => @devices.has(name)
    :system(name) => @systems.has(name)
  }
}

// Whether `wanted` is performed on this phone, or on this system.
spec fn yields(wanted: Run, outcomes: Outcomes, item: LayerValue) -> Bool {
  performed_for(wanted, outcomes) is some(done)
    and (item == :device(done.device) or item == :system(done.system))
}

spec fn is_in_layer(run: Run, written: Grid, outcomes: Outcomes, item: LayerValue) -> Bool {
  any device in written.devices {
    any system in written.systems { yields(Run { ..run, device, system }, outcomes, item) }
  }
}

proof fn stays_in_layer(run: Run, written: Grid, outcomes: Outcomes) {
  require written.has(run)
  claim every device in written.devices {
    every system in written.systems {
      if performed_for(Run { ..run, device, system }, outcomes) is some(done) {
        comes_to(written, outcomes, Run { ..run, device: done.device, system: done.system })
      }
    }
  }
}

proof fn layer_has_device(run: Run, written: Grid, outcomes: Outcomes, name: Text) {
  require written.has(run)
  claim is_in_layer(run, written, outcomes, :device(name)) == any system: Text {
    comes_to(written, outcomes, Run { ..run, device: name, system })
  }

  stays_in_layer(run, written, outcomes)
}

proof fn layer_has_system(run: Run, written: Grid, outcomes: Outcomes, name: Text) {
  require written.has(run)
  claim is_in_layer(run, written, outcomes, :system(name)) == any device: Text {
    comes_to(written, outcomes, Run { ..run, device, system: name })
  }

  stays_in_layer(run, written, outcomes)
}

spec fn comes_to_layer(written: Grid, outcomes: Outcomes, run: Run) -> Bool {
  any done: Run {
    comes_to(written, outcomes, done)
      and done.language == run.language
      and done.orientation == run.orientation
  }
}

// Whether `grid` has just the phones and systems of the layer that `run` is in, and the languages
// and orientations of the layers that are found by changing one of those at a time.
spec fn is_found_from(run: Run, grid: Grid, written: Grid, outcomes: Outcomes) -> Bool {
  every value: Text {
    grid.devices.has(value) == (any system: Text {
      comes_to(written, outcomes, Run { ..run, device: value, system })
    })
      and grid.systems.has(value) == (any device: Text {
        comes_to(written, outcomes, Run { ..run, device, system: value })
      })
      and grid.languages.has(value)
        == (written.languages.has(value)
          and comes_to_layer(written, outcomes, Run { ..run, language: value }))
      and grid.orientations.has(value)
        == (written.orientations.has(value)
          and comes_to_layer(written, outcomes, Run { ..run, orientation: value }))
  }
}

proof fn finds_a_complete_grid(
  run: Run,
  grid: Grid,
  written: Grid,
  outcomes: Outcomes,
  complete: Grid,
) {
  require comes_to(written, outcomes, run), is_found_from(run, grid, written, outcomes)
  require is_result(complete, written, outcomes)
  claim is_result(grid, written, outcomes)

  prove complete.has(run)
  prove every device: Text {
    complete.devices.has(device) == complete.has(Run { ..run, device })
  }

  prove every device: Text { grid.devices.has(device) == complete.devices.has(device) }
  prove every system: Text {
    complete.systems.has(system) == comes_to(written, outcomes, Run { ..run, system })
  }

  prove every system: Text { grid.systems.has(system) == complete.systems.has(system) }
  prove every language: Text {
    complete.languages.has(language) == comes_to(written, outcomes, Run { ..run, language })
  }

  prove every language: Text {
    grid.languages.has(language) == complete.languages.has(language)
  }

  prove every orientation: Text {
    complete.orientations.has(orientation)
      == comes_to(written, outcomes, Run { ..run, orientation })
  }

  prove every orientation: Text {
    grid.orientations.has(orientation) == complete.orientations.has(orientation)
  }
}

proof fn finds_a_good_guess(run: Run, grid: Grid, written: Grid, outcomes: Outcomes) {
  require written.has(run), is_found_from(run, grid, written, outcomes)
  require performed_for(run, outcomes) is not none
  claim is_good_guess(grid, written, outcomes)

  if performed_for(run, outcomes) is some(first) {
    prove comes_to(written, outcomes, first)
    prove grid.has(first)
    prove every complete: Grid {
      if is_result(complete, written, outcomes) { is_result(grid, written, outcomes) }
    } by {
      if is_result(complete, written, outcomes) {
        finds_a_complete_grid(first, grid, written, outcomes, complete)
      }
    }
  }
}

spec fn are_good_guesses(guesses: [Grid?], written: [Grid], outcomes: Outcomes) -> Bool {
  guesses.size == written.size
    and every at, guessed in guesses { is_good_guess(guessed, written[at], outcomes) }
}

spec fn all_fit(
  guesses: [Grid?],
  written: [Grid],
  outcomes: Outcomes,
  performed: Set<Run>,
) -> Bool {
  guesses.size == written.size and every at, guessed in guesses {
    if guessed is some(grid) { lies_between(grid, written[at], outcomes, performed) }
  }
}

spec fn holds(guessed: Grid?, run: Run) -> Bool { guessed is some(grid) and grid.has(run) }

proof fn empty_guesses_add_nothing(guesses: [Grid?], run: Run) {
  claim times_run(guesses.filter_map(guessed => guessed), run)
    == guesses.count(guessed => holds(guessed, run))
}

proof fn same_size(guesses: [Grid?], after: [Grid]) {
  require guesses.size == after.size
  require every at, guessed in guesses { (guessed is not none) == has_runs(after[at]) }
  claim guesses.filter_map(guessed => guessed).size == after.count(grid => has_runs(grid))
}

proof fn plain_guesses_pass(
  guesses: [Grid?],
  written: [Grid],
  outcomes: Outcomes,
  performed: Set<Run>,
  after: [Grid],
) {
  require are_good_guesses(guesses, written, outcomes), is_all_from(written, outcomes, performed)
  require stay_plain(written, outcomes, after)
  claim guesses.filter_map(guessed => guessed).size == after.count(grid => has_runs(grid))
  claim share_no_run(guesses.filter_map(guessed => guessed))
  claim all_fit(guesses, written, outcomes, performed)

  prove every at, grid in after { is_result(grid, written[at], outcomes) }
  prove every at, guessed in guesses {
    every run: Run { holds(guessed, run) == after[at].has(run) }
  }

  same_size(guesses, after)
  prove every run: Run {
    times_run(guesses.filter_map(guessed => guessed), run) == times_run(after, run)
  } by {
    empty_guesses_add_nothing(guesses, run)
  }
}

proof fn fitting_guesses_cover(
  guesses: [Grid?],
  written: [Grid],
  outcomes: Outcomes,
  performed: Set<Run>,
  run: Run,
) {
  require are_good_guesses(guesses, written, outcomes), is_all_from(written, outcomes, performed)
  require all_fit(guesses, written, outcomes, performed)
  claim (times_run(guesses.filter_map(guessed => guessed), run) > 0) == performed.has(run)

  empty_guesses_add_nothing(guesses, run)
}
