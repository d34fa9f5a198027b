// Finds what a conversion changed: the runs that moved, and the coverage that disappeared.
import ./grid { Axis, Run }
import ./matrix { Matrix }
import ./outcome { Loss, Outcome, on_device }
import ./phones { Lab }
import ./plan { Conversion, Plan }

// The runs of one old phone that moved to one substitute, or from one system to one stand-in. A run
// is merged if it was already going to be performed, so that two wanted runs have become one.
pub data Substitution { runs: Set<Run> = Set(), merged_count: Int = 0 }

// Both maps' keys begin with the old phone.
pub data Changes {
  substitutions: Map<(Text, Text), Substitution> = Map(),
  losses: Map<(Text, Loss), Set<Run>> = Map(),
  wanted_by_device: Map<Text, Int> = Map(),
}

spec fn Changes.lists(self, phone: Text, outcome: Outcome, run: Run) -> Bool {
  match outcome {
    :kept | :changed(_, _) => false
    :moved(device) => @substitutions.get((phone, device)) is some(listed) and listed.runs.has(run)
    :lost(loss) => @losses.get((phone, loss)) is some(runs) and runs.has(run)
  }
}

spec fn Changes.merged_count(self, phone: Text, device: Text) -> Int {
  if @substitutions.get((phone, device)) is some(listed) { listed.merged_count } else { 0 }
}

// Whether the run at this position is one of `phone`'s, and moved onto a run that `device` performs
// anyway: for itself, or for an earlier run.
spec fn is_merged(outcomes: Map<Run, Outcome>, at: Int, phone: Text, device: Text) -> Bool {
  if at < 0 or at >= outcomes.size { return false }
  run = outcomes.key_at(at)
  target = on_device(run, device)
  run.device == phone
    and outcomes.value_at(at) == :moved(device)
    and (outcomes.get(target) == :kept or was_moved_to(outcomes, at, target))
}

// Whether one of the runs before position `end` moved onto `target`.
spec fn was_moved_to(outcomes: Map<Run, Outcome>, end: Int, target: Run) -> Bool {
  any at in 0..min(end, outcomes.size) {
    outcomes.value_at(at) is :moved(device) and on_device(outcomes.key_at(at), device) == target
  }
}

pub fn changes_in(conversion: Conversion) -> Changes {
  spec outcomes = conversion.outcomes

  // Each moved or lost run is listed under its own phone and outcome, and nothing else is.
  claim every phone: Text {
    every outcome: Outcome {
      every run: Run {
        result.lists(phone, outcome, run)
          == (outcome is :moved(_) | :lost(_)
            and run.device == phone
            and outcomes.get(run) == outcome)
      }
    }
  }

  claim every phone: Text {
    (result.wanted_by_device.get(phone) else 0)
      == outcomes.entry_list().count(entry => entry.key.device == phone)
  }

  claim every phone: Text {
    every device: Text {
      result.merged_count(phone, device)
        == range_list(0, outcomes.size).count(at => is_merged(outcomes, at, phone, device))
    }
  }

  var changes = Changes {}, moved_to = Set<Run>()
  for run, outcome in conversion.outcomes {
    spec done = outcomes.size - _rest.size()

    invariant every phone: Text {
      every fate: Outcome {
        every seen: Run {
          changes.lists(phone, fate, seen)
            == (fate is :moved(_) | :lost(_)
              and seen.device == phone
              and outcomes.get(seen) == fate
              and not _rest.has(seen))
        }
      }
    }

    invariant every phone: Text {
      (changes.wanted_by_device.get(phone) else 0)
        == outcomes.entry_list()[..done].count(entry => entry.key.device == phone)
    }

    invariant every target: Run {
      if outcomes.get(target) != :kept {
        moved_to.has(target) == was_moved_to(outcomes, done, target)
      }
    }

    invariant every phone: Text {
      every device: Text {
        changes.merged_count(phone, device)
          == range_list(0, done).count(at => is_merged(outcomes, at, phone, device))
      }
    }

    changes.wanted_by_device.increment(run.device)
    match outcome {
      :kept | :changed(_, _) => {}
      :moved(device) => {
        edit substitution =
          changes.substitutions.get_or_insert((run.device, device), Substitution {})
        substitution.runs.add(run)
        target = on_device(run, device)
        if conversion.outcomes.get(target) is some(:kept) or not moved_to.add(target) {
          substitution.merged_count += 1
        }
      }
      :lost(loss) => changes.losses.get_or_insert((run.device, loss), Set()).add(run)
    }
  }

  changes
}

// A phone, and a system on it.
pub data Setup { device: Text, system: Text }

fn setup_of(run: Run) -> Setup { Setup { device: run.device, system: run.system } }

// Whether `target` is performed for a run that keeps its system.
spec fn is_run_unchanged(outcomes: Map<Run, Outcome>, target: Run) -> Bool {
  any wanted, outcome in outcomes {
    outcome is not :changed(_, _) and outcome.performed(wanted) == target
  }
}

// Whether one of the runs before position `end` changed system and became `target`.
spec fn was_changed_to(outcomes: Map<Run, Outcome>, end: Int, target: Run) -> Bool {
  any at in 0..min(end, outcomes.size) {
    outcomes.value_at(at) is :changed(device, system)
      and Run { ..outcomes.key_at(at), device, system } == target
  }
}

// Whether the run at this position went from one setup to the other, and is performed there anyway.
spec fn is_merged_change(outcomes: Map<Run, Outcome>, at: Int, from: Setup, to: Setup) -> Bool {
  if at < 0 or at >= outcomes.size { return false }
  run = outcomes.key_at(at)
  target = Run { ..run, device: to.device, system: to.system }
  run.device == from.device
    and run.system == from.system
    and outcomes.value_at(at) == :changed(to.device, to.system)
    and (is_run_unchanged(outcomes, target) or was_changed_to(outcomes, at, target))
}

pub type SystemChanges = Map<(Setup, Setup), Substitution>

spec fn lists_change(changes: SystemChanges, from: Setup, to: Setup, run: Run) -> Bool {
  changes.get((from, to)) is some(listed) and listed.runs.has(run)
}

spec fn merged_changes(changes: SystemChanges, from: Setup, to: Setup) -> Int {
  if changes.get((from, to)) is some(listed) { listed.merged_count } else { 0 }
}

spec fn is_change(outcomes: Map<Run, Outcome>, from: Setup, to: Setup, run: Run) -> Bool {
  run.device == from.device
    and run.system == from.system
    and outcomes.get(run) == :changed(to.device, to.system)
}

fn runs_on_their_own_system(outcomes: Map<Run, Outcome>) -> Set<Run> {
  claim every run: Run { result.has(run) == is_run_unchanged(outcomes, run) }

  Set.of(outcomes.filter_map((wanted, outcome) => {
    if outcome is :changed(_, _) { none } else { outcome.performed(wanted) }
  }))
}

// The runs that changed system, by where they were wanted and where they're performed.
pub fn system_changes(outcomes: Map<Run, Outcome>) -> SystemChanges {
  claim every from: Setup {
    every to: Setup {
      every run: Run {
        lists_change(result, from, to, run) == is_change(outcomes, from, to, run)
      }
    }
  }

  claim every from: Setup {
    every to: Setup {
      merged_changes(result, from, to)
        == range_list(0, outcomes.size).count(at => is_merged_change(outcomes, at, from, to))
    }
  }

  var changes = SystemChanges()
  if not outcomes.any((_, outcome) => outcome is :changed(_, _)) { return changes }

  var performed = runs_on_their_own_system(outcomes)
  for run, outcome in outcomes {
    spec done = outcomes.size - _rest.size()

    invariant every from: Setup {
      every to: Setup {
        every seen: Run {
          lists_change(changes, from, to, seen)
            == (is_change(outcomes, from, to, seen) and not _rest.has(seen))
        }
      }
    }

    invariant every target: Run {
      performed.has(target)
        == (is_run_unchanged(outcomes, target) or was_changed_to(outcomes, done, target))
    }

    invariant every from: Setup {
      every to: Setup {
        merged_changes(changes, from, to)
          == range_list(0, done).count(at => is_merged_change(outcomes, at, from, to))
      }
    }

    :changed(device, system) = outcome else continue
    edit change = changes.get_or_insert((setup_of(run), Setup { device, system }), Substitution {})
    change.runs.add(run)
    if not performed.add(Run { ..run, device, system }) { change.merged_count += 1 }
  }

  changes
}

pub fn wanted_by_setup(outcomes: Map<Run, Outcome>) -> Map<Setup, Int> {
  claim every setup: Setup {
    (result.get(setup) else 0) == outcomes.entry_list()
      .count(entry => entry.key.device == setup.device and entry.key.system == setup.system)
  }

  var counts = Map<Setup, Int>()
  for run, _ in outcomes { counts.increment(setup_of(run)) }
  counts
}

pub fn vanished_values(conversion: Conversion, axis: Axis) -> Set<Text> {
  // They're the values that a wanted run has, and that no grid lists.
  claim every value: Text {
    result.has(value)
      == ((any run, _ in conversion.outcomes { run.value(axis) == value })
        and every grid in conversion.grids { not grid.values(axis).has(value) })
  }

  var values = Set<Text>()
  for run, _ in conversion.outcomes { values.add(run.value(axis)) }
  for grid in conversion.grids { values.remove_all(grid.values(axis)) }
  values
}

// The lab's systems that are stand-ins for those that the matrix lists.
fn offered_stand_ins(matrix: Matrix, old_plan: Plan, lab: Lab) -> Set<Text> {
  systems = plan.all_stand_ins(old_plan.stand_ins(matrix, lab))
  systems.filter(system => lab.phones.any((_, phone) => phone.systems.has(system)))
}

// The values that only an exclusion names. If one is misspelled, it lets its runs through.
pub fn unknown_values(matrix: Matrix, axis: Axis, old_plan: Plan, lab: Lab) -> Set<Text> {
  var unknown = Set<Text>()
  for exclusion in matrix.exclusions {
    if exclusion.values(axis) is some(values) { unknown.add_all(values) }
  }

  unknown.remove_all(matrix.listed(axis))
  if axis is :device { unknown.retain(device => not lab.phones.has(device)) }
  if axis is :system { unknown.remove_all(offered_stand_ins(matrix, old_plan, lab)) }
  unknown
}
