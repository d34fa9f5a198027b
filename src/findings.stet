// Finds what a conversion changed: the runs that moved, and the coverage that disappeared.
part specs/findings

import ./grid { Axis, Run }
import ./matrix { Matrix }
import ./outcome { Loss, Outcome, Outcomes }
import ./phones { Lab }
import ./plan { Conversion, Plan }

// A run moves either to a substitute on its own system, or to a stand-in on any phone.
pub type MoveKind = substitution | system_change

// One end of a move. It has a system only if the move changes that.
pub data Place { device: Text, system: Text? }

pub data Route { from: Place, to: Place }

// The runs that took one route. A run is merged if it's performed anyway for another, so that two
// wanted runs have become one.
pub data Move { runs: Set<Run> = Set(), merged_count: Int = 0 }

// It's inline so that looking a place up needn't copy its names.
inline fn MoveKind.place_of(self, run: Run) -> Place {
  Place { device: run.device, system: if self is :system_change { run.system } else { none } }
}

fn MoveKind.covers(self, outcome: Outcome) -> Bool {
  match self {
    :substitution => outcome is :moved(_)
    :system_change => outcome is :changed(_, _)
  }
}

fn runs_on_their_own_system(outcomes: Outcomes) -> Set<Run> {
  claim every run: Run {
    result.has(run) == is_taken(outcomes, :system_change, 0, run)
  }

  Set.of(outcomes.filter_map((wanted, outcome) => {
    if outcome is :changed(_, _) { none } else { outcome.performed(wanted) }
  }))
}

pub fn moves(outcomes: Outcomes, kind: MoveKind) -> Map<Route, Move> {
  // Each run that moved in this way is listed under its own route, and nothing else is.
  claim every route: Route {
    every run: Run {
      (result.get(route) is some(move) and move.runs.has(run))
        == (outcomes.get(run) is some(outcome) and route.carries(run, outcome, kind))
    }
  }

  claim every route: Route {
    (result.get(route)?.merged_count else 0)
      == range_list(0, outcomes.size).count(at => is_merged(outcomes, kind, at, route))
  }

  var found = Map<Route, Move>()
  if not outcomes.any((_, outcome) => kind.covers(outcome)) { return found }

  // Only kept runs count before a substitution, and it's quicker to look those up than to collect
  // them.
  var taken = if kind is :substitution { Set<Run>() } else { runs_on_their_own_system(outcomes) }
  for run, outcome in outcomes {
    spec done = outcomes.size - _rest.size()

    invariant every route: Route {
      every seen: Run {
        (found.get(route) is some(listed) and listed.runs.has(seen))
          == (outcomes.get(seen) is some(fate)
            and route.carries(seen, fate, kind)
            and not _rest.has(seen))
      }
    }

    invariant every each: Run {
      (taken.has(each) or (kind is :substitution and outcomes.get(each) == :kept))
        == is_taken(outcomes, kind, done, each)
    }

    invariant every route: Route {
      (found.get(route)?.merged_count else 0)
        == range_list(0, done).count(at => is_merged(outcomes, kind, at, route))
    }

    if not kind.covers(outcome) { continue }
    target = outcome.performed(run) else panic("a run that moved is performed")
    edit move =
      found.get_or_insert(Route { from: kind.place_of(run), to: kind.place_of(target) }, Move {})
    move.runs.add(run)
    is_kept = kind is :substitution and outcomes.get(target) is some(:kept)
    if is_kept or not taken.add(target) { move.merged_count += 1 }
  }

  found
}

// How many runs are wanted at each place that this kind of move could start from.
pub fn wanted_counts(outcomes: Outcomes, kind: MoveKind) -> Map<Place, Int> {
  claim every place: Place {
    (result.get(place) else 0) == outcomes.entry_list().count(entry => place.holds(entry.key, kind))
  }

  var counts = Map<Place, Int>()
  for run, _ in outcomes { counts.increment(kind.place_of(run)) }
  counts
}

// The lost runs, by their phone and the reason.
pub fn losses(outcomes: Outcomes) -> Map<(Text, Loss), Set<Run>> {
  claim every phone: Text {
    every loss: Loss {
      every run: Run {
        (result.get((phone, loss)) is some(runs) and runs.has(run))
          == (run.device == phone and outcomes.get(run) == :lost(loss))
      }
    }
  }

  var found = Map<(Text, Loss), Set<Run>>()
  for run, outcome in outcomes {
    invariant every phone: Text {
      every reason: Loss {
        every seen: Run {
          (found.get((phone, reason)) is some(runs) and runs.has(seen))
            == (seen.device == phone
              and outcomes.get(seen) == :lost(reason)
              and not _rest.has(seen))
        }
      }
    }

    if outcome is :lost(loss) { found.get_or_insert((run.device, loss), Set()).add(run) }
  }

  found
}

pub fn vanished_values(conversion: Conversion, axis: Axis) -> Set<Text> {
  // They're the values that a wanted run has, and that no grid lists.
  claim every value: Text {
    result.has(value)
      == ((any run, _ in conversion.outcomes { run.value(axis) == value })
        and every grid in conversion.grids { not grid.values(axis).has(value) })
  }

  var values = Set<Text>()
  for run, _ in conversion.outcomes { values.add(run.value(axis)) }
  for grid in conversion.grids { values.remove_all(grid.values(axis)) }
  values
}

// The lab's systems that are stand-ins for those that the matrix lists.
fn offered_stand_ins(matrix: Matrix, old_plan: Plan, lab: Lab) -> Set<Text> {
  systems = plan.all_stand_ins(old_plan.stand_ins(matrix, lab))
  systems.filter(system => lab.phones.any((_, phone) => phone.systems.has(system)))
}

// The values that only an exclusion names. If one is misspelled, it lets its runs through.
pub fn unknown_values(matrix: Matrix, axis: Axis, old_plan: Plan, lab: Lab) -> Set<Text> {
  var unknown = Set<Text>()
  for exclusion in matrix.exclusions {
    if exclusion.values(axis) is some(values) { unknown.add_all(values) }
  }

  unknown.remove_all(matrix.listed(axis))
  if axis is :device { unknown.retain(device => not lab.phones.has(device)) }
  if axis is :system { unknown.remove_all(offered_stand_ins(matrix, old_plan, lab)) }
  unknown
}
