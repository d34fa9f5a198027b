// The terms in which the findings' claims say where a run went, and whether it's merged.
part of findings

spec fn Place.holds(self, run: Run, kind: MoveKind) -> Bool {
  @device == run.device and match kind {
    :substitution => @system is none
    :system_change => @system == run.system
  }
}

spec fn Route.carries(self, run: Run, outcome: Outcome, kind: MoveKind) -> Bool {
  @from.holds(run, kind) and match kind {
    :substitution => @to.system is none and outcome == :moved(@to.device)
    :system_change => @to.system is some(system) and outcome == :changed(@to.device, system)
  }
}

// Whether one of the runs before position `end` came to `target` by this kind of move.
spec fn has_arrived(outcomes: Outcomes, kind: MoveKind, end: Int, target: Run) -> Bool {
  any at in 0..min(end, outcomes.size) {
    match kind {
      :substitution =>
        outcomes.value_at(at) is :moved(device) and Run { ..outcomes.key_at(at), device } == target
      :system_change => outcomes.value_at(at) is :changed(device, system)
        and Run { ..outcomes.key_at(at), device, system } == target
    }
  }
}

// Whether `target` is performed for a run that counts before the one at this position. A kept run
// counts first, then the substitutions in order, and then the changes of system in order.
spec fn is_taken(outcomes: Outcomes, kind: MoveKind, at: Int, target: Run) -> Bool {
  outcomes.get(target) == :kept
    or (kind is :system_change and has_arrived(outcomes, :substitution, outcomes.size, target))
    or has_arrived(outcomes, kind, at, target)
}

// Whether the run at this position took the route, and is performed there anyway.
spec fn is_merged(outcomes: Outcomes, kind: MoveKind, at: Int, route: Route) -> Bool {
  if at < 0 or at >= outcomes.size { return false }
  run = outcomes.key_at(at)
  target = Run { ..run, device: route.to.device, system: route.to.system else run.system }
  route.carries(run, outcomes.value_at(at), kind) and is_taken(outcomes, kind, at, target)
}
