// The lemmas behind a conversion's claims, and the proof that `replace_with` never loses a run.
part of plan

// The places that a search for a stand-in goes through are just those that the rules allow.
proof fn stand_in_choices(placer: Placer, run: Run, ranking: [Text], systems: [Text]) {
  spec plan = placer.plan
  spec matrix = placer.matrix
  spec lab = placer.lab

  require plan.is_ranking(lab, run.device, ranking), plan.are_stand_ins(lab, run.system, systems)
  require not matrix.exact_systems.has(run.system)
  require every system in systems { matrix.are_exclusions_on(system, placer.stand_in_exclusions) }

  claim every device: Text {
    every system: Text {
      plan.is_candidate(matrix, lab, run, device, system)
        == ((device == run.device or ranking.has(device))
          and systems.has(system)
          and has_phone_with(lab, device, system))
    }
  }

  claim every device: Text {
    every system: Text {
      plan.may_change(matrix, lab, run, device, system)
        == ((device == run.device or ranking.has(device))
          and systems.has(system)
          and can_take(Run { ..run, system }, device, placer.stand_in_exclusions, lab))
    }
  }
}

proof fn fair_runs_are_allowed(
  plan: Plan,
  matrix: Matrix,
  lab: Lab,
  wanted: Run,
  outcome: Outcome,
) {
  require matrix.wants(wanted), plan.is_fair(matrix, lab, wanted, outcome)
  claim if outcome.performed(wanted) is some(run) {
    every exclusion in matrix.exclusions { not exclusion.matches(run) }
  }
}

spec fn Plan.differs_only_in_replacements(self, other: Plan) -> Bool {
  identical(@rules, other.rules) and every name: Text {
    match (@phones.get(name), other.phones.get(name)) {
      (some(phone), some(twin)) =>
        identical(twin, OldPhone { ..phone, replace_with: twin.replace_with })
      (none, none) => true
      else => false
    }
  }
}

// Whatever `replace_with` says, the same runs are kept, the same change system and the same are
// lost.
pub proof fn replacements_only_choose_the_phone(one: Plan, other: Plan, matrix: Matrix, lab: Lab) {
  require one.differs_only_in_replacements(other)
  require one.describes_phones_of(matrix), other.describes_phones_of(matrix)
  claim every run, outcome in one.convert(matrix, lab).outcomes {
    other.convert(matrix, lab).outcomes.get(run) is some(counterpart) and match outcome {
      :kept => counterpart is :kept
      :moved(_) => counterpart is :moved(_)
      :changed(_, _) => counterpart is :changed(_, _)
      :lost(_) => counterpart is :lost(_)
    }
  }

  prove every replaced: Text {
    every device: Text {
      one.matches_essentials(lab, replaced, device)
        == other.matches_essentials(lab, replaced, device)
    }
  }

  prove every run: Run {
    one.is_stranded(matrix, lab, run) == other.is_stranded(matrix, lab, run)
  }

  prove every run: Run {
    one.cannot_change(matrix, lab, run) == other.cannot_change(matrix, lab, run)
  }
}
