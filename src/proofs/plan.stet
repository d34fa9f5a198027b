// What the proofs of placing rely on, and the proof that `replace_with` never loses a run.
part of plan

spec fn can_take_any(
  run: Run,
  device: Text,
  systems: [Text],
  exclusions: [Pattern],
  lab: Lab,
) -> Bool {
  any system in systems { can_take(Run { ..run, system }, device, exclusions, lab) }
}

spec fn offers_any(lab: Lab, device: Text, systems: [Text]) -> Bool {
  any system in systems { has_phone_with(lab, device, system) }
}

// Whether `ranking` holds just the phones that may take the place of `replaced`, best first.
spec fn Plan.is_ranking(self, lab: Lab, replaced: Text, ranking: [Text]) -> Bool {
  (every device: Text {
    ranking.has(device) == @matches_essentials(lab, replaced, device)
  })
    and every later in 0..ranking.size {
      every at in 0..later { @ranks_before(lab, replaced, ranking[at], ranking[later]) }
    }
}

// Whether `listed` holds only stand-ins for `system`, best first, and all that the lab has.
spec fn Plan.are_stand_ins(self, lab: Lab, system: Text, listed: [Text]) -> Bool {
  (every name in listed { @rules.systems.allows(system, name) })
    and (every device: Text {
      every name: Text {
        if has_phone_with(lab, device, name) and @rules.systems.allows(system, name) {
          listed.has(name)
        }
      }
    })
    and every later in 0..listed.size {
      every at in 0..later {
        listed[at] == listed[later]
          or @rules.systems.ranks_before(system, listed[at], listed[later])
      }
    }
}

proof fn fair_runs_are_allowed(
  plan: Plan,
  matrix: Matrix,
  lab: Lab,
  wanted: Run,
  outcome: Outcome,
) {
  require matrix.wants(wanted), plan.is_fair(matrix, lab, wanted, outcome)
  claim if outcome.performed(wanted) is some(run) {
    every exclusion in matrix.exclusions { not exclusion.matches(run) }
  }
}

spec fn Plan.differs_only_in_replacements(self, other: Plan) -> Bool {
  identical(@rules, other.rules) and every name: Text {
    match (@phones.get(name), other.phones.get(name)) {
      (some(phone), some(twin)) =>
        identical(twin, OldPhone { ..phone, replace_with: twin.replace_with })
      (none, none) => true
      else => false
    }
  }
}

// Whatever `replace_with` says, the same runs are kept, the same change system and the same are
// lost.
pub proof fn replacements_only_choose_the_phone(one: Plan, other: Plan, matrix: Matrix, lab: Lab) {
  require one.differs_only_in_replacements(other)
  require one.describes_phones_of(matrix), other.describes_phones_of(matrix)
  claim every run, outcome in one.convert(matrix, lab).outcomes {
    other.convert(matrix, lab).outcomes.get(run) is some(counterpart) and match outcome {
      :kept => counterpart is :kept
      :moved(_) => counterpart is :moved(_)
      :changed(_, _) => counterpart is :changed(_, _)
      :lost(_) => counterpart is :lost(_)
    }
  }

  prove every replaced: Text {
    every device: Text {
      one.matches_essentials(lab, replaced, device)
        == other.matches_essentials(lab, replaced, device)
    }
  }

  prove every run: Run {
    one.is_stranded(matrix, lab, run) == other.is_stranded(matrix, lab, run)
  }

  prove every run: Run {
    one.cannot_change(matrix, lab, run) == other.cannot_change(matrix, lab, run)
  }
}
