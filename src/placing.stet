// Decides where each wanted run of a matrix is performed, if anywhere.
part of plan

// `ranking` holds the phones that match the essential properties of the run's phone, best first.
fn place(run: Run, ranking: [Text], matrix: Matrix, lab: Lab) -> Outcome {
  claim (result is :kept) == lab.offers(run.device, run.system)
  claim result is not :changed(_, _) | :lost(:stand_ins_excluded)
  claim if result is :moved(device) {
    any at in 0..ranking.size {
      ranking[at] == device
        and can_take(run, device, matrix.exclusions, lab)
        and every earlier in 0..at { not can_take(run, ranking[earlier], matrix.exclusions, lab) }
    }
  }

  claim if result is :lost(loss) {
    (every device in ranking { not can_take(run, device, matrix.exclusions, lab) })
      and (loss is :no_match) == ranking.is_empty()
      and (loss is :all_excluded) == any device in ranking { lab.offers(device, run.system) }
  }

  if lab.offers(run.device, run.system) { return :kept }

  var loss: Loss = if ranking.is_empty() { :no_match } else { :no_system }
  for device in ranking {
    if not lab.offers(device, run.system) { continue }
    if not matrix.excludes(on_device(run, device)) { return :moved(device) }
    loss = :all_excluded
  }

  :lost(loss)
}

fn best_stand_in(
  run: Run,
  device: Text,
  stand_ins: [Text],
  exclusions: [Pattern],
  lab: Lab,
) -> Text? {
  claim if result is some(system) {
    any at in 0..stand_ins.size {
      stand_ins[at] == system
        and can_take(Run { ..run, system }, device, exclusions, lab)
        and every earlier in 0..at {
          not can_take(Run { ..run, system: stand_ins[earlier] }, device, exclusions, lab)
        }
    }
  }

  claim if result is none { not can_take_any(run, device, stand_ins, exclusions, lab) }

  phone = try lab.phones.get(device)
  stand_ins.first_where(system => {
    phone.systems.has(system) and not matches_any(exclusions, Run { ..run, device, system })
  })
}

fn offers_any(lab: Lab, device: Text, systems: [Text]) -> Bool {
  claim result == any system in systems { has_phone_with(lab, device, system) }

  lab.phones.get(device) is some(phone) and systems.any(system => phone.systems.has(system))
}

// What becomes of a run that can't stay on its own system, where `loss` says why it can't.
fn Plan.place_on_stand_in(
  self,
  run: Run,
  loss: Loss,
  ranking: [Text],
  stand_ins: [Text],
  exclusions: [Pattern],
  matrix: Matrix,
  lab: Lab,
) -> Outcome {
  proved require @is_ranking(lab, run.device, ranking), @are_stand_ins(lab, run.system, stand_ins)
  proved require every system in stand_ins { matrix.are_exclusions_on(system, exclusions) }
  claim result is :changed(_, _) | :lost(_)
  claim if result is :changed(device, system) { @is_best_change(matrix, lab, run, device, system) }
  claim if result is :lost(reason) {
    @cannot_change(matrix, lab, run)
      and reason == if @has_candidate(matrix, lab, run) { Loss.stand_ins_excluded } else { loss }
  }

  if stand_ins.is_empty() or matrix.exact_systems.has(run.system) { return :lost(loss) }

  if best_stand_in(run, run.device, stand_ins, exclusions, lab) is some(system) {
    return :changed(run.device, system)
  }

  for at, device in ranking {
    invariant every earlier in 0..at {
      not can_take_any(run, ranking[earlier], stand_ins, exclusions, lab)
    }

    if best_stand_in(run, device, stand_ins, exclusions, lab) is some(system) {
      return :changed(device, system)
    }
  }

  is_offered = offers_any(lab, run.device, stand_ins)
    or ranking.any(device => offers_any(lab, device, stand_ins))
  :lost(if is_offered { :stand_ins_excluded } else { loss })
}

// The stand-ins for each system that the matrix lists, best first.
pub fn Plan.stand_ins(self, matrix: Matrix, lab: Lab) -> Map<Text, List<Text>> {
  claim every run: Run {
    if matrix.wants(run) {
      result.get(run.system) is some(listed) and @are_stand_ins(lab, run.system, listed)
    }
  }

  // Only `same_major` needs the lab's systems, and a large lab has many to collect.
  offered = if @rules.systems.same_major { lab.systems() } else { Set() }
  var found = Map<Text, List<Text>>()
  systems = matrix.listed(:system)
  for system in systems {
    invariant every each in systems { _rest.has(each) or found.has(each) }
    invariant every each, listed in found { @are_stand_ins(lab, each, listed) }

    found[system] = @rules.systems.stand_ins(system, offered)
  }

  found
}

pub fn all_stand_ins(by_system: Map<Text, List<Text>>) -> Set<Text> {
  claim every _, listed in by_system {
    every system in listed { result.has(system) }
  }

  var systems = Set<Text>()
  for _, listed in by_system { systems.extend(listed) }
  systems
}

fn Plan.place_all(self, matrix: Matrix, lab: Lab) -> Outcomes {
  proved require @describes_phones_of(matrix)
  claim every run: Run { result.has(run) == matrix.wants(run) }
  claim every run, outcome in result { @is_fair(matrix, lab, run, outcome) }

  var rankings = Map<Text, List<Text>>(), outcomes = Outcomes()
  stand_ins = @stand_ins(matrix, lab)
  widened = matrix.exclusions_on(all_stand_ins(stand_ins))
  wanted = matrix.wanted_runs()
  for run in wanted {
    invariant every each: Run {
      outcomes.has(each) == (wanted.has(each) and not _rest.has(each))
    }

    invariant every replaced, ranking in rankings { @is_ranking(lab, replaced, ranking) }
    invariant every placed, outcome in outcomes { @is_fair(matrix, lab, placed, outcome) }

    if not rankings.has(run.device) {
      phone = @phones.get(run.device) else panic("a plan describes every phone that it uses")
      rankings[run.device] = @rules.ranked_substitutes(phone, lab)
    }

    ranking = rankings[run.device]
    var outcome = place(run, ranking, matrix, lab)
    prove @is_ranking(lab, run.device, ranking)
    if outcome is :lost(loss) {
      prove ranking.is_empty() or @matches_essentials(lab, run.device, ranking[0])
      prove @explains(lab, run, loss) and @is_stranded(matrix, lab, run)
      outcome = @place_on_stand_in(run, loss, ranking, stand_ins[run.system], widened, matrix, lab)
    }

    prove @is_fair(matrix, lab, run, outcome)
    outcomes[run] = outcome
  }

  outcomes
}
