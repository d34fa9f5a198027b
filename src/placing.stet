// Decides where each wanted run of a matrix is performed, if anywhere. It stays on its own phone if
// it can, or else goes to a substitute, or else to a stand-in for its system.
part of plan

// What came of looking for a place for a run. It's `excluded` if the lab has such places, and an
// exclusion rules out every one.
type Search = found(device: Text, system: Text) | excluded | not_offered

// Finds the first of `devices` that can take the run on any of `systems`, with the first of those.
// It's inline because that's faster for the callers that pass one device or one system.
inline fn search(
  run: Run,
  devices: [Text],
  systems: [Text],
  exclusions: [Pattern],
  lab: Lab,
) -> Search {
  claim if result is :found(device, system) {
    is_first_device(run, device, devices, systems, exclusions, lab)
      and is_first_system(run, device, system, systems, exclusions, lab)
  } else {
    (every device in devices { not can_take_any(run, device, systems, exclusions, lab) })
      and (result is :excluded) == any device in devices { offers_any(lab, device, systems) }
  }

  if systems.is_empty() { return :not_offered }

  var is_offered = false
  for device in devices {
    phone = lab.phones.get(device) else continue
    for system in systems {
      if not phone.systems.has(system) { continue }
      if not matches_any(exclusions, Run { ..run, device, system }) {
        return :found(device, system)
      }

      is_offered = true
    }
  }

  if is_offered { :excluded } else { :not_offered }
}

// The stand-ins for each system that the matrix lists, best first.
pub fn Plan.stand_ins(self, matrix: Matrix, lab: Lab) -> Map<Text, List<Text>> {
  claim every run: Run {
    if matrix.wants(run) {
      result.get(run.system) is some(listed) and @are_stand_ins(lab, run.system, listed)
    }
  }

  // Only `same_major` needs the lab's systems, and a large lab has many to collect.
  offered = if @rules.systems.same_major { lab.systems() } else { Set() }
  var found = Map<Text, List<Text>>()
  systems = matrix.listed(:system)
  for system in systems {
    invariant every each in systems { _rest.has(each) or found.has(each) }
    invariant every each, listed in found { @are_stand_ins(lab, each, listed) }

    found[system] = @rules.systems.stand_ins(system, offered)
  }

  found
}

pub fn all_stand_ins(by_system: Map<Text, List<Text>>) -> Set<Text> {
  claim every _, listed in by_system {
    every system in listed { result.has(system) }
  }

  var systems = Set<Text>()
  for _, listed in by_system { systems.extend(listed) }
  systems
}

// What's the same for every run of one matrix.
type Placer {
  plan: read Plan,
  matrix: read Matrix,
  lab: read Lab,
  stand_ins: Map<Text, List<Text>>,

  // The matrix's exclusions match a system by its exact name. These also match any equal version,
  // and apply only to a run that would move to a stand-in.
  stand_in_exclusions: List<Pattern>,
}
  claim every run: Run {
    if @matrix.wants(run) {
      @stand_ins.get(run.system) is some(listed) and @plan.are_stand_ins(@lab, run.system, listed)
    }
  }

  claim every _, listed in @stand_ins {
    every system in listed { @matrix.are_exclusions_on(system, @stand_in_exclusions) }
  }

fn Placer.new(plan: Plan, matrix: Matrix, lab: Lab) -> Placer {
  stand_ins = plan.stand_ins(matrix, lab)
  stand_in_exclusions = matrix.exclusions_on(all_stand_ins(stand_ins))
  Placer { plan, matrix, lab, stand_ins, stand_in_exclusions }
}

fn Placer.find_substitute(self, run: Run, ranking: [Text]) -> Search {
  proved require @plan.is_ranking(@lab, run.device, ranking)
  claim if result is :found(device, _) {
    @plan.is_best_substitute(@matrix, @lab, run, device)
  } else {
    (every device: Text { not @plan.may_substitute(@matrix, @lab, run, device) })
      and (result is :excluded) == @plan.explains(@lab, run, :all_excluded)
  }

  search(run, ranking, [run.system], @matrix.exclusions, @lab)
}

// The run's own phone is tried first, and then the substitutes.
fn Placer.find_stand_in(self, run: Run, ranking: [Text]) -> Search {
  proved require @matrix.wants(run), @plan.is_ranking(@lab, run.device, ranking)
  claim if result is :found(device, system) {
    @plan.is_best_change(@matrix, @lab, run, device, system)
  } else {
    @plan.cannot_change(@matrix, @lab, run)
      and (result is :excluded) == @plan.has_candidate(@matrix, @lab, run)
  }

  if @matrix.exact_systems.has(run.system) { return :not_offered }

  systems = @stand_ins[run.system]
  proof stand_in_choices(self, run, ranking, systems)
  on_own_phone = search(run, [run.device], systems, @stand_in_exclusions, @lab)
  if on_own_phone is :found(_, _) { return on_own_phone }

  prove every system: Text { not @plan.may_change(@matrix, @lab, run, run.device, system) }
  on_substitute = search(run, ranking, systems, @stand_in_exclusions, @lab)
  prove on_substitute is :found(_, _) or @plan.cannot_change(@matrix, @lab, run)
  if on_substitute is :not_offered { on_own_phone } else { on_substitute }
}

// `ranking` holds the phones that match the essential properties of the run's phone, best first.
fn Placer.place(self, run: Run, ranking: [Text]) -> Outcome {
  proved require @matrix.wants(run), @plan.is_ranking(@lab, run.device, ranking)
  claim @plan.is_fair(@matrix, @lab, run, result)

  if @lab.offers(run.device, run.system) { return :kept }

  substitute = @find_substitute(run, ranking)
  if substitute is :found(device, _) { return :moved(device) }

  stand_in = @find_stand_in(run, ranking)
  if stand_in is :found(device, system) { return :changed(device, system) }

  if stand_in is :excluded { return :lost(:stand_ins_excluded) }
  if substitute is :excluded { return :lost(:all_excluded) }
  :lost(if ranking.is_empty() { :no_match } else { :no_system })
}

fn Plan.place_all(self, matrix: Matrix, lab: Lab) -> Outcomes {
  proved require @describes_phones_of(matrix)
  claim every run: Run { result.has(run) == matrix.wants(run) }
  claim every run, outcome in result { @is_fair(matrix, lab, run, outcome) }

  placer = Placer(self, matrix, lab)
  var rankings = Map<Text, List<Text>>(), outcomes = Outcomes()
  wanted = matrix.wanted_runs()
  for run in wanted {
    invariant every each: Run {
      outcomes.has(each) == (wanted.has(each) and not _rest.has(each))
    }

    invariant every replaced, ranking in rankings { @is_ranking(lab, replaced, ranking) }
    invariant every placed, outcome in outcomes { @is_fair(matrix, lab, placed, outcome) }

    ranking = rankings.get_or_insert_by(run.device, () => {
      phone = @phones.get(run.device) else panic("a plan describes every phone that it uses")
      @rules.ranked_substitutes(phone, lab)
    })

    outcomes[run] = placer.place(run, ranking)
  }

  outcomes
}
