// The old plan, and its conversion into grids that the new lab can run.
import ./cover { times_run }
import ./grid { Grid, Run }
import ./matrix { Matrix, Pattern, matches_any }
import ./outcome { Loss, Outcome, Outcomes, on_device, performed_runs }
import ./phones { Lab, OldPhone, Rules }
import ./merging { has_runs, stay_plain }

pub data Plan { phones: Map<Text, OldPhone>, rules: Rules, matrices: List<Matrix> }

pub data Conversion { matrix: Matrix, outcomes: Outcomes, grids: List<Grid> }

pub fn Conversion.lost_count(self) -> Int { @outcomes.count((_, outcome) => outcome is :lost(_)) }

// The claims use these in place of the code's own tests, so that a slip in one of those shows.
spec fn has_phone_with(lab: Lab, device: Text, system: Text) -> Bool {
  lab.phones.get(device) is some(phone) and phone.systems.has(system)
}

spec fn can_take(run: Run, device: Text, exclusions: [Pattern], lab: Lab) -> Bool {
  has_phone_with(lab, device, run.system)
    and every exclusion in exclusions { not exclusion.matches(Run { ..run, device }) }
}

spec fn Plan.matches_essentials(self, lab: Lab, replaced: Text, device: Text) -> Bool {
  @phones.get(replaced) is some(phone)
    and lab.phones.get(device) is some(other)
    and @rules.keeps_essentials(phone, other)
}

// Whether the lab's phone `device` may perform `run` in place of the run's own phone.
spec fn Plan.may_substitute(self, matrix: Matrix, lab: Lab, run: Run, device: Text) -> Bool {
  @matches_essentials(lab, run.device, device) and can_take(run, device, matrix.exclusions, lab)
}

spec fn Plan.ranks_before(self, lab: Lab, replaced: Text, device: Text, rival: Text) -> Bool {
  @phones.get(replaced) is some(phone) and @rules.ranks_before(phone, lab, device, rival)
}

spec fn Plan.is_best_substitute(self, matrix: Matrix, lab: Lab, run: Run, device: Text) -> Bool {
  @may_substitute(matrix, lab, run, device) and every rival: Text {
    if rival != device and @may_substitute(matrix, lab, run, rival) {
      @ranks_before(lab, run.device, device, rival)
    }
  }
}

spec fn Plan.may_replace(self, matrix: Matrix, system: Text, stand_in: Text) -> Bool {
  not matrix.exact_systems.has(system) and @rules.systems.allows(system, stand_in)
}

// Whether `device` is the phone `replaced` itself, or matches its essential properties.
spec fn Plan.is_eligible(self, lab: Lab, replaced: Text, device: Text) -> Bool {
  device == replaced or @matches_essentials(lab, replaced, device)
}

// Whether nothing but an exclusion could keep `run` from this phone and this stand-in.
spec fn Plan.is_candidate(
  self,
  matrix: Matrix,
  lab: Lab,
  run: Run,
  device: Text,
  system: Text,
) -> Bool {
  @is_eligible(lab, run.device, device)
    and @may_replace(matrix, run.system, system)
    and has_phone_with(lab, device, system)
}

spec fn Plan.may_change(
  self,
  matrix: Matrix,
  lab: Lab,
  run: Run,
  device: Text,
  system: Text,
) -> Bool {
  @is_candidate(matrix, lab, run, device, system)
    and not matrix.excludes_version(Run { ..run, device, system })
}

// The run's own phone comes first, and then the others by rank. The phone's best stand-in is used.
spec fn Plan.is_best_change(
  self,
  matrix: Matrix,
  lab: Lab,
  run: Run,
  device: Text,
  system: Text,
) -> Bool {
  @may_change(matrix, lab, run, device, system)
    and (every other: Text {
      if other != system and @may_change(matrix, lab, run, device, other) {
        @rules.systems.ranks_before(run.system, system, other)
      }
    })
    and every rival: Text {
      every other: Text {
        if rival != device
            and device != run.device
            and @may_change(matrix, lab, run, rival, other) {
          rival != run.device and @ranks_before(lab, run.device, device, rival)
        }
      }
    }
}

// Whether `loss` says truly why no substitute has the run on its own system.
spec fn Plan.explains(self, lab: Lab, run: Run, loss: Loss) -> Bool {
  is_matched = any device: Text { @matches_essentials(lab, run.device, device) }
  has_system = any device: Text {
    @matches_essentials(lab, run.device, device) and has_phone_with(lab, device, run.system)
  }

  match loss {
    :no_match => not is_matched
    :no_system => is_matched and not has_system
    :all_excluded => has_system
    :stand_ins_excluded => false
  }
}

// Whether no phone can take the run on its own system.
spec fn Plan.is_stranded(self, matrix: Matrix, lab: Lab, run: Run) -> Bool {
  not has_phone_with(lab, run.device, run.system)
    and every device: Text { not @may_substitute(matrix, lab, run, device) }
}

spec fn Plan.has_candidate(self, matrix: Matrix, lab: Lab, run: Run) -> Bool {
  any device: Text {
    any system: Text { @is_candidate(matrix, lab, run, device, system) }
  }
}

spec fn Plan.cannot_change(self, matrix: Matrix, lab: Lab, run: Run) -> Bool {
  every device: Text {
    every system: Text { not @may_change(matrix, lab, run, device, system) }
  }
}

spec fn Plan.is_fair(self, matrix: Matrix, lab: Lab, run: Run, outcome: Outcome) -> Bool {
  is_offered = has_phone_with(lab, run.device, run.system)
  match outcome {
    :kept => is_offered
    :moved(device) => not is_offered and @is_best_substitute(matrix, lab, run, device)
    :changed(device, system) =>
      @is_stranded(matrix, lab, run) and @is_best_change(matrix, lab, run, device, system)
    :lost(loss) => @is_stranded(matrix, lab, run)
      and @cannot_change(matrix, lab, run)
      and if @has_candidate(matrix, lab, run) {
        loss is :stand_ins_excluded
      } else {
        @explains(lab, run, loss)
      }
  }
}

// `ranking` holds the phones that match the essential properties of the run's phone, best first.
fn place(run: Run, ranking: [Text], matrix: Matrix, lab: Lab) -> Outcome {
  claim (result is :kept) == lab.offers(run.device, run.system)
  claim result is not :changed(_, _) | :lost(:stand_ins_excluded)
  claim if result is :moved(device) {
    any at in 0..ranking.size {
      ranking[at] == device
        and can_take(run, device, matrix.exclusions, lab)
        and every earlier in 0..at { not can_take(run, ranking[earlier], matrix.exclusions, lab) }
    }
  }

  claim if result is :lost(loss) {
    (every device in ranking { not can_take(run, device, matrix.exclusions, lab) })
      and (loss is :no_match) == ranking.is_empty()
      and (loss is :all_excluded) == any device in ranking { lab.offers(device, run.system) }
  }

  if lab.offers(run.device, run.system) { return :kept }

  var loss: Loss = if ranking.is_empty() { :no_match } else { :no_system }
  for device in ranking {
    if not lab.offers(device, run.system) { continue }
    if not matrix.excludes(on_device(run, device)) { return :moved(device) }
    loss = :all_excluded
  }

  :lost(loss)
}

spec fn can_take_any(
  run: Run,
  device: Text,
  systems: [Text],
  exclusions: [Pattern],
  lab: Lab,
) -> Bool {
  any system in systems { can_take(Run { ..run, system }, device, exclusions, lab) }
}

fn best_stand_in(
  run: Run,
  device: Text,
  stand_ins: [Text],
  exclusions: [Pattern],
  lab: Lab,
) -> Text? {
  claim if result is some(system) {
    any at in 0..stand_ins.size {
      stand_ins[at] == system
        and can_take(Run { ..run, system }, device, exclusions, lab)
        and every earlier in 0..at {
          not can_take(Run { ..run, system: stand_ins[earlier] }, device, exclusions, lab)
        }
    }
  }

  claim if result is none { not can_take_any(run, device, stand_ins, exclusions, lab) }

  phone = try lab.phones.get(device)
  stand_ins.first_where(system => {
    phone.systems.has(system) and not matches_any(exclusions, Run { ..run, device, system })
  })
}

fn offers_any(lab: Lab, device: Text, systems: [Text]) -> Bool {
  claim result == any system in systems { has_phone_with(lab, device, system) }

  lab.phones.get(device) is some(phone) and systems.any(system => phone.systems.has(system))
}

// Whether `ranking` holds just the phones that may take the place of `replaced`, best first.
spec fn Plan.is_ranking(self, lab: Lab, replaced: Text, ranking: [Text]) -> Bool {
  (every device: Text {
    ranking.has(device) == @matches_essentials(lab, replaced, device)
  })
    and every later in 0..ranking.size {
      every at in 0..later { @ranks_before(lab, replaced, ranking[at], ranking[later]) }
    }
}

// Whether `listed` holds only stand-ins for `system`, best first, and all that the lab has.
spec fn Plan.are_stand_ins(self, lab: Lab, system: Text, listed: [Text]) -> Bool {
  (every name in listed { @rules.systems.allows(system, name) })
    and (every device: Text {
      every name: Text {
        if has_phone_with(lab, device, name) and @rules.systems.allows(system, name) {
          listed.has(name)
        }
      }
    })
    and every later in 0..listed.size {
      every at in 0..later {
        listed[at] == listed[later]
          or @rules.systems.ranks_before(system, listed[at], listed[later])
      }
    }
}

// What becomes of a run that can't stay on its own system, where `loss` says why it can't.
fn Plan.place_on_stand_in(
  self,
  run: Run,
  loss: Loss,
  ranking: [Text],
  stand_ins: [Text],
  exclusions: [Pattern],
  matrix: Matrix,
  lab: Lab,
) -> Outcome {
  proved require @is_ranking(lab, run.device, ranking), @are_stand_ins(lab, run.system, stand_ins)
  proved require every system in stand_ins { matrix.are_exclusions_on(system, exclusions) }
  claim result is :changed(_, _) | :lost(_)
  claim if result is :changed(device, system) { @is_best_change(matrix, lab, run, device, system) }
  claim if result is :lost(reason) {
    @cannot_change(matrix, lab, run)
      and reason == if @has_candidate(matrix, lab, run) { Loss.stand_ins_excluded } else { loss }
  }

  if stand_ins.is_empty() or matrix.exact_systems.has(run.system) { return :lost(loss) }

  if best_stand_in(run, run.device, stand_ins, exclusions, lab) is some(system) {
    return :changed(run.device, system)
  }

  for at, device in ranking {
    invariant every earlier in 0..at {
      not can_take_any(run, ranking[earlier], stand_ins, exclusions, lab)
    }

    if best_stand_in(run, device, stand_ins, exclusions, lab) is some(system) {
      return :changed(device, system)
    }
  }

  is_offered = offers_any(lab, run.device, stand_ins)
    or ranking.any(device => offers_any(lab, device, stand_ins))
  :lost(if is_offered { :stand_ins_excluded } else { loss })
}

// The stand-ins for each system that the matrix lists, best first.
pub fn Plan.stand_ins(self, matrix: Matrix, lab: Lab) -> Map<Text, List<Text>> {
  claim every run: Run {
    if matrix.wants(run) {
      result.get(run.system) is some(listed) and @are_stand_ins(lab, run.system, listed)
    }
  }

  // Only `same_major` needs the lab's systems, and a large lab has many to collect.
  offered = if @rules.systems.same_major { lab.systems() } else { Set() }
  var found = Map<Text, List<Text>>()
  systems = matrix.listed(:system)
  for system in systems {
    invariant every each in systems { _rest.has(each) or found.has(each) }
    invariant every each, listed in found { @are_stand_ins(lab, each, listed) }

    found[system] = @rules.systems.stand_ins(system, offered)
  }

  found
}

pub fn all_stand_ins(by_system: Map<Text, List<Text>>) -> Set<Text> {
  claim every _, listed in by_system {
    every system in listed { result.has(system) }
  }

  var systems = Set<Text>()
  for _, listed in by_system { systems.extend(listed) }
  systems
}

pub spec fn Plan.describes_phones_of(self, matrix: Matrix) -> Bool {
  every run: Run {
    if matrix.wants(run) { @phones.has(run.device) }
  }
}

fn Plan.place_all(self, matrix: Matrix, lab: Lab) -> Outcomes {
  proved require @describes_phones_of(matrix)
  claim every run: Run { result.has(run) == matrix.wants(run) }
  claim every run, outcome in result { @is_fair(matrix, lab, run, outcome) }

  var rankings = Map<Text, List<Text>>(), outcomes = Outcomes()
  stand_ins = @stand_ins(matrix, lab)
  widened = matrix.exclusions_on(all_stand_ins(stand_ins))
  wanted = matrix.wanted_runs()
  for run in wanted {
    invariant every each: Run {
      outcomes.has(each) == (wanted.has(each) and not _rest.has(each))
    }

    invariant every replaced, ranking in rankings { @is_ranking(lab, replaced, ranking) }
    invariant every placed, outcome in outcomes { @is_fair(matrix, lab, placed, outcome) }

    if not rankings.has(run.device) {
      phone = @phones.get(run.device) else panic("a plan describes every phone that it uses")
      rankings[run.device] = @rules.ranked_substitutes(phone, lab)
    }

    ranking = rankings[run.device]
    var outcome = place(run, ranking, matrix, lab)
    prove @is_ranking(lab, run.device, ranking)
    if outcome is :lost(loss) {
      prove ranking.is_empty() or @matches_essentials(lab, run.device, ranking[0])
      prove @explains(lab, run, loss) and @is_stranded(matrix, lab, run)
      outcome = @place_on_stand_in(run, loss, ranking, stand_ins[run.system], widened, matrix, lab)
    }

    prove @is_fair(matrix, lab, run, outcome)
    outcomes[run] = outcome
  }

  outcomes
}

// Whether `run` tests what `wanted` would have. It doesn't use the code's way of moving a run.
spec fn Plan.tests_the_same(self, matrix: Matrix, lab: Lab, run: Run, wanted: Run) -> Bool {
  (run.system == wanted.system or @may_replace(matrix, wanted.system, run.system))
    and run.language == wanted.language
    and run.orientation == wanted.orientation
    and (run.device == wanted.device or @matches_essentials(lab, wanted.device, run.device))
}

proof fn fair_runs_are_allowed(
  plan: Plan,
  matrix: Matrix,
  lab: Lab,
  wanted: Run,
  outcome: Outcome,
) {
  require matrix.wants(wanted), plan.is_fair(matrix, lab, wanted, outcome)
  claim if outcome.performed(wanted) is some(run) {
    every exclusion in matrix.exclusions { not exclusion.matches(run) }
  }
}

pub fn Plan.convert(self, matrix: Matrix, lab: Lab) -> Conversion {
  proved require @describes_phones_of(matrix)

  // A conversion never stops partway. `cover` says why its two exceptions are harmless.
  claim never panics except ["deep recursion", grid.Grid.size]

  // Each wanted run has an outcome, and is kept, moved, changed or lost only when it should be.
  claim every run: Run { result.outcomes.has(run) == matrix.wants(run) }
  claim every run, outcome in result.outcomes { @is_fair(matrix, lab, run, outcome) }

  // The grids hold each kept, moved or changed run exactly once, and nothing else.
  claim every wanted, outcome in result.outcomes {
    if outcome.performed(wanted) is some(run) { times_run(result.grids, run) == 1 }
  }

  claim every run: Run {
    if times_run(result.grids, run) > 0 {
      any wanted, outcome in result.outcomes { outcome.performed(wanted) == run }
    }
  }

  // Nothing goes untested without being marked as lost, and nothing is run that nobody asked for.
  claim every wanted, outcome in result.outcomes {
    outcome is :lost(_) or any run: Run {
      times_run(result.grids, run) == 1 and @tests_the_same(matrix, lab, run, wanted)
    }
  }

  claim every run: Run {
    if times_run(result.grids, run) > 0 {
      any wanted: Run {
        matrix.wants(wanted) and @tests_the_same(matrix, lab, run, wanted)
      }
    }
  }

  // Stand-ins change only runs that would have been lost: a run stays on its own system exactly
  // when a phone can take it there.
  claim every wanted, outcome in result.outcomes {
    (outcome is :kept | :moved(_)) == not @is_stranded(matrix, lab, wanted)
  }

  // Whatever was substituted, the lab is never asked for an excluded run, or one that it can't do.
  claim every run: Run {
    if times_run(result.grids, run) > 0 {
      has_phone_with(lab, run.device, run.system)
        and every exclusion in matrix.exclusions { not exclusion.matches(run) }
    }
  }

  // No run moves to a stand-in on which it's excluded, however that version is written.
  claim every wanted, outcome in result.outcomes {
    if outcome.performed(wanted) is some(run) and run.system != wanted.system {
      not matrix.excludes_version(run)
    }
  }

  // Written grids that stay complete and apart never come back as more grids.
  claim every after: List<Grid> {
    if stay_plain([matrix.base] + matrix.additions, result.outcomes, after) {
      result.grids.size <= after.count(grid => has_runs(grid))
    }
  }

  // The greedy list gives way only to a shorter one.
  claim identical(result.grids, cover.cover(performed_runs(result.outcomes)))
    or result.grids.size < cover.cover(performed_runs(result.outcomes)).size

  outcomes = @place_all(matrix, lab)
  prove every wanted, outcome in outcomes {
    if outcome.performed(wanted) is some(run) {
      every exclusion in matrix.exclusions { not exclusion.matches(run) }
    }
  } by {
    fair_runs_are_allowed(self, matrix, lab, wanted, outcome)
  }

  grids = merging.grids_for([matrix.base] + matrix.additions, outcomes, performed_runs(outcomes))
  Conversion { matrix, outcomes, grids }
}

spec fn Plan.differs_only_in_replacements(self, other: Plan) -> Bool {
  identical(@rules, other.rules) and every name: Text {
    match (@phones.get(name), other.phones.get(name)) {
      (some(phone), some(twin)) =>
        identical(twin, OldPhone { ..phone, replace_with: twin.replace_with })
      (none, none) => true
      else => false
    }
  }
}

// Whatever `replace_with` says, the same runs are kept, the same change system and the same are
// lost.
pub proof fn replacements_only_choose_the_phone(one: Plan, other: Plan, matrix: Matrix, lab: Lab) {
  require one.differs_only_in_replacements(other)
  require one.describes_phones_of(matrix), other.describes_phones_of(matrix)
  claim every run, outcome in one.convert(matrix, lab).outcomes {
    other.convert(matrix, lab).outcomes.get(run) is some(counterpart) and match outcome {
      :kept => counterpart is :kept
      :moved(_) => counterpart is :moved(_)
      :changed(_, _) => counterpart is :changed(_, _)
      :lost(_) => counterpart is :lost(_)
    }
  }

  prove every replaced: Text {
    every device: Text {
      one.matches_essentials(lab, replaced, device)
        == other.matches_essentials(lab, replaced, device)
    }
  }

  prove every run: Run {
    one.is_stranded(matrix, lab, run) == other.is_stranded(matrix, lab, run)
  }

  prove every run: Run {
    one.cannot_change(matrix, lab, run) == other.cannot_change(matrix, lab, run)
  }
}
