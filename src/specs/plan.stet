// The terms in which a conversion's claims are stated. `is_fair` says what should become of a run.
// They're kept apart from the code's own tests, so that a slip in one of those shows.
part of plan

pub spec fn Plan.describes_phones_of(self, matrix: Matrix) -> Bool {
  every run: Run {
    if matrix.wants(run) { @phones.has(run.device) }
  }
}

spec fn has_phone_with(lab: Lab, device: Text, system: Text) -> Bool {
  lab.phones.get(device) is some(phone) and phone.systems.has(system)
}

spec fn can_take(run: Run, device: Text, exclusions: [Pattern], lab: Lab) -> Bool {
  has_phone_with(lab, device, run.system)
    and every exclusion in exclusions { not exclusion.matches(Run { ..run, device }) }
}

spec fn Plan.matches_essentials(self, lab: Lab, replaced: Text, device: Text) -> Bool {
  @phones.get(replaced) is some(phone)
    and lab.phones.get(device) is some(other)
    and @rules.keeps_essentials(phone, other)
}

// Whether the lab's phone `device` may perform `run` in place of the run's own phone.
spec fn Plan.may_substitute(self, matrix: Matrix, lab: Lab, run: Run, device: Text) -> Bool {
  @matches_essentials(lab, run.device, device) and can_take(run, device, matrix.exclusions, lab)
}

spec fn Plan.ranks_before(self, lab: Lab, replaced: Text, device: Text, rival: Text) -> Bool {
  @phones.get(replaced) is some(phone) and @rules.ranks_before(phone, lab, device, rival)
}

spec fn Plan.is_best_substitute(self, matrix: Matrix, lab: Lab, run: Run, device: Text) -> Bool {
  @may_substitute(matrix, lab, run, device) and every rival: Text {
    if rival != device and @may_substitute(matrix, lab, run, rival) {
      @ranks_before(lab, run.device, device, rival)
    }
  }
}

spec fn Plan.may_replace(self, matrix: Matrix, system: Text, stand_in: Text) -> Bool {
  not matrix.exact_systems.has(system) and @rules.systems.allows(system, stand_in)
}

// Whether `device` is the phone `replaced` itself, or matches its essential properties.
spec fn Plan.is_eligible(self, lab: Lab, replaced: Text, device: Text) -> Bool {
  device == replaced or @matches_essentials(lab, replaced, device)
}

// Whether nothing but an exclusion could keep `run` from this phone and this stand-in.
spec fn Plan.is_candidate(
  self,
  matrix: Matrix,
  lab: Lab,
  run: Run,
  device: Text,
  system: Text,
) -> Bool {
  @is_eligible(lab, run.device, device)
    and @may_replace(matrix, run.system, system)
    and has_phone_with(lab, device, system)
}

spec fn Plan.may_change(
  self,
  matrix: Matrix,
  lab: Lab,
  run: Run,
  device: Text,
  system: Text,
) -> Bool {
  @is_candidate(matrix, lab, run, device, system)
    and not matrix.excludes_version(Run { ..run, device, system })
}

// The run's own phone comes first, and then the others by rank. The phone's best stand-in is used.
spec fn Plan.is_best_change(
  self,
  matrix: Matrix,
  lab: Lab,
  run: Run,
  device: Text,
  system: Text,
) -> Bool {
  @may_change(matrix, lab, run, device, system)
    and (every other: Text {
      if other != system and @may_change(matrix, lab, run, device, other) {
        @rules.systems.ranks_before(run.system, system, other)
      }
    })
    and every rival: Text {
      every other: Text {
        if rival != device
            and device != run.device
            and @may_change(matrix, lab, run, rival, other) {
          rival != run.device and @ranks_before(lab, run.device, device, rival)
        }
      }
    }
}

// Whether `loss` says truly why no substitute has the run on its own system.
spec fn Plan.explains(self, lab: Lab, run: Run, loss: Loss) -> Bool {
  is_matched = any device: Text { @matches_essentials(lab, run.device, device) }
  has_system = any device: Text {
    @matches_essentials(lab, run.device, device) and has_phone_with(lab, device, run.system)
  }

  match loss {
    :no_match => not is_matched
    :no_system => is_matched and not has_system
    :all_excluded => has_system
    :stand_ins_excluded => false
  }
}

// Whether no phone can take the run on its own system.
spec fn Plan.is_stranded(self, matrix: Matrix, lab: Lab, run: Run) -> Bool {
  not has_phone_with(lab, run.device, run.system)
    and every device: Text { not @may_substitute(matrix, lab, run, device) }
}

spec fn Plan.has_candidate(self, matrix: Matrix, lab: Lab, run: Run) -> Bool {
  any device: Text {
    any system: Text { @is_candidate(matrix, lab, run, device, system) }
  }
}

spec fn Plan.cannot_change(self, matrix: Matrix, lab: Lab, run: Run) -> Bool {
  every device: Text {
    every system: Text { not @may_change(matrix, lab, run, device, system) }
  }
}

spec fn Plan.is_fair(self, matrix: Matrix, lab: Lab, run: Run, outcome: Outcome) -> Bool {
  is_offered = has_phone_with(lab, run.device, run.system)
  match outcome {
    :kept => is_offered
    :moved(device) => not is_offered and @is_best_substitute(matrix, lab, run, device)
    :changed(device, system) =>
      @is_stranded(matrix, lab, run) and @is_best_change(matrix, lab, run, device, system)
    :lost(loss) => @is_stranded(matrix, lab, run)
      and @cannot_change(matrix, lab, run)
      and if @has_candidate(matrix, lab, run) {
        loss is :stand_ins_excluded
      } else {
        @explains(lab, run, loss)
      }
  }
}

// Whether `run` tests what `wanted` would have. It doesn't use the code's way of moving a run.
spec fn Plan.tests_the_same(self, matrix: Matrix, lab: Lab, run: Run, wanted: Run) -> Bool {
  (run.system == wanted.system or @may_replace(matrix, wanted.system, run.system))
    and run.language == wanted.language
    and run.orientation == wanted.orientation
    and (run.device == wanted.device or @matches_essentials(lab, wanted.device, run.device))
}
