// A matrix of the old plan, and the runs that it stands for.
import ./grid { Axis, Grid, Run }
import ./systems { Spellings, is_same_system }

// Matches a run that has one of the listed values on every axis that's given.
pub data Pattern {
  devices: Set<Text>? = none,
  systems: Set<Text>? = none,
  languages: Set<Text>? = none,
  orientations: Set<Text>? = none,
}

pub fn Pattern.values(self, axis: Axis) -> read Set<Text>? {
  match axis {
    :device => @devices
    :system => @systems
    :language => @languages
    :orientation => @orientations
  }
}

fn allows(values: Set<Text>?, value: Text) -> Bool {
  if values is some(listed) { listed.has(value) } else { true }
}

pub fn Pattern.matches(self, run: Run) -> Bool {
  claim result == every axis: Axis {
    if @values(axis) is some(listed) { listed.has(run.value(axis)) }
  }

  allows(@devices, run.device)
    and allows(@systems, run.system)
    and allows(@languages, run.language)
    and allows(@orientations, run.orientation)
}

pub fn matches_any(patterns: [Pattern], run: Run) -> Bool {
  patterns.any(pattern => pattern.matches(run))
}

spec fn Pattern.matches_version(self, run: Run) -> Bool {
  any system: Text {
    is_same_system(system, run.system) and @matches(Run { ..run, system })
  }
}

fn Pattern.widened(self, spellings: Spellings) -> Pattern {
  claim every run: Run {
    if spellings.knows(run.system) { result.matches(run) == @matches_version(run) }
  }

  Pattern { ..self, systems: @systems.map(listed => spellings.widen(listed)) }
}

pub data Matrix {
  name: Text,
  base: Grid,
  additions: List<Grid>,
  exclusions: List<Pattern>,
  exact_systems: Set<Text> = Set(),  // Runs on these never change system.
}

// The values that the matrix or one of its additions lists.
pub fn Matrix.listed(self, axis: Axis) -> Set<Text> {
  claim every value: Text {
    result.has(value)
      == (@base.values(axis).has(value)
        or any addition in @additions { addition.values(axis).has(value) })
  }

  var values = copy @base.values(axis)
  for addition in @additions { values.add_all(addition.values(axis)) }
  values
}

pub fn Matrix.excludes(self, run: Run) -> Bool { matches_any(@exclusions, run) }

// Whether the run is excluded under any way of writing its system's version.
pub spec fn Matrix.excludes_version(self, run: Run) -> Bool {
  any exclusion in @exclusions { exclusion.matches_version(run) }
}

// Whether, on this system, the patterns match just the runs that `excludes_version` does.
pub spec fn Matrix.are_exclusions_on(self, stand_in: Text, patterns: [Pattern]) -> Bool {
  every run: Run {
    if run.system == stand_in {
      @excludes_version(run) == any pattern in patterns { pattern.matches(run) }
    }
  }
}

// The exclusions for runs that move to these stand-ins. Each also names the stand-ins whose version
// equals one of its systems', so that no version has to be read again for each run.
pub fn Matrix.exclusions_on(self, stand_ins: Set<Text>) -> List<Pattern> {
  claim every stand_in in stand_ins { @are_exclusions_on(stand_in, result) }

  spellings = Spellings.of(stand_ins)
  @exclusions.map(exclusion => exclusion.widened(spellings))
}

pub spec fn Matrix.wants(self, run: Run) -> Bool {
  (@base.has(run) or any addition in @additions { addition.has(run) })
    and every exclusion in @exclusions { not exclusion.matches(run) }
}

fn Matrix.added_runs(self) -> Set<Run> {
  claim every run: Run {
    result.has(run) == any addition in @additions { addition.has(run) }
  }

  var runs = Set<Run>()
  for addition in @additions { runs.add_all(addition.runs()) }
  runs
}

pub fn Matrix.wanted_runs(self) -> Set<Run> {
  claim every run: Run { result.has(run) == @wants(run) }

  var runs = @base.runs().union(@added_runs())
  runs.retain(run => not @excludes(run))
  runs
}

// The runs that an addition asks for and an exclusion takes away again.
pub fn Matrix.overruled_runs(self) -> Set<Run> {
  claim every run: Run {
    result.has(run) == ((any addition in @additions { addition.has(run) }) and not @wants(run))
  }

  @added_runs().filter(run => @excludes(run))
}
