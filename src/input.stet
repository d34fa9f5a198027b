// Reads the plan's file and the lab's, and refuses the mistakes that would give wrong grids.
import json { Json }
import ./grid { Grid }
import ./matrix { Matrix, Pattern }
import ./phones { Lab, OldPhone, Properties, Rules }
import ./plan { Plan }
import ./systems { SystemRules }

pub data Invalid { reason: Text }

type Name = Text where not it.is_blank(), "can't be blank"

type Names = Set<Text>
  where not it.is_empty() and not it.any(name => name.is_blank()),
    "needs at least one value, and no blank ones"

// An exclusion or an addition.
data WrittenException { devices: Names?, systems: Names?, languages: Names?, orientations: Names? }
  where devices is not none
      or systems is not none
      or languages is not none
      or orientations is not none, "needs devices, systems, languages or orientations"

// A script may write null for an empty list, so it mustn't pass for an axis that's left out.
WrittenException is Json { null_is_none = false }

data WrittenMatrix {
  name: Name,
  devices: Names,
  systems: Names,
  languages: Names,
  orientations: Names,
  exclude: List<WrittenException> = [],
  add: List<WrittenException> = [],
  exact_systems: Names?,
}

WrittenMatrix is Json { null_is_none = false }

data WrittenPlan is Json {
  phones: Map<Text, OldPhone>,
  rules: Rules = Rules {},
  matrices: List<WrittenMatrix>,
}

fn WrittenException.pattern(self) -> Pattern {
  Pattern {
    devices: @devices,
    systems: @systems,
    languages: @languages,
    orientations: @orientations,
  }
}

// An axis that an addition leaves out has the matrix's own values.
fn WrittenException.grid(self, matrix: WrittenMatrix) -> Grid {
  Grid {
    devices: @devices else matrix.devices,
    systems: @systems else matrix.systems,
    languages: @languages else matrix.languages,
    orientations: @orientations else matrix.orientations,
  }
}

fn WrittenMatrix.matrix(self) -> Matrix {
  Matrix {
    name: @name,
    base: Grid {
      devices: @devices,
      systems: @systems,
      languages: @languages,
      orientations: @orientations,
    },
    additions: @add.map(addition => addition.grid(self)),
    exclusions: @exclude.map(exclusion => exclusion.pattern()),
    exact_systems: @exact_systems else Set(),
  }
}

// A misspelled field is an error, since skipping "exclude" or "essential" would change the runs.
fn decode<T: Json + Owned>(text: Str) -> T {
  json.decode_strict<T>(text) catch e {
    fail Invalid { reason: if e.path.is_empty() { "{e.reason}" } else { "{e.path}: {e.reason}" } }
  }
}

fn check_matrices(plan: Plan) {
  claim if succeeds {
    every matrix in plan.matrices { plan.describes_phones_of(matrix) }
  }

  var seen = Set<Text>()
  for matrix in plan.matrices {
    if not seen.add(matrix.name) {
      fail Invalid { reason: "two matrices are named {matrix.name}" }
    }

    for device in matrix.listed(:device) {
      if not plan.phones.has(device) {
        fail Invalid { reason: "matrix {matrix.name} uses {device}, which isn't among the phones" }
      }
    }
  }
}

fn check_exact_systems(plan: Plan) {
  for at, matrix in plan.matrices {
    listed = matrix.listed(:system)
    for index, system in matrix.exact_systems.keys() {
      if not listed.has(system) {
        place = "matrices[{at}].exact_systems[{index}]"
        fail Invalid { reason: "{place}: neither the matrix nor its additions list {system}" }
      }
    }
  }
}

fn check_stand_ins(rules: SystemRules) {
  place = "rules.systems.instead"
  for system, stand_ins in rules.instead {
    if system.is_blank() {
      fail Invalid { reason: "{place}: a system's name can't be blank" }
    }

    if Names.of(stand_ins) is none {
      fail Invalid { reason: "{place}.{system}: needs at least one value, and no blank ones" }
    }

    if stand_ins.position(system) is some(at) {
      fail Invalid { reason: "{place}.{system}[{at}]: a system can't stand in for itself" }
    }
  }
}

fn check_replacements(plan: Plan) {
  for name, phone in plan.phones {
    listed = phone.replace_with else continue
    place = "phones.{name}.replace_with"
    if Names.of(listed) is none {
      fail Invalid { reason: "{place}: needs at least one value, and no blank ones" }
    }

    if listed.position(name) is some(at) {
      fail Invalid { reason: "{place}[{at}]: a phone can't replace itself" }
    }
  }
}

fn check_numbers(name: Str, properties: Properties, rules: Rules) {
  for preference in rules.prefer {
    :nearest(property) = preference else continue
    if properties.get(property) is some(value) and value is not :number(_) {
      fail Invalid { reason: "the {property} of {name} has to be a number, to find the nearest" }
    }
  }
}

fn check_properties(plan: Plan) {
  for name, phone in plan.phones {
    check_numbers(name, phone.properties, plan.rules)
    for property in plan.rules.essential_for(phone) {
      if not phone.properties.has(property) {
        fail Invalid { reason: "{name} doesn't state its {property}, which is essential" }
      }
    }
  }

  for preference in plan.rules.prefer {
    property = preference.property()
    if not plan.phones.any((_, phone) => phone.properties.has(property)) {
      fail Invalid { reason: "a rule prefers {property}, which no phone of the plan states" }
    }
  }
}

pub fn read_plan(text: Str) -> Plan {
  claim if succeeds {
    every matrix in result.matrices { result.describes_phones_of(matrix) }
  }

  WrittenPlan { phones, rules, matrices } = decode<WrittenPlan>(text)
  plan = Plan { phones, rules, matrices: matrices.map(written => written.matrix()) }
  check_matrices(plan)
  check_properties(plan)
  check_stand_ins(plan.rules.systems)
  check_exact_systems(plan)
  check_replacements(plan)
  plan
}

pub fn read_lab(text: Str, rules: Rules) -> Lab {
  lab = decode<Lab>(text)
  for name, phone in lab.phones {
    if name.is_blank() { fail Invalid { reason: "a phone's name can't be blank" } }
    check_numbers(name, phone.properties, rules)
  }

  lab
}
