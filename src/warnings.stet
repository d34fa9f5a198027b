// Points out where the lab's phones differ from what the plan says, so that a rule may not work.
import printf
import ./phones { Lab, agree_on }
import ./plan { Plan }

fn preferred(old_plan: Plan) -> Set<Text> {
  claim every property: Text {
    result.has(property)
      == (old_plan.rules.prefer.has(:same(property))
        or old_plan.rules.prefer.has(:nearest(property)))
  }

  Set.of(old_plan.rules.prefer.map(preference => {
    (:same(property) | :nearest(property)) = preference
    property
  }))
}

fn essential_or_preferred(old_plan: Plan) -> Set<Text> {
  claim every property: Text {
    result.has(property)
      == (old_plan.rules.essential.has(property)
        or old_plan.rules.prefer.has(:same(property))
        or old_plan.rules.prefer.has(:nearest(property))
        or any _, phone in old_plan.phones { phone.essential.has(property) })
  }

  var properties = copy old_plan.rules.essential
  for _, phone in old_plan.phones {
    invariant every property: Text {
      properties.has(property)
        == (old_plan.rules.essential.has(property) or any name, seen in old_plan.phones {
          seen.essential.has(property) and not _rest.has(name)
        })
    }

    properties.add_all(phone.essential)
  }

  properties.union(preferred(old_plan))
}

fn unstated(old_plan: Plan, lab: Lab) -> Set<Text> {
  claim every property: Text {
    result.has(property)
      == (essential_or_preferred(old_plan).has(property)
        and every _, phone in lab.phones { not phone.properties.has(property) })
  }

  var stated = Set<Text>()
  for _, phone in lab.phones {
    invariant every property: Text {
      stated.has(property)
        == any name, seen in lab.phones { seen.properties.has(property) and not _rest.has(name) }
    }

    stated.extend(phone.properties.keys())
  }

  essential_or_preferred(old_plan).difference(stated)
}

spec fn disagree(old_plan: Plan, lab: Lab, name: Text, property: Text) -> Bool {
  old_plan.phones.get(name) is some(phone)
    and lab.phones.get(name) is some(namesake)
    and (old_plan.rules.essential.has(property) or phone.essential.has(property))
    and namesake.properties.has(property)
    and namesake.properties.get(property) != phone.properties.get(property)
}

// Each phone and essential property to which the lab's phone of that name gives another value.
fn disagreements(old_plan: Plan, lab: Lab) -> Set<(Text, Text)> {
  claim every name: Text {
    every property: Text {
      result.has((name, property)) == disagree(old_plan, lab, name, property)
    }
  }

  var found = Set<(Text, Text)>()
  for name, phone in old_plan.phones {
    invariant every seen: Text {
      every property: Text {
        found.has((seen, property))
          == (disagree(old_plan, lab, seen, property) and not _rest.has(seen))
      }
    }

    namesake = lab.phones.get(name) else continue
    differing = old_plan.rules.essential_for(phone).filter(property => {
      namesake.properties.get(property) is some(value) and phone.properties.get(property) != value
    })

    prove every property: Text {
      differing.has(property) == disagree(old_plan, lab, name, property)
    }

    pairs = differing.map(property => (name, property))
    prove every property in differing { pairs.has((name, property)) }
    prove every pair in pairs { pair.0 == name and differing.has(pair.1) }
    found.extend(pairs)
  }

  found
}

spec fn is_missing(old_plan: Plan, lab: Lab, name: Text, replacement: Text) -> Bool {
  old_plan.phones.get(name) is some(phone)
    and phone.replace_with is some(listed)
    and listed.has(replacement)
    and not lab.phones.has(replacement)
}

// Each phone of the plan, with each name in its list that the lab has no phone of.
fn missing_replacements(old_plan: Plan, lab: Lab) -> Set<(Text, Text)> {
  claim every name: Text {
    every replacement: Text {
      result.has((name, replacement)) == is_missing(old_plan, lab, name, replacement)
    }
  }

  var found = Set<(Text, Text)>()
  for name, phone in old_plan.phones {
    invariant every seen: Text {
      every each: Text {
        found.has((seen, each)) == (is_missing(old_plan, lab, seen, each) and not _rest.has(seen))
      }
    }

    listed = phone.replace_with else continue
    spec before = found
    for replacement in listed {
      invariant every seen: Text {
        every each: Text {
          found.has((seen, each))
            == (before.has((seen, each))
              or (seen == name and is_missing(old_plan, lab, name, each) and not _rest.has(each)))
        }
      }

      if not lab.phones.has(replacement) { found.add((name, replacement)) }
    }
  }

  found
}

spec fn is_skipped(old_plan: Plan, name: Text, property: Text) -> Bool {
  old_plan.phones.get(name) is some(phone)
    and (old_plan.rules.prefer.has(:same(property))
      or old_plan.rules.prefer.has(:nearest(property)))
    and not phone.properties.has(property)
}

// Each phone of the plan, with each preferred property that it doesn't state.
fn skipped_preferences(old_plan: Plan) -> Set<(Text, Text)> {
  claim every pair: (Text, Text) { result.has(pair) == is_skipped(old_plan, pair.0, pair.1) }

  properties = preferred(old_plan)
  var found = Set<(Text, Text)>()
  for name, phone in old_plan.phones {
    invariant every pair: (Text, Text) {
      found.has(pair) == (is_skipped(old_plan, pair.0, pair.1) and not _rest.has(pair.0))
    }

    spec before = found
    for property in properties {
      invariant every pair: (Text, Text) {
        found.has(pair)
          == (before.has(pair)
            or (pair.0 == name and is_skipped(old_plan, name, pair.1) and not _rest.has(pair.1)))
      }

      if not phone.properties.has(property) { found.add((name, property)) }
    }
  }

  found
}

// A phone of the plan, a name in its list and a property.
type Mismatch = (Text, Text, Text)

spec fn is_mismatch(old_plan: Plan, lab: Lab, mismatch: Mismatch) -> Bool {
  (name, replacement, property) = mismatch
  old_plan.phones.get(name) is some(phone)
    and phone.replace_with is some(listed)
    and listed.has(replacement)
    and lab.phones.get(replacement) is some(other)
    and (old_plan.rules.essential.has(property) or phone.essential.has(property))
    and (not other.properties.has(property)
      or other.properties.get(property) != phone.properties.get(property))
}

// Each essential property that keeps a phone of the lab from replacing one that lists it.
fn mismatches(old_plan: Plan, lab: Lab) -> Set<Mismatch> {
  claim every each: Mismatch { result.has(each) == is_mismatch(old_plan, lab, each) }

  var found = Set<Mismatch>()
  for name, phone in old_plan.phones {
    invariant every each: Mismatch {
      found.has(each) == (is_mismatch(old_plan, lab, each) and not _rest.has(each.0))
    }

    listed = phone.replace_with else continue
    essential = old_plan.rules.essential_for(phone)
    spec before_phone = found
    for replacement in listed {
      invariant every each: Mismatch {
        found.has(each)
          == (before_phone.has(each)
            or (is_mismatch(old_plan, lab, each) and each.0 == name and not _rest.has(each.1)))
      }

      other = lab.phones.get(replacement) else continue
      spec before = found
      for property in essential {
        invariant every each: Mismatch {
          found.has(each)
            == (before.has(each)
              or (is_mismatch(old_plan, lab, each)
                and each.0 == name
                and each.1 == replacement
                and not _rest.has(each.2)))
        }

        if not agree_on(property, phone, other) { found.add((name, replacement, property)) }
      }
    }
  }

  found
}

spec fn is_missing_stand_in(old_plan: Plan, lab: Lab, system: Text, stand_in: Text) -> Bool {
  old_plan.rules.systems.instead.get(system) is some(listed)
    and listed.has(stand_in)
    and every _, phone in lab.phones { not phone.systems.has(stand_in) }
}

// Each system in `instead`, with each name in its list that no phone of the lab has as a system.
fn missing_stand_ins(old_plan: Plan, lab: Lab) -> Set<(Text, Text)> {
  claim every pair: (Text, Text) {
    result.has(pair) == is_missing_stand_in(old_plan, lab, pair.0, pair.1)
  }

  // A large lab has many systems to collect.
  if old_plan.rules.systems.instead.is_empty() { return Set() }

  offered = lab.systems()
  var found = Set<(Text, Text)>()
  for system, listed in old_plan.rules.systems.instead {
    invariant every pair: (Text, Text) {
      found.has(pair)
        == (is_missing_stand_in(old_plan, lab, pair.0, pair.1) and not _rest.has(pair.0))
    }

    spec before = found
    for stand_in in listed {
      invariant every pair: (Text, Text) {
        found.has(pair)
          == (before.has(pair)
            or (pair.0 == system
              and is_missing_stand_in(old_plan, lab, system, pair.1)
              and not _rest.has(pair.1)))
      }

      if not offered.has(stand_in) { found.add((system, stand_in)) }
    }
  }

  found
}

pub fn warnings(old_plan: Plan, lab: Lab) -> List<Text> {
  var lines = List<Text>()
  for property in unstated(old_plan, lab).keys().sorted() {
    lines.push("warning: no phone in the lab states {property}")
  }

  for (name, property) in disagreements(old_plan, lab).keys().sorted() {
    lines.push("warning: the plan and the lab disagree about {property} on {name}")
  }

  for (name, missing) in missing_replacements(old_plan, lab).keys().sorted() {
    lines.push("warning: the lab has no {missing} to replace {name}")
  }

  for (name, property) in skipped_preferences(old_plan).keys().sorted() {
    lines.push("warning: {name} doesn't state the preferred property {property}")
  }

  for (name, listed, property) in mismatches(old_plan, lab).keys().sorted() {
    lines.push("warning: {name} can't be replaced by {listed}, which doesn't match {property}")
  }

  for (system, missing) in missing_stand_ins(old_plan, lab).keys().sorted() {
    lines.push("warning: system {system} can't be replaced by {missing}, which the lab lacks")
  }

  // Names come from the files, and mustn't add a line or steer the terminal.
  lines.map(line => printf.replace_control_chars(line))
}
