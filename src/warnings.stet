// Points out the parts of a plan that may not work as their author meant: a property that's
// unstated or that the lab disagrees about, and a listed replacement or stand-in that can't be
// used.
//
// Each kind of warning has a function that finds its names, and `warnings` puts them into words.
import printf
import ./phones { Lab, agree_on }
import ./plan { Plan }

fn preferred(old_plan: Plan) -> Set<Text> {
  claim every property: Text {
    result.has(property)
      == (old_plan.rules.prefer.has(:same(property))
        or old_plan.rules.prefer.has(:nearest(property)))
  }

  Set.of(old_plan.rules.prefer.map(preference => copy preference.property()))
}

fn essential_or_preferred(old_plan: Plan) -> Set<Text> {
  claim every property: Text {
    result.has(property)
      == (old_plan.rules.essential.has(property)
        or old_plan.rules.prefer.has(:same(property))
        or old_plan.rules.prefer.has(:nearest(property))
        or any _, phone in old_plan.phones { phone.essential.has(property) })
  }

  var properties = copy old_plan.rules.essential
  for _, phone in old_plan.phones {
    invariant every property: Text {
      properties.has(property)
        == (old_plan.rules.essential.has(property) or any name, seen in old_plan.phones {
          seen.essential.has(property) and not _rest.has(name)
        })
    }

    properties.add_all(phone.essential)
  }

  properties.union(preferred(old_plan))
}

fn unstated(old_plan: Plan, lab: Lab) -> Set<Text> {
  claim every property: Text {
    result.has(property)
      == (essential_or_preferred(old_plan).has(property)
        and every _, phone in lab.phones { not phone.properties.has(property) })
  }

  var stated = Set<Text>()
  for _, phone in lab.phones {
    invariant every property: Text {
      stated.has(property)
        == any name, seen in lab.phones { seen.properties.has(property) and not _rest.has(name) }
    }

    stated.extend(phone.properties.keys())
  }

  essential_or_preferred(old_plan).difference(stated)
}

fn pairs_of<T: Key + Copy + Owned>(name: Text, items_of: fn(Text) -> List<T>) -> List<(Text, T)> {
  claim every first: Text {
    every item: T {
      result.has((first, item)) == (first == name and items_of(name).has(item))
    }
  }

  claim if items_of(name).all_distinct(item => item) { result.all_distinct(pair => pair) }

  items_of(name).map(item => (name, item))
}

// Pairs each name with each of the items that `items_of` gives for it.
fn pairs<T: Key + Copy + Owned>(
  names: Set<Text>,
  items_of: fn(Text) -> List<T>,
) -> List<(Text, T)> {
  proved require every name in names {
    if items_of(name) returns items { items.all_distinct(item => item) }
  }

  // A caller's proof can only look inside its closure if it knows that the calls returned.
  claim every name in names { pairs_of(name, items_of) returns _ }

  claim every name: Text {
    every item: T {
      result.has((name, item)) == (names.has(name) and items_of(name).has(item))
    }
  }

  // No warning is given twice.
  claim result.all_distinct(pair => pair)

  var found = List<(Text, T)>()
  for name in names {
    invariant found.all_distinct(pair => pair)
    invariant every seen in names { _rest.has(seen) or pairs_of(seen, items_of) returns _ }
    invariant every seen: Text {
      every item: T {
        found.has((seen, item))
          == (names.has(seen) and not _rest.has(seen) and items_of(seen).has(item))
      }
    }

    found.append(pairs_of(name, items_of))
  }

  found
}

// This is quicker than `filter`, since it builds no Set.
fn those_where(names: Set<Text>, is_chosen: fn(Text) -> Bool) -> List<Text> {
  claim every name: Text { result.has(name) == (names.has(name) and is_chosen(name)) }
  claim result.all_distinct(name => name)

  names.filter_map(name => if is_chosen(name) { copy name } else { none })
}

fn phone_names(old_plan: Plan) -> Set<Text> { Set.of(old_plan.phones.keys()) }

spec fn disagree(old_plan: Plan, lab: Lab, name: Text, property: Text) -> Bool {
  old_plan.phones.get(name) is some(phone)
    and lab.phones.get(name) is some(namesake)
    and (old_plan.rules.essential.has(property) or phone.essential.has(property))
    and namesake.properties.has(property)
    and namesake.properties.get(property) != phone.properties.get(property)
}

// Each phone and essential property to which the lab's phone of that name gives another value.
fn disagreements(old_plan: Plan, lab: Lab) -> List<(Text, Text)> {
  claim every name: Text {
    every property: Text {
      result.has((name, property)) == disagree(old_plan, lab, name, property)
    }
  }

  pairs(phone_names(old_plan), name => {
    phone = old_plan.phones[name]
    namesake = lab.phones.get(name) else return []
    those_where(old_plan.rules.essential_for(phone), property => {
      namesake.properties.has(property) and not agree_on(property, phone, namesake)
    })
  })
}

spec fn is_missing(old_plan: Plan, lab: Lab, name: Text, replacement: Text) -> Bool {
  old_plan.phones.get(name) is some(phone)
    and phone.replace_with is some(listed)
    and listed.has(replacement)
    and not lab.phones.has(replacement)
}

// Each phone of the plan, with each name in its list that the lab has no phone of.
fn missing_replacements(old_plan: Plan, lab: Lab) -> List<(Text, Text)> {
  claim every name: Text {
    every replacement: Text {
      result.has((name, replacement)) == is_missing(old_plan, lab, name, replacement)
    }
  }

  pairs(phone_names(old_plan), name => {
    listed = old_plan.phones[name].replace_with else return []
    those_where(listed, replacement => not lab.phones.has(replacement))
  })
}

spec fn is_skipped(old_plan: Plan, name: Text, property: Text) -> Bool {
  old_plan.phones.get(name) is some(phone)
    and (old_plan.rules.prefer.has(:same(property))
      or old_plan.rules.prefer.has(:nearest(property)))
    and not phone.properties.has(property)
}

// Each phone of the plan, with each preferred property that it doesn't state.
fn skipped_preferences(old_plan: Plan) -> List<(Text, Text)> {
  claim every name: Text {
    every property: Text {
      result.has((name, property)) == is_skipped(old_plan, name, property)
    }
  }

  properties = preferred(old_plan)
  pairs(phone_names(old_plan), name => {
    those_where(properties, property => not old_plan.phones[name].properties.has(property))
  })
}

// A phone of the plan, a name in its list and a property.
type Mismatch = (Text, (Text, Text))

spec fn is_mismatch(old_plan: Plan, lab: Lab, mismatch: Mismatch) -> Bool {
  (name, (replacement, property)) = mismatch
  old_plan.phones.get(name) is some(phone)
    and phone.replace_with is some(listed)
    and listed.has(replacement)
    and lab.phones.get(replacement) is some(other)
    and (old_plan.rules.essential.has(property) or phone.essential.has(property))
    and (not other.properties.has(property)
      or other.properties.get(property) != phone.properties.get(property))
}

// Each essential property that keeps a phone of the lab from replacing one that lists it.
fn mismatches(old_plan: Plan, lab: Lab) -> List<Mismatch> {
  claim every each: Mismatch { result.has(each) == is_mismatch(old_plan, lab, each) }

  pairs(phone_names(old_plan), name => {
    phone = old_plan.phones[name]
    listed = phone.replace_with else return []
    essential = old_plan.rules.essential_for(phone)
    pairs(listed, replacement => {
      other = lab.phones.get(replacement) else return []
      those_where(essential, property => not agree_on(property, phone, other))
    })
  })
}

spec fn is_missing_stand_in(old_plan: Plan, lab: Lab, system: Text, stand_in: Text) -> Bool {
  old_plan.rules.systems.instead.get(system) is some(listed)
    and listed.has(stand_in)
    and every _, phone in lab.phones { not phone.systems.has(stand_in) }
}

// Each system in `instead`, with each name in its list that no phone of the lab has as a system.
fn missing_stand_ins(old_plan: Plan, lab: Lab) -> List<(Text, Text)> {
  claim every system: Text {
    every stand_in: Text {
      result.has((system, stand_in)) == is_missing_stand_in(old_plan, lab, system, stand_in)
    }
  }

  // A large lab has many systems to collect.
  instead = old_plan.rules.systems.instead
  if instead.is_empty() { return [] }

  offered = lab.systems()
  pairs(Set.of(instead.keys()), system => {
    those_where(instead[system], stand_in => not offered.has(stand_in))
  })
}

pub fn warnings(old_plan: Plan, lab: Lab) -> List<Text> {
  var lines = List<Text>()
  for property in unstated(old_plan, lab).keys().sorted() {
    lines.push("warning: no phone in the lab states {property}")
  }

  for (name, property) in disagreements(old_plan, lab).sorted() {
    lines.push("warning: the plan and the lab disagree about {property} on {name}")
  }

  for (name, missing) in missing_replacements(old_plan, lab).sorted() {
    lines.push("warning: the lab has no {missing} to replace {name}")
  }

  for (name, property) in skipped_preferences(old_plan).sorted() {
    lines.push("warning: {name} doesn't state the preferred property {property}")
  }

  for (name, (listed, property)) in mismatches(old_plan, lab).sorted() {
    lines.push("warning: {name} can't be replaced by {listed}, which doesn't match {property}")
  }

  for (system, missing) in missing_stand_ins(old_plan, lab).sorted() {
    lines.push("warning: system {system} can't be replaced by {missing}, which the lab lacks")
  }

  // Names come from the files, and mustn't add a line or steer the terminal.
  lines.map(line => printf.replace_control_chars(line))
}
