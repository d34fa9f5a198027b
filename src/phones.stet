// Phones, and the rules that say which of the lab's can replace an old one.
part proofs/phones

import json { Json }
import ./systems { SystemRules }

// Exact, so that 6.0 and 6.2 are equally near to 6.1.
pub type Measurement = Decimal(6)

pub type Value = text(Text) | number(Measurement) | flag(Bool)
pub Value is Json { tag = :untagged }

pub type Properties = Map<Text, Value>

pub data OldPhone {
  properties: Properties,
  essential: Set<Text> = Set(),  // These add to the properties that are essential for every phone.
  replace_with: Set<Text>? = none,  // The substitutes to try first, in order, if they qualify.
}

pub OldPhone is Json { null_is_none = false }

pub data LabPhone { systems: Set<Text>, properties: Properties = Map() }
pub data Lab is Json { phones: Map<Text, LabPhone> }

// Each case holds the name of a property.
pub type Preference = same(Text) | nearest(Text)

pub fn Preference.property(self) -> read Text {
  (:same(property) | :nearest(property)) = self
  property
}

// A preference only breaks the ties that earlier ones leave.
pub data Rules {
  essential: Set<Text> = Set(),
  prefer: List<Preference> = [],
  systems: SystemRules = SystemRules {},
}

pub fn Rules.essential_for(self, phone: OldPhone) -> Set<Text> { @essential.union(phone.essential) }

pub fn Lab.offers(self, device: Text, system: Text) -> Bool {
  @phones.get(device) is some(phone) and phone.systems.has(system)
}

pub fn Lab.systems(self) -> Set<Text> {
  claim every system: Text {
    result.has(system) == any _, phone in @phones { phone.systems.has(system) }
  }

  var systems = Set<Text>()
  for _, phone in @phones { systems.add_all(phone.systems) }
  systems
}

// A property that either phone doesn't state isn't known to match.
pub fn agree_on(property: Text, phone: OldPhone, other: LabPhone) -> Bool {
  phone.properties.get(property) is some(value) and other.properties.get(property) == value
}

pub spec fn Rules.keeps_essentials(self, phone: OldPhone, other: LabPhone) -> Bool {
  every property: Text {
    if @essential.has(property) or phone.essential.has(property) {
      phone.properties.has(property)
        and other.properties.get(property) == phone.properties.get(property)
    }
  }
}

pub fn Rules.qualifies(self, phone: OldPhone, other: LabPhone) -> Bool {
  claim result == @keeps_essentials(phone, other)

  @essential.all(property => agree_on(property, phone, other))
    and phone.essential.all(property => agree_on(property, phone, other))
}

// The number in millionths, if the property is stated and is a number.
spec fn number_in(properties: Properties, property: Text) -> Int? {
  if properties.get(property) is some(:number(number)) { number.units } else { none }
}

// Whether this preference, taken alone, says that `one` is a better substitute than `other`.
spec fn Preference.favors(self, phone: OldPhone, one: LabPhone, other: LabPhone) -> Bool {
  match self {
    :same(property) => phone.properties.get(property) is some(wanted)
      and one.properties.get(property) == wanted
      and other.properties.get(property) != wanted
    :nearest(property) => {
      wanted = number_in(phone.properties, property) else return false
      offered = number_in(one.properties, property) else return false
      rival = number_in(other.properties, property) else return true
      (offered - wanted).abs() < (rival - wanted).abs()
    }
  }
}

// Whether the first preference that tells the two phones apart favors `one`.
spec fn Rules.prefers(self, phone: OldPhone, one: LabPhone, other: LabPhone) -> Bool {
  any at in 0..@prefer.size {
    @prefer[at].favors(phone, one, other)
      and every earlier in 0..at { not @prefer[earlier].favors(phone, other, one) }
  }
}

spec fn Lab.lists_before(self, name: Text, rival: Text) -> Bool {
  @phones.position(name) is some(at) and @phones.position(rival) is some(rival_at) and at < rival_at
}

// The preferences decide between two of the lab's phones, and if they don't, the lab's order does.
spec fn Rules.sorts_before(self, phone: OldPhone, lab: Lab, name: Text, rival: Text) -> Bool {
  one = lab.phones.get(name) else return false
  other = lab.phones.get(rival) else return false
  @prefers(phone, one, other) or (not @prefers(phone, other, one) and lab.lists_before(name, rival))
}

spec fn OldPhone.position(self, name: Text) -> Int? { (try @replace_with).position(name) }

// The old phone's own list comes first, whatever the preferences say.
pub spec fn Rules.ranks_before(self, phone: OldPhone, lab: Lab, name: Text, rival: Text) -> Bool {
  match (phone.position(name), phone.position(rival)) {
    (some(at), some(rival_at)) => at < rival_at
    (some(_), none) => true
    (none, some(_)) => false
    (none, none) => @sorts_before(phone, lab, name, rival)
  }
}

// Two phones never each rank before the other, so a claim that one ranks first leaves no choice.
pub proof fn ranks_are_strict(rules: Rules, phone: OldPhone, lab: Lab, name: Text, rival: Text) {
  claim not (rules.ranks_before(phone, lab, name, rival)
    and rules.ranks_before(phone, lab, rival, name))
}

// Whatever the rules are, they never prefer another phone to one that's just like the old one.
pub proof fn twin_is_unbeaten(rules: Rules, phone: OldPhone, twin: LabPhone, other: LabPhone) {
  require twin.properties == phone.properties
  claim not rules.prefers(phone, other, twin)
}

// How badly `other` meets the preference: whether it misses altogether, and if not, by how much.
fn Preference.distance(self, phone: OldPhone, other: LabPhone) -> (Bool, i128) {
  match self {
    :same(property) => (not agree_on(property, phone, other), 0)
    :nearest(property) => {
      some(:number(wanted)) = phone.properties.get(property) else return (true, 0)
      some(:number(offered)) = other.properties.get(property) else return (true, 0)
      gap = i128(wanted.units) - i128(offered.units)
      (false, max(gap, -gap))
    }
  }
}

fn Rules.distances(self, phone: OldPhone, other: LabPhone) -> List<(Bool, i128)> {
  @prefer.map(preference => preference.distance(phone, other))
}

// The names of the lab's phones that qualify, by the preferences. Ties stay in the lab's order.
fn Rules.sorted_substitutes(self, phone: OldPhone, lab: Lab) -> List<Text> {
  claim every name: Text {
    result.has(name) == (lab.phones.get(name) is some(other) and @keeps_essentials(phone, other))
  }

  claim every later in 0..result.size {
    every at in 0..later { @sorts_before(phone, lab, result[at], result[later]) }
  }

  var names = lab.phones.keys().filter(name => @qualifies(phone, lab.phones[name]))
  spec qualified = names
  prove every later in 0..qualified.size {
    every at in 0..later { lab.lists_before(qualified[at], qualified[later]) }
  }

  prove every one: LabPhone {
    every other: LabPhone {
      (@distances(phone, one) < @distances(phone, other)) == @prefers(phone, one, other)
    }
  } by {
    distances_follow_rules(self, phone, one, other)
  }

  proof preferring_is_an_order(self, phone)
  prove is_strict_weak_order(
    qualified,
    (a, b) => @distances(phone, lab.phones[a]) < @distances(phone, lab.phones[b]),
  )
  names.sort_by(name => @distances(phone, lab.phones[name]))
  prove every later in 0..names.size {
    every at in 0..later {
      not (@distances(phone, lab.phones[names[later]]) < @distances(phone, lab.phones[names[at]]))
    }
  }

  prove every later in 0..names.size {
    every at in 0..later {
      @distances(phone, lab.phones[names[at]]) < @distances(phone, lab.phones[names[later]])
        or appears_before(qualified, names[at], names[later])
    }
  }

  names
}

// The names of the lab's phones that qualify, best first. The old phone's list only reorders them,
// so it neither adds a phone that doesn't qualify nor takes away one that does.
pub fn Rules.ranked_substitutes(self, phone: OldPhone, lab: Lab) -> List<Text> {
  claim every name: Text {
    result.has(name) == (lab.phones.get(name) is some(other) and @keeps_essentials(phone, other))
  }

  claim every later in 0..result.size {
    every at in 0..later { @ranks_before(phone, lab, result[at], result[later]) }
  }

  sorted = @sorted_substitutes(phone, lab)
  listed = phone.replace_with else return sorted
  first = listed.keys().filter(name => {
    lab.phones.get(name) is some(other) and @qualifies(phone, other)
  })

  first + sorted.filter(name => not listed.has(name))
}
