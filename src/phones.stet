// Phones, and the rules that say which of the lab's can stand in for an old one.
import json { Json }

// Exact, so that 6.0 and 6.2 are equally near to 6.1.
pub type Number = Decimal(6)

pub type Value = text(Text) | number(Number) | flag(Bool)
pub Value is Json { tag = :untagged }

pub type Properties = Map<Text, Value>

// `essential` adds to the properties that are essential for every phone.
pub data OldPhone { properties: Properties, essential: Set<Text> = Set() }

pub data LabPhone { systems: Set<Text>, properties: Properties = Map() }
pub data Lab is Json { phones: Map<Text, LabPhone> }

// Each case holds the name of a property.
pub type Preference = same(Text) | nearest(Text)

// A preference only breaks the ties that earlier ones leave.
pub data Rules { essential: Set<Text> = Set(), prefer: List<Preference> = [] }

pub fn Rules.essential_for(self, phone: OldPhone) -> Set<Text> { @essential.union(phone.essential) }

pub fn Lab.offers(self, device: Text, system: Text) -> Bool {
  @phones.get(device) is some(phone) and phone.systems.has(system)
}

// A property that either phone doesn't state isn't known to match.
fn agree_on(property: Text, phone: OldPhone, other: LabPhone) -> Bool {
  phone.properties.get(property) is some(value) and other.properties.get(property) == value
}

pub spec fn Rules.keeps_essentials(self, phone: OldPhone, other: LabPhone) -> Bool {
  every property: Text {
    if @essential.has(property) or phone.essential.has(property) {
      phone.properties.has(property)
        and other.properties.get(property) == phone.properties.get(property)
    }
  }
}

pub fn Rules.qualifies(self, phone: OldPhone, other: LabPhone) -> Bool {
  claim result == @keeps_essentials(phone, other)

  @essential.all(property => agree_on(property, phone, other))
    and phone.essential.all(property => agree_on(property, phone, other))
}

// How badly `other` meets the preference: whether it misses altogether, and if not, by how much.
fn Preference.distance(self, phone: OldPhone, other: LabPhone) -> (Bool, i128) {
  match self {
    :same(property) => (not agree_on(property, phone, other), 0)
    :nearest(property) => {
      some(:number(wanted)) = phone.properties.get(property) else return (true, 0)
      some(:number(offered)) = other.properties.get(property) else return (true, 0)
      gap = i128(wanted.units) - i128(offered.units)
      (false, max(gap, -gap))
    }
  }
}

// The names of the lab's phones that qualify, best first. Ties stay in the lab's order.
pub fn Rules.ranked_substitutes(self, phone: OldPhone, lab: Lab) -> List<Text> {
  claim every name: Text {
    result.has(name) == (lab.phones.get(name) is some(other) and @keeps_essentials(phone, other))
  }

  var names = lab.phones.keys().filter(name => @qualifies(phone, lab.phones[name]))
  names.sort_by(name => @prefer.map(preference => preference.distance(phone, lab.phones[name])))
  names
}
