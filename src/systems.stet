// The rules that say which systems can stand in for one that the lab lacks.

pub data SystemRules { instead: Map<Text, Set<Text>> = Map(), same_major: Bool = false }

// How many digits a whole number has without its leading zeros, and those digits. That compares as
// the number does, however long it is.
type Number = (Int, Text)

// It has no zeros at its end, other than its first number, so that it compares as a list.
type Version = List<Number>

fn version_of(name: Str) -> Version? {
  var numbers = Version()
  for part in name.split('.') {
    if part.is_empty() or not part.bytes.all(byte => byte.is_digit()) { return none }
    digits = part[part.bytes.skip(0, "0")..]
    numbers.push((digits.size, digits))
  }

  while numbers.size > 1 and numbers.last() is some((0, _)) { _ = numbers.pop() }
  numbers
}

data Release { name: Text, version: Version }

// Whether `one` is a better stand-in for the version `wanted` than `other` is.
fn is_nearer(wanted: Version, one: Release, other: Release) -> Bool {
  if one.version == other.version { return one.name < other.name }
  if one.version >= wanted and other.version >= wanted { return one.version < other.version }
  one.version > other.version
}

// The other versions in `offered` that have the same first number as `system`, best first.
fn same_major_as(system: Text, offered: Set<Text>) -> List<Text> {
  wanted = version_of(system) else return []
  var near = offered
    .filter_map(name => Release { name, version: try version_of(name) })
    .filter(release => release.name != system and release.version.first() == wanted.first())

  near.sort_with((one, other) => is_nearer(wanted, one, other))
  near.map(release => release.name)
}

// A system's stand-ins, best first. `offered` holds the lab's systems.
pub fn SystemRules.stand_ins(self, system: Text, offered: Set<Text>) -> List<Text> {
  var found = copy @instead.get(system) else Set()
  if @same_major { found.extend(same_major_as(system, offered)) }
  found.keys()
}
