// The rules that say which systems can stand in for one that the lab lacks.
part proofs/systems

pub data SystemRules { instead: Map<Text, Set<Text>> = Map(), same_major: Bool = false }

// How many digits a whole number has without its leading zeros, and those digits. That compares as
// the number does, however long it is.
type VersionPart = (Int, Text)

// It has no zeros at its end, other than its first number, so that it compares as a list.
type Version = List<VersionPart>

fn version_of(name: Str) -> Version? {
  var numbers = Version()
  for part in name.split('.') {
    if part.is_empty() or not part.bytes.all(byte => byte.is_digit()) { return none }
    digits = part[part.bytes.skip(0, "0")..]
    numbers.push((digits.size, digits))
  }

  while numbers.size > 1 and numbers.last() is some((0, _)) { _ = numbers.pop() }
  numbers
}

// Whether they're one name, or two ways to write one version.
pub spec fn is_same_system(one: Text, other: Text) -> Bool {
  one == other or (version_of(one) is some(version) and version_of(other) == version)
}

// The ways in which some systems write each version.
pub type Spellings { by_version: Map<Version, Set<Text>> }
  claim every version, names in @by_version {
    every name in names { version_of(name) == version }
  }

// A name that isn't a version has no other spelling, so there's nothing to know of it.
pub spec fn Spellings.knows(self, name: Text) -> Bool {
  version = version_of(name) else return true
  @by_version.get(version) is some(names) and names.has(name)
}

pub fn Spellings.of(systems: Set<Text>) -> Spellings {
  claim every system in systems { result.knows(system) }

  var spellings = Spellings { by_version: Map() }
  for system in systems {
    invariant every each in systems { _rest.has(each) or spellings.knows(each) }

    version = version_of(system) else continue
    spellings.by_version.get_or_insert(version, Set()).add(system)
  }

  spellings
}

// These systems, and the known spellings of their versions.
pub fn Spellings.widen(self, systems: Set<Text>) -> Set<Text> {
  claim every name: Text {
    if @knows(name) {
      result.has(name) == any system in systems { is_same_system(system, name) }
    }
  }

  var widened = copy systems
  for system in systems {
    invariant every name: Text {
      if @knows(name) {
        widened.has(name)
          == (systems.has(name)
            or any seen in systems { not _rest.has(seen) and is_same_system(seen, name) })
      }
    }

    version = version_of(system) else continue
    if @by_version.get(version) is some(names) { widened.add_all(names) }
  }

  widened
}

spec fn shares_major(system: Text, other: Text) -> Bool {
  other != system
    and version_of(system) is some(wanted)
    and version_of(other) is some(offered)
    and offered.first() == wanted.first()
}

// Whether the rules let `other` stand in for `system`, if the lab has it.
pub spec fn SystemRules.allows(self, system: Text, other: Text) -> Bool {
  (@instead.get(system) is some(listed) and listed.has(other))
    or (@same_major and shares_major(system, other))
}

// Versions that aren't older come first, oldest first, and then older ones, newest first.
spec fn is_closer(system: Text, name: Text, rival: Text) -> Bool {
  wanted = version_of(system) else return false
  one = version_of(name) else return false
  other = version_of(rival) else return false
  (wanted <= one and one < other)
    or (other < wanted and other < one)
    or (one == other and name < rival)
}

spec fn SystemRules.position(self, system: Text, name: Text) -> Int? {
  (try @instead.get(system)).position(name)
}

// Whether `name` is a better stand-in for `system` than `rival` is.
pub spec fn SystemRules.ranks_before(self, system: Text, name: Text, rival: Text) -> Bool {
  match (@position(system, name), @position(system, rival)) {
    (some(at), some(rival_at)) => at < rival_at
    (some(_), none) => true
    (none, some(_)) => false
    (none, none) => is_closer(system, name, rival)
  }
}

// Two stand-ins never each rank before the other, so a claim that one ranks first leaves no choice.
pub proof fn ranks_are_strict(rules: SystemRules, system: Text, name: Text, rival: Text) {
  claim not (rules.ranks_before(system, name, rival) and rules.ranks_before(system, rival, name))
}

data Release { name: Text, version: Version }

// Whether `one` is a better stand-in for the version `wanted` than `other` is.
fn is_nearer(wanted: Version, one: Release, other: Release) -> Bool {
  if one.version == other.version { return one.name < other.name }
  if one.version >= wanted and other.version >= wanted { return one.version < other.version }
  one.version > other.version
}

// The other versions in `offered` that have the same first number as `system`, best first.
fn same_major_as(system: Text, offered: Set<Text>) -> List<Text> {
  claim every name: Text {
    result.has(name) == (offered.has(name) and shares_major(system, name))
  }

  claim every later in 0..result.size {
    every at in 0..later {
      result[at] == result[later] or is_closer(system, result[at], result[later])
    }
  }

  wanted = version_of(system) else return []
  var near = offered
    .filter_map(name => Release { name, version: try version_of(name) })
    .filter(release => release.name != system and release.version.first() == wanted.first())

  prove every release in near {
    offered.has(release.name)
      and shares_major(system, release.name)
      and version_of(release.name) == release.version
  }

  prove every name in offered {
    if shares_major(system, name) {
      any release in near { release.name == name }
    }
  }

  proof nearness_is_an_order(wanted, near)
  prove is_strict_weak_order(near, (one, other) => is_nearer(wanted, one, other))
  near.sort_with((one, other) => is_nearer(wanted, one, other))
  prove every release in near { version_of(release.name) == release.version }
  prove every later in 0..near.size {
    every at in 0..later { not is_nearer(wanted, near[later], near[at]) }
  }

  prove every later in 0..near.size {
    every at in 0..later {
      near[at].name == near[later].name or is_closer(system, near[at].name, near[later].name)
    }
  } by {
    nearness_follows_rules(system, wanted, near[at], near[later])
  }

  near.map(release => release.name)
}

// A system's stand-ins, best first. `offered` holds the lab's systems.
pub fn SystemRules.stand_ins(self, system: Text, offered: Set<Text>) -> List<Text> {
  claim every name: Text {
    if result.has(name) { @allows(system, name) }
  }

  claim every name in offered {
    if @allows(system, name) { result.has(name) }
  }

  claim if not @same_major {
    every name: Text { result.has(name) == @allows(system, name) }
  }

  claim every later in 0..result.size {
    every at in 0..later {
      result[at] == result[later] or @ranks_before(system, result[at], result[later])
    }
  }

  listed = @instead.get(system) else Set()
  if not @same_major { return listed.keys() }
  listed.keys() + same_major_as(system, offered).filter(name => not listed.has(name))
}
