// Why sorting releases by their nearness puts them in the order that the rules ask for.
part of systems

proof fn nearness_is_transitive(wanted: Version, a: Release, b: Release, c: Release) {
  claim not (is_nearer(wanted, a, b) and is_nearer(wanted, b, a))
  claim if is_nearer(wanted, a, c) { is_nearer(wanted, a, b) or is_nearer(wanted, b, c) }
}

proof fn nearness_is_an_order(wanted: Version, near: [Release]) {
  claim is_strict_weak_order(near, (one, other) => is_nearer(wanted, one, other))

  prove every a: Release {
    every b: Release {
      every c: Release {
        not (is_nearer(wanted, a, b) and is_nearer(wanted, b, a))
          and (not is_nearer(wanted, a, c) or is_nearer(wanted, a, b) or is_nearer(wanted, b, c))
      }
    }
  } by {
    nearness_is_transitive(wanted, a, b, c)
  }
}

proof fn nearness_follows_rules(system: Text, wanted: Version, one: Release, other: Release) {
  require version_of(system) == wanted
  require version_of(one.name) == one.version, version_of(other.name) == other.version
  claim is_nearer(wanted, other, one)
    or one.name == other.name
    or is_closer(system, one.name, other.name)

  versions_are_ordered(one.version, other.version)
  versions_are_ordered(wanted, other.version)
  versions_are_ordered(wanted, one.version)
}

proof fn versions_are_ordered(one: Version, other: Version) {
  claim one < other or other < one or one == other
  claim not (one < other and other < one)
  claim (one <= other) == not (other < one)
}
