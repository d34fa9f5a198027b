// Why sorting the lab's phones by their distances puts them in the order that the rules ask for.
part of phones

proof fn distances_follow_rules(rules: Rules, phone: OldPhone, one: LabPhone, other: LabPhone) {
  claim (rules.distances(phone, one) < rules.distances(phone, other))
    == rules.prefers(phone, one, other)

  prove every preference in rules.prefer {
    (preference.distance(phone, one) < preference.distance(phone, other))
        == preference.favors(phone, one, other)
      and (preference.distance(phone, other) < preference.distance(phone, one))
        == preference.favors(phone, other, one)
  }
}

// A sort only promises an order if its comparison has these two properties.
proof fn preferring_is_an_order(rules: Rules, phone: OldPhone) {
  claim every a: LabPhone {
    every b: LabPhone {
      not (rules.prefers(phone, a, b) and rules.prefers(phone, b, a))
    }
  }

  claim every a: LabPhone {
    every b: LabPhone {
      every c: LabPhone {
        if rules.prefers(phone, a, c) { rules.prefers(phone, a, b) or rules.prefers(phone, b, c) }
      }
    }
  }
}
