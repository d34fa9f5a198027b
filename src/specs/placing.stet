// The terms in which the helpers in placing.stet state their claims.
part of plan

spec fn can_take_any(
  run: Run,
  device: Text,
  systems: [Text],
  exclusions: [Pattern],
  lab: Lab,
) -> Bool {
  any system in systems { can_take(Run { ..run, system }, device, exclusions, lab) }
}

spec fn offers_any(lab: Lab, device: Text, systems: [Text]) -> Bool {
  any system in systems { has_phone_with(lab, device, system) }
}

spec fn is_first_device(
  run: Run,
  device: Text,
  devices: [Text],
  systems: [Text],
  exclusions: [Pattern],
  lab: Lab,
) -> Bool {
  any at in 0..devices.size {
    devices[at] == device and every earlier in 0..at {
      not can_take_any(run, devices[earlier], systems, exclusions, lab)
    }
  }
}

spec fn is_first_system(
  run: Run,
  device: Text,
  system: Text,
  systems: [Text],
  exclusions: [Pattern],
  lab: Lab,
) -> Bool {
  any at in 0..systems.size {
    systems[at] == system
      and can_take(Run { ..run, system }, device, exclusions, lab)
      and every earlier in 0..at {
        not can_take(Run { ..run, system: systems[earlier] }, device, exclusions, lab)
      }
  }
}

// Whether `ranking` holds just the phones that may take the place of `replaced`, best first.
spec fn Plan.is_ranking(self, lab: Lab, replaced: Text, ranking: [Text]) -> Bool {
  (every device: Text {
    ranking.has(device) == @matches_essentials(lab, replaced, device)
  })
    and every later in 0..ranking.size {
      every at in 0..later { @ranks_before(lab, replaced, ranking[at], ranking[later]) }
    }
}

// Whether `listed` holds only stand-ins for `system`, best first, and all that the lab has.
spec fn Plan.are_stand_ins(self, lab: Lab, system: Text, listed: [Text]) -> Bool {
  (every name in listed { @rules.systems.allows(system, name) })
    and (every device: Text {
      every name: Text {
        if has_phone_with(lab, device, name) and @rules.systems.allows(system, name) {
          listed.has(name)
        }
      }
    })
    and every later in 0..listed.size {
      every at in 0..later {
        listed[at] == listed[later]
          or @rules.systems.ranks_before(system, listed[at], listed[later])
      }
    }
}
