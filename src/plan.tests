import ./helpers { grid_of, lab_of, matrix_of, names, old_phones_of, run_of }
import ./systems { SystemRules }
import ./worlds

// The old phones are a, with a screen of 5, and b, with a screen of 6. Both run Android. Any
// version may stand in for another with the same first number.
fn converted(base: Str, lab: [Str], exclusions: [Str] = [], exact: Str = "") -> Conversion {
  matrix = matrix_of(base, exclusions: exclusions, exact: exact)
  plan = Plan {
    phones: old_phones_of(["a / os=android screen=5", "b / os=android screen=6"]),
    rules: Rules {
      essential: names("os"),
      prefer: [:nearest("screen")],
      systems: SystemRules { same_major: true },
    },
    matrices: [matrix],
  }

  plan.convert(matrix, lab_of(lab))
}

const near = "near / 13 / os=android screen=5.1"
const far = "far / 13 14 / os=android screen=8"

test "a phone that the lab has is kept, and is replaced only on the systems that it lacks" {
  conversion = converted("a / 13 14 / en / p", [near, far, "a / 13 /"])
  expect conversion.outcomes.values() == [:kept, :moved("far")]
}

test "each run moves to the best phone that has its system" {
  expect converted("a / 13 14 / en / p", [far, near]).grids
    == [grid_of("far / 14 / en / p"), grid_of("near / 13 / en / p")]
}

test "a run never moves onto an excluded one" {
  conversion = converted("a / 13 / de en / p", [near, far], exclusions: ["near / / de /"])
  expect conversion.outcomes.values() == [:moved("far"), :moved("near")]
}

test "a run that was excluded on the old phone doesn't come back on its substitute" {
  expect converted("a / 13 / de en / p", [near], exclusions: ["a / / de /"]).grids
    == [grid_of("near / 13 / en / p")]
}

test "two runs that end up the same are performed once" {
  expect converted("a b / 13 / en / p", ["b / 13 / os=android"]).grids
    == [grid_of("b / 13 / en / p")]
}

test "a run that no phone qualifies for is lost, with the reason" {
  run = run_of("a 14 en p")
  base = "a / 14 / en / p"
  expect converted(base, []).outcomes[run] == :lost(:no_match)
  expect converted(base, ["x / 14 / os=ios screen=5"]).outcomes[run] == :lost(:no_match)
  expect converted(base, [near]).outcomes[run] == :lost(:no_system)
  expect converted(base, [near, far], exclusions: ["far / / /"]).outcomes[run]
    == :lost(:all_excluded)
  expect converted(base, [near]).grids.is_empty()
}

test "a run changes system only if no phone can take it on its own" {
  expect converted("a / 14 15 / en / p", [far, "a / 14.0 15.1 /"]).outcomes.values()
    == [:moved("far"), :changed("a", "15.1")]
}

test "a run that would be lost, for whatever reason, is tried on its own phone first" {
  lab: List<Str> =
    each([], ["x / 13.0 / os=android screen=5"], ["x / 13 13.0 / os=android screen=5"])
  expect converted("a / 13 / en / p", lab + ["a / 13.9 / os=ios"], exclusions: [
    "x / 13 / /",
  ]).outcomes.values() == [:changed("a", "13.9")]
}

test "the best phone with a stand-in gets the run, even if a worse one has a nearer system" {
  lab: [Str] = [
    "x / 13.1 / os=ios screen=5",
    "y / 13.1 / os=android screen=8",
    "z / 13.3 13.2 / os=android screen=6",
  ]

  expect converted("a / 13 / en / p", lab).outcomes.values() == [:changed("z", "13.2")]
}

test "exclusions are matched against the run as it would be performed" {
  conversion = converted("a / 13.4 / ar de en ja / p", ["a / 13.2 13.6 /", near], exclusions: [
    "/ 13.6 / ar ja /", "a / 13.2 / ja /", "near / 13.4 / /",
  ])

  expect conversion.outcomes.values()
    == [:changed("a", "13.2"), :changed("a", "13.6"), :changed("a", "13.6"), :changed("near", "13")]
}

test "on a stand-in, an exclusion matches every spelling, and the next phone is tried" {
  excluded = each("14", "14.0", "014.00", "14.0.0.0")
  lab: [Str] = ["a / 14.0 14.0.0 014 /", far]
  expect converted("a / 14.1 / ar en / p", lab, exclusions: ["a / {excluded} / ar /"]).outcomes
      .values()
    == [:changed("far", "14"), :changed("a", "014")]
}

test "a stand-in isn't excluded by another version, or by a like name that isn't a version" {
  exclusions: [Str] = ["/ 14.0.1 140 1.4 14-beta 14. v14 / /"]
  expect converted("a / 14.1 / en / p", ["a / 14.0 /"], exclusions).outcomes.values()
    == [:changed("a", "14.0")]
}

test "a run that only changes phone isn't excluded by another spelling of its system" {
  expect converted("a / 14 / en / p", [far], exclusions: ["/ 14.0 / /"]).outcomes.values()
    == [:moved("far")]
}

test "an exact system never changes, though it may stand in for another" {
  expect converted("a / 13 13.1 14.1 / en / p", [far], exact: "13 14.1").outcomes.values()
    == [:moved("far"), :changed("far", "13"), :lost(:no_system)]
}

test "a run that's still lost keeps its reason, unless only exclusions kept it from a stand-in" {
  (lab, loss): (Str, Loss) = each(
    ("x / 13 13.1 / os=ios", :no_match),
    ("x / 14 / os=android", :no_system),
    ("x / 13 / os=android", :all_excluded),
    ("a / 13.1 / os=ios", :stand_ins_excluded),
    ("x / 13.1 / os=android", :stand_ins_excluded),
    ("x / 13 13.1 / os=android", :stand_ins_excluded),
  )

  expect converted("a / 13 / en / p", [lab], exclusions: ["x / / /", "/ 13.1 / /"]).outcomes
      .values()
    == [:lost(loss)]
}

test "runs that become the same by changing system are performed once" {
  expect converted("a b / 13 13.1 13.2 / en / p", [near]).grids == [grid_of("near / 13 / en / p")]
}

test "allowing stand-ins changes only runs that would have been lost" (seed: u64) {
  world = worlds.with_stand_ins(worlds.some_world(seed), seed)
  (plan, lab) = world.plan_and_lab()
  strict = Plan { ..plan, rules: Rules { ..plan.rules, systems: SystemRules {} } }
  for matrix in plan.matrices {
    outcomes = plan.convert(matrix, lab).outcomes
    for run, before in strict.convert(matrix, lab).outcomes {
      if outcomes[run] == before { continue }
      expect before is :lost(_) and not matrix.exact_systems.has(run.system)
      expect outcomes[run] is :changed(_, _) | :lost(:stand_ins_excluded)
    }
  }
}

test "`replace_with` only changes where a run goes that has to leave its phone" (seed: u64) {
  var world = worlds.some_world(seed)
  if each(false, true) { world = worlds.with_stand_ins(world, seed) }
  (unlisted, lab) = world.plan_and_lab()
  (plan, _) = worlds.with_replacements(world, seed).plan_and_lab()
  for matrix in plan.matrices {
    outcomes = plan.convert(matrix, lab).outcomes
    for run, before in unlisted.convert(matrix, lab).outcomes {
      if outcomes[run] == before { continue }
      listed = plan.phones[run.device].replace_with else Set()
      expect match (before, outcomes[run]) {
        (:moved(_), :moved(device)) => listed.has(device)
        (:changed(from, _), :changed(device, _)) => from != run.device and listed.has(device)
        else => false
      }
    }
  }
}
