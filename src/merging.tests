import ./helpers { grid_of, lab_of, matrix_of, names, old_phone_of }
import ./outcome { performed_runs }
import ./phones { Rules }
import ./plan { Plan }
import ./systems { SystemRules }
import ./worlds

// The grids for a matrix that's written as these, of which the first is its own. Each old phone is
// of a kind of its own, and the kind is essential.
fn regridded(written: [Str], lab: [Str], exclusions: [Str] = []) -> List<Grid> {
  matrix = matrix_of(written[0], written[1..], exclusions)
  plan = Plan {
    phones: Map.of(names("a b c d e f z").keys(), name => (name, old_phone_of("kind={name}"))),
    rules: Rules { essential: names("kind"), systems: SystemRules { same_major: true } },
    matrices: [matrix],
  }

  plan.convert(matrix, lab_of(lab)).grids
}

const three_phones: List<Str> = ["a / 12 13 14 15 /", "b / 12 13 14 15 /", "c / 12 13 14 15 /"]
const four_phones: List<Str> = three_phones + ["d / 12 13 14 15 /"]

test "three grids that don't overlap come back as those three, largest first" {
  written: [Str] = ["a b c / 12 14 15 / de / p", "d / 14 / de fr / p", "b c d / 13 15 / fr / p"]
  expect regridded(written, four_phones) == [0, 2, 1].map(at => grid_of(written[at]))
}

test "three grids that stay complete after an exclusion, a substitution and a loss stay three" {
  expect regridded(
    ["a b c z / 12 14 15 / de ja / p", "d / 14 / de fr / p", "b c d / 13 15 / fr / p"],
    three_phones + ["n / 12 13 14 15 / kind=d"],
    exclusions: ["/ / ja /"],
  )
    == [
      grid_of("a b c / 12 14 15 / de / p"),
      grid_of("b c n / 13 15 / fr / p"),
      grid_of("n / 14 / de fr / p"),
    ]
}

test "three grids that stay complete after their systems change stay three" {
  expect regridded(
    ["a b c / 12.1 14.1 15.1 / de / p", "d / 14.1 / de fr / p", "b c d / 13.1 15.1 / fr / p"],
    [
      "a / 12.1 13.2 14.2 15.2 /",
      "b / 12.1 13.2 14.2 15.2 /",
      "c / 12.1 13.2 14.2 15.2 /",
      "d / 12.1 13.2 14.2 15.2 /",
    ],
  )
    == [
      grid_of("a b c / 12.1 14.2 15.2 / de / p"),
      grid_of("b c d / 13.2 15.2 / fr / p"),
      grid_of("d / 14.2 / de fr / p"),
    ]
}

test "a written grid is complete even if its runs reach a stand-in from different systems" {
  expect regridded(
    ["a b c / 12.1 12.2 14 15 / de / p", "d / 14.1 14.2 / de fr / p", "b c d / 13 15 / fr / p"],
    four_phones,
    exclusions: ["a / 12.1 / /", "b c / 12.2 / /", "/ 14.1 / fr /", "/ 14.2 / de /"],
  )
    == ["a b c / 12 14 15 / de / p", "b c d / 13 15 / fr / p", "d / 14 / de fr / p"].map(
      text => grid_of(text)
    )
}

test "a written grid that comes to nothing isn't counted, even if it's the matrix's own" {
  written: List<Str> = ["a b c / 12 14 15 / de / p", "b c d / 13 15 / fr / p", "d / 14 / de fr / p"]
  nothing: Str = each("z / 12 / de / p", "a b / 12 13 / ja / p")
  all = if each(false, true) { [nothing] + written } else { written + [nothing] }
  expect regridded(all, four_phones, exclusions: ["/ / ja /"]) == written.map(text => grid_of(text))
}

test "excluding one run splits its own grid, and leaves the others whole" {
  expect regridded(
    ["b c d / 12 14 15 / de / p", "b d f / 15 / ja / p", "e f / 13 14 / de en ja / p"],
    four_phones + ["e / 12 13 14 15 /", "f / 12 13 14 15 /"],
    exclusions: ["b / 12 / de /"],
  )
    == [
      grid_of("e f / 13 14 / de en ja / p"),
      grid_of("c d / 12 14 15 / de / p"),
      grid_of("b d f / 15 / ja / p"),
      grid_of("b / 14 15 / de / p"),
    ]
}

test "an addition that only repeats earlier runs costs no grid" {
  written: [Str] = [
    "a b c / 12 14 15 / de / p",
    "d / 14 / de fr / p",
    "c d / 14 / de / p",
    "b c d / 13 15 / fr / p",
  ]

  expect regridded(written, four_phones) == [0, 3, 1].map(at => grid_of(written[at]))
}

test "written grids that are no fewer than the greedy ones don't replace them" {
  greedy = [grid_of("a / 12 13 / de / p"), grid_of("b / 13 14 / de / p")]
  expect regridded(["a / 12 / de / p", "a b / 13 / de / p", "b / 14 / de / p"], four_phones)
    == greedy

  // An L can be cut in two either way, and both plans get the same cut.
  expect regridded(["a b / 12 / de / p", "a / 13 / de / p"], four_phones)
    == regridded(["a / 12 13 / de / p", "b / 12 / de / p"], four_phones)
}

// This isn't the code's `first_run`, so that a slip in that one shows.
fn first_values(grid: Grid) -> List<Text> { Axis.all.map(axis => grid.values(axis).keys()[0]) }

test "the grids are the greedy ones or fewer, and are in the same order either way" (seed: u64) {
  var world = worlds.some_plain_world(seed)
  if each(false, true) { world = worlds.with_stand_ins(world, seed) }
  (plan, lab) = world.plan_and_lab()
  for matrix in plan.matrices {
    conversion = plan.convert(matrix, lab)
    grids = conversion.grids
    greedy = cover.cover(performed_runs(conversion.outcomes))
    expect grids.size < greedy.size or "{grids}" == "{greedy}"
    expect grids.all(grid => Axis.all.all(axis => grid.values(axis).keys().is_sorted()))
    expect grids.map(grid => (-grid.size(), first_values(grid))).is_sorted()
  }
}

test "each run is merged with its first written grid, if that gives fewer grids" (seed: u64) {
  var world = worlds.some_ragged_world(seed)
  if each(false, true) { world = worlds.with_stand_ins(world, seed) }
  (plan, lab) = world.plan_and_lab()
  for matrix in plan.matrices {
    conversion = plan.convert(matrix, lab)
    var owners = Map<Run, Int>()
    for at, written in reverse [matrix.base] + matrix.additions {
      for wanted, outcome in conversion.outcomes {
        if written.has(wanted) and outcome.performed(wanted) is some(run) { owners[run] = at }
      }
    }

    together = cover.cover(Set.of(owners.keys()))
    separate = owners.keys()
      .group_by(run => owners[run])
      .values()
      .flat_map(runs => cover.cover(Set.of(runs)))
      .sorted_by(grid => (-grid.size(), first_values(grid)))
    expected = if separate.size < together.size { separate } else { together }
    expect "{conversion.grids}" == "{expected}"
  }
}
