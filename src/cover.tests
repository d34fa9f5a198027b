import ./helpers { grid_of, run_of }
import ./model { fewest_grids }

fn runs_of(grids: [Str]) -> Set<Run> { Set.of(grids.flat_map(text => grid_of(text).runs().keys())) }

test "no runs need no grids" { expect cover(Set()).is_empty() }

test "a complete grid stays whole" {
  whole = grid_of("a b c / 13 14 / de en / landscape portrait")
  expect cover(whole.runs()) == [whole]
}

test "a hole splits a grid, and the largest part comes first" {
  grids = cover(runs_of(["a / 14 / de en / p", "b c / 13 14 / de en / p"]))
  expect grids == [grid_of("b c / 13 14 / de en / p"), grid_of("a / 14 / de en / p")]
}

test "the best order of passes wins, whichever axis it starts on" {
  // Each of these takes two grids in one order, and three in the other.
  expect cover(runs_of(["a / 1 2 / en / p", "b / 2 3 / en / p"])).size == 2
  expect cover(runs_of(["a b / 1 / en / p", "b c / 2 / en / p"])).size == 2
  expect cover(runs_of(["a / 1 / de en / l", "a / 1 / en fr / p"])).size == 2
  expect cover(runs_of(["a / 1 / de / l p", "a / 1 / en / p r"])).size == 2
}

type Few = Int where 0 <= it <= 2

fn differing_axes(a: Grid, b: Grid) -> Int {
  Int(a.devices != b.devices)
    + Int(a.systems != b.systems)
    + Int(a.languages != b.languages)
    + Int(a.orientations != b.orientations)
}

type Picks = List<(Few, Few, Few, Few)>

fn all_runs() -> Set<Run> { grid_of("0 1 2 / 0 1 2 / 0 1 2 / 0 1 2").runs() }

fn runs_from(picks: Picks, is_dense: Bool) -> Set<Run> {
  picked = Set.of(picks.map(((a, b, c, d)) => run_of("{a} {b} {c} {d}")))
  if is_dense { all_runs().difference(picked) } else { picked }
}

test "any runs are covered exactly, by grids that can't be merged, whatever their order" (
  picks: Picks,
  is_dense: Bool,
) {
  runs = runs_from(picks, is_dense)
  grids = cover(runs)
  for run in all_runs() {
    expect grids.count(grid => grid.has(run)) == Int(runs.has(run))
  }

  for at, grid in grids {
    expect grid.size() > 0
    expect Axis.all.all(axis => grid.values(axis).keys().is_sorted())
    for earlier in grids[..at] {
      expect differing_axes(earlier, grid) > 1
      expect earlier.runs().size >= grid.runs().size
    }
  }

  expect "{cover(Set.of(runs.keys().reversed()))}" == "{grids}"
}

test "the grids are as few as the best order of passes makes them" (picks: Picks, is_dense: Bool) {
  runs = runs_from(picks, is_dense)
  singles = runs.map(run => Axis.all.map(axis => "{run.value(axis)}"))
  expect cover(runs).size == fewest_grids(singles, [0, 1, 2, 3])
}

test "values are sorted as text" {
  expect cover(runs_of(["a / 9 10 / en / p"]))[0].systems.keys() == ["10", "9"]
}
