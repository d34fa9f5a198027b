// The greedy search for a short list of grids. Its answer is checked by cover.stet.
//
// Each run starts as a grid of its own. A pass along one axis merges all grids that are the same on
// the other three. After a pass along each axis, no two grids can be merged. The order of the
// passes changes how many are left, so all 24 orders are tried.
import ./grid { Axis, Grid, Run }

// A grid in the making, with a number for each axis. Before the pass along an axis, that's the
// position of one value in the axis's names. Afterward, it's the position of a group of values.
type Block = [Int; 4]

// The groups of values that one pass made.
type Groups = Set<List<Int>>

type Draft { blocks: List<Block>, groups: [Frozen<Groups>?; 4] }

fn Draft.merged_along(self, axis: Int) -> Draft {
  var values_by_rest = Map<Block, List<Int>>()
  for block in @blocks {
    var rest = block
    rest[axis] = 0
    values_by_rest.get_or_insert(rest, []).push(block[axis])
  }

  var blocks = List<Block>(), made = Groups()
  for rest, values in values_by_rest {
    group = values.sorted()
    made.add(group)
    var block = rest
    block[axis] = made.position(group) else panic("the group was just added")
    blocks.push(block)
  }

  var groups = @groups
  groups[axis] = Frozen.of(made)
  Draft { blocks, groups }
}

// Makes the remaining passes in every order. Of the shortest results, it returns the first.
fn Draft.finished(take self) -> Draft {
  var best: Draft? = none
  for axis in reverse 0..4 {
    if @groups[axis] is not none { continue }
    candidate = @merged_along(axis).finished()
    if best is some(known) and known.blocks.size <= candidate.blocks.size { continue }
    best = candidate
  }

  best else self
}

// The values that the runs have on one axis. They're sorted, so that the grids don't depend on the
// order in which a plan lists things.
fn names_along(runs: Set<Run>, axis: Axis) -> Set<Text> {
  var names = Set<Text>()
  for run in runs { names.add(run.value(axis)) }
  Set.of(names.keys().sorted())
}

fn block_of(run: Run, names: [Set<Text>]) -> Block {
  var block = [0; 4]
  for axis in Axis.all {
    block[Int(axis)] =
      names[Int(axis)].position(run.value(axis)) else panic("the names came from these runs")
  }

  block
}

fn Draft.values(self, block: Block, axis: Axis, names: [Set<Text>]) -> Set<Text> {
  at = Int(axis)
  groups = @groups[at] else panic("a finished draft has had every pass")
  Set.of(groups.key_at(block[at]).map(value => copy names[at].key_at(value)))
}

// Returns the largest grid first.
pub fn propose_grids(runs: Set<Run>) -> List<Grid> {
  names = Axis.all.map(axis => names_along(runs, axis))
  var blocks = runs.map(run => block_of(run, names))
  blocks.sort_by(block => (block[0], block[1], block[2], block[3]))

  draft = Draft { blocks, groups: [none, none, none, none] }.finished()
  var grids = draft.blocks.map(block => Grid {
    devices: draft.values(block, :device, names),
    systems: draft.values(block, :system, names),
    languages: draft.values(block, :language, names),
    orientations: draft.values(block, :orientation, names),
  })

  grids.sort_by_int(grid => -grid.size())
  grids
}
