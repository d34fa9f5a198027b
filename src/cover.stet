// Greedily covers a set of runs with grids that don't overlap and hold nothing else.
//
// Each run starts as a grid of its own. A pass along one axis merges all grids that are the same on
// the other three. After a pass along each axis, no two grids can be merged. The order of the
// passes changes how many are left, so all 24 orders are tried.
part proofs/complete, proofs/cover

import ./grid { Axis, Grid, Run }

// How many times a lab that's given these grids performs the run.
pub spec fn times_run(grids: [Grid], run: Run) -> Int { grids.count(grid => grid.has(run)) }

// Whether these are just the runs of one grid.
pub spec fn is_complete(runs: Set<Run>) -> Bool {
  any whole: Grid {
    every run: Run { runs.has(run) == whole.has(run) }
  }
}

// A grid in the making, with a number for each axis. Before the pass along an axis, that's the
// position of one value in the axis's names. Afterward, it's the position of a group of values.
type Block = [Int; 4]

type AxisNumber = Int where 0 <= it < 4

// The groups of values that one pass made.
type Groups = Set<List<Int>>

type Draft { blocks: List<Block>, groups: [Frozen<Groups>?; 4] }

fn with_number(block: Block, axis: AxisNumber, number: Int) -> Block {
  var changed = block
  changed[axis] = number
  changed
}

// Collects the values on one axis of the blocks that are the same on the rest.
fn values_by_rest(blocks: [Block], axis: AxisNumber) -> Map<Block, List<Int>> {
  claim is_collected(blocks, axis, result)
  claim if blocks.all_distinct(block => block) { has_no_repeats(result) }

  var found = Map<Block, List<Int>>()
  for at, block in blocks {
    invariant is_collected(blocks[..at], axis, found)
    invariant if blocks.all_distinct(each => each) { has_no_repeats(found) }

    found.get_or_insert(with_number(block, axis, 0), []).push(block[axis])
  }

  found
}

fn merge(before: [Block], axis: AxisNumber) -> (List<Block>, Groups) {
  claim is_merge(before, axis, result.0, result.1)
  claim if are_complete(before) { agree_along(result.0, axis) }

  var blocks = List<Block>(), made = Groups()
  found = values_by_rest(before, axis)
  for rest, values in found {
    invariant is_numbered(found, axis, blocks, made)
    invariant if is_one_group(found) {
      made.size <= min(blocks.size, 1)
        and every group in made { group == found.value_at(0).sorted() }
    }

    group = values.sorted()
    made.add(group)
    number = made.position(group) else panic("the group was just added")
    blocks.push(with_number(rest, axis, number))
  }

  proof numbering_merges(before, axis, found, blocks, made)
  proof complete_blocks_make_one_group(before, axis, found)
  (blocks, made)
}

fn Draft.merged_along(self, axis: AxisNumber) -> Draft {
  require @groups[axis] is none
  claim result.stands_for(self) and result.groups[axis] is not none
  claim if @is_complete() { result.is_complete() }
  claim if @blocks.is_empty() { result.blocks.is_empty() }

  (blocks, made) = merge(@blocks, axis)
  var groups = @groups
  groups[axis] = Frozen.of(made)
  merged = Draft { blocks, groups }
  proof pass_keeps_points(self, axis, merged)
  proof pass_stays_complete(self, axis, merged)
  merged
}

// Makes the remaining passes in every order. Of the shortest results, it returns the first.
fn Draft.finished(take self) -> Draft {
  claim result.stands_for(old self) and result.is_finished()
  claim if (old self).is_complete() { result.is_complete() }
  claim if (old self).blocks.is_empty() { result.blocks.is_empty() }

  var best: Draft? = none
  for axis in reverse 0..4 {
    if @groups[axis] is not none { continue }
    candidate = @merged_along(axis).finished()
    if best is some(known) and known.blocks.size <= candidate.blocks.size { continue }
    best = candidate
  }

  best else self
}

// The values that the runs have on one axis. They're sorted, so that the grids don't depend on the
// order in which a plan lists things.
fn names_along(runs: Set<Run>, axis: Axis) -> Set<Text> {
  claim every run in runs { result.has(run.value(axis)) }

  var names = Set<Text>()
  for run in runs { names.add(run.value(axis)) }
  Set.of(names.keys().sorted())
}

fn number_of(run: Run, axis: Axis, names: [Set<Text>]) -> Int {
  names[Int(axis)].position(run.value(axis)) else panic("the names came from these runs")
}

fn block_of(run: Run, names: [Set<Text>]) -> Block {
  require names.size == 4
  proved require is_named(run, names)
  claim result == point_of(run, names) and every number in result { number >= 0 }

  [
    number_of(run, :device, names),
    number_of(run, :system, names),
    number_of(run, :language, names),
    number_of(run, :orientation, names),
  ]
}

fn first_draft(runs: Set<Run>, names: [Set<Text>]) -> Draft {
  require names.size == 4
  proved require every run in runs { is_named(run, names) }
  claim result.is_disjoint() and result.fits(names)
  claim every run: Run { result.has(point_of(run, names)) == runs.has(run) }
  claim result.blocks.size == runs.size
  claim if is_complete(runs) { result.is_complete() }

  var blocks = runs.map(run => block_of(run, names))
  prove blocks.all_distinct(block => block)
  prove every run: Run { blocks.has(point_of(run, names)) == runs.has(run) }
  blocks.sort_by(block => (block[0], block[1], block[2], block[3]))
  prove blocks.all_distinct(block => block)
  prove every run: Run { blocks.has(point_of(run, names)) == runs.has(run) }
  proof complete_runs_mix(blocks, runs, names)
  Draft { blocks, groups: [none, none, none, none] }
}

fn Draft.values(self, block: Block, axis: Axis, names: [Set<Text>]) -> Set<Text> {
  require names.size == 4
  proved require @is_finished() and @fits(names) and @blocks.has(block)
  claim every name: Text {
    result.has(name)
      == spans(@groups[Int(axis)], block[Int(axis)], position_in(names[Int(axis)], name))
  }

  at = Int(axis)
  groups = @groups[at] else panic("a finished draft has had every pass")
  Set.of(groups.key_at(block[at]).map(value => copy names[at].key_at(value)))
}

fn Draft.grid(self, block: Block, names: [Set<Text>]) -> Grid {
  require names.size == 4
  proved require @is_finished() and @fits(names) and @blocks.has(block)
  claim every run: Run { result.has(run) == @holds(block, point_of(run, names)) }

  Grid {
    devices: @values(block, :device, names),
    systems: @values(block, :system, names),
    languages: @values(block, :language, names),
    orientations: @values(block, :orientation, names),
  }
}

// Returns the largest grid first, and grids of one size in the order of their first runs.
pub fn cover(runs: Set<Run>) -> List<Grid> {
  claim every run: Run { times_run(result, run) == Int(runs.has(run)) }

  // A complete grid stays whole, and no runs need no grid.
  claim if is_complete(runs) { result.size <= Int(not runs.is_empty()) }

  // It recurses four calls deep, and a grid's size only overflows if it has 2^63 runs.
  claim never panics except ["deep recursion", grid.Grid.size]

  names = Axis.all.map(axis => names_along(runs, axis))
  draft = first_draft(runs, names).finished()
  proof ends_as_one_block(draft)
  var grids = draft.blocks.map(block => draft.grid(block, names))
  prove every run: Run { grids.count(grid => grid.has(run)) == Int(runs.has(run)) } by {
    counts_once(draft, point_of(run, names), grids, run)
  }

  // The grids are already in the order of their first runs, and the sort is stable. That's because
  // the first draft is sorted, and a pass leaves each merged block where its first member was.
  grids.sort_by_int(grid => -grid.size())
  grids
}
