// Why the runs of a complete grid merge into that one grid. Each pass makes a single group, so the
// blocks stay complete, and then all have the same number on that axis.
part of cover

// Whether the blocks are every combination of their numbers, each once.
spec fn are_complete(blocks: [Block]) -> Bool {
  blocks.all_distinct(block => block) and every axis in 0..4 { mix_along(blocks, axis) }
}

spec fn mix_along(blocks: [Block], axis: AxisNumber) -> Bool {
  every one in blocks {
    every other in blocks { blocks.has(with_number(one, axis, other[axis])) }
  }
}

spec fn agree_along(blocks: [Block], axis: AxisNumber) -> Bool {
  every block in blocks { block[axis] == blocks[0][axis] }
}

spec fn Draft.is_complete(self) -> Bool {
  are_complete(@blocks)
    and every axis in 0..4 { @groups[axis] is none or agree_along(@blocks, axis) }
}

spec fn has_no_repeats(found: Map<Block, List<Int>>) -> Bool {
  every _, values in found { values.all_distinct(value => value) }
}

spec fn is_one_group(found: Map<Block, List<Int>>) -> Bool {
  every at in 0..found.size { found.value_at(at).sorted() == found.value_at(0).sorted() }
}

proof fn same_values_sort_alike(one: List<Int>, other: List<Int>) {
  require one.all_distinct(value => value), other.all_distinct(value => value)
  require every value: Int { one.has(value) == other.has(value) }
  claim one.sorted() == other.sorted()

  same_members_sorted(one.sorted(), other.sorted(), (a, b) => a < b)
}

proof fn complete_blocks_share_value(
  blocks: [Block],
  axis: AxisNumber,
  found: Map<Block, List<Int>>,
  at: Int,
  other: Int,
  value: Int,
) {
  require mix_along(blocks, axis), is_collected(blocks, axis, found)
  require 0 <= at < found.size, 0 <= other < found.size
  claim if found.value_at(at).has(value) { found.value_at(other).has(value) }

  if found.value_at(at).has(value) {
    prove blocks.has(with_number(found.key_at(at), axis, value))
    prove blocks.has(with_number(found.key_at(other), axis, found.value_at(other)[0]))
    prove blocks.has(with_number(found.key_at(other), axis, value))
  }
}

proof fn complete_blocks_make_one_group(
  blocks: [Block],
  axis: AxisNumber,
  found: Map<Block, List<Int>>,
) {
  require is_collected(blocks, axis, found)
  claim if mix_along(blocks, axis) and has_no_repeats(found) { is_one_group(found) }

  if mix_along(blocks, axis) and has_no_repeats(found) {
    prove every at in 0..found.size {
      found.value_at(at).sorted() == found.value_at(0).sorted()
    } by {
      prove every value: Int {
        found.value_at(at).has(value) == found.value_at(0).has(value)
      } by {
        complete_blocks_share_value(blocks, axis, found, at, 0, value)
        complete_blocks_share_value(blocks, axis, found, 0, at, value)
      }

      same_values_sort_alike(found.value_at(at), found.value_at(0))
    }
  }
}

proof fn merged_blocks_mix(
  before: [Block],
  axis: AxisNumber,
  after: [Block],
  made: Groups,
  one: Block,
  other: Block,
  along: AxisNumber,
) {
  require is_merge(before, axis, after, made), agree_along(after, axis), mix_along(before, along)
  require after.has(one), after.has(other)
  claim after.has(with_number(one, along, other[along]))

  if along != axis {
    value = made.key_at(one[axis])[0]
    prove before.has(with_number(one, axis, value))
    prove before.has(with_number(other, axis, value))
    prove before.has(with_number(with_number(one, axis, value), along, other[along]))
  }
}

proof fn pass_stays_complete(before: Draft, axis: AxisNumber, after: Draft) {
  require is_pass(before, axis, after)
  claim if before.is_complete() and agree_along(after.blocks, axis) { after.is_complete() }

  if before.is_complete() and agree_along(after.blocks, axis) and after.groups[axis] is some(made) {
    prove every along in 0..4 {
      every one in after.blocks {
        every other in after.blocks { after.blocks.has(with_number(one, along, other[along])) }
      }
    } by {
      merged_blocks_mix(before.blocks, axis, after.blocks, made, one, other, along)
    }

    prove every merged in after.blocks {
      before.blocks.has(with_number(merged, axis, made.key_at(merged[axis])[0]))
    }
  }
}

// Whether the blocks are just the points of these runs.
spec fn are_points_of(blocks: [Block], runs: Set<Run>, names: [Set<Text>]) -> Bool {
  names.size == 4
    and (every run in runs { blocks.has(point_of(run, names)) })
    and every block in blocks {
      any run in runs { block == point_of(run, names) }
    }
}

proof fn runs_mix(blocks: [Block], runs: Set<Run>, names: [Set<Text>], one: Run, other: Run) {
  require are_points_of(blocks, runs, names), is_complete(runs), runs.has(one), runs.has(other)
  claim every axis in 0..4 {
    blocks.has(with_number(point_of(one, names), axis, point_of(other, names)[axis]))
  }

  prove runs.has(Run { ..one, device: other.device })
  prove runs.has(Run { ..one, system: other.system })
  prove runs.has(Run { ..one, language: other.language })
  prove runs.has(Run { ..one, orientation: other.orientation })
}

proof fn complete_runs_mix(blocks: [Block], runs: Set<Run>, names: [Set<Text>]) {
  require are_points_of(blocks, runs, names)
  claim if is_complete(runs) {
    every axis in 0..4 { mix_along(blocks, axis) }
  }

  if is_complete(runs) {
    prove every one in runs {
      every other in runs {
        every axis in 0..4 {
          blocks.has(with_number(point_of(one, names), axis, point_of(other, names)[axis]))
        }
      }
    } by {
      runs_mix(blocks, runs, names, one, other)
    }
  }
}

proof fn ends_as_one_block(draft: Draft) {
  claim if draft.is_complete() and draft.is_finished() { draft.blocks.size <= 1 }
}
