// Why merging keeps every run exactly once. A point is a run in numbers, like a block that has had
// no pass.
part of cover

spec fn position_in(names: Set<Text>, name: Text) -> Int { names.position(name) else -1 }

spec fn point_of(run: Run, names: [Set<Text>]) -> Block {
  require names.size == 4

  [
    position_in(names[0], run.device),
    position_in(names[1], run.system),
    position_in(names[2], run.language),
    position_in(names[3], run.orientation),
  ]
}

spec fn is_named(run: Run, names: [Set<Text>]) -> Bool {
  names.size == 4 and every number in point_of(run, names) { number >= 0 }
}

spec fn group_has(groups: Groups, number: Int, value: Int) -> Bool {
  0 <= number < groups.size and groups.key_at(number).has(value)
}

// Whether a block's number on one axis stands for this value.
spec fn spans(groups: Frozen<Groups>?, number: Int, value: Int) -> Bool {
  if groups is some(made) { group_has(made, number, value) } else { number == value }
}

spec fn Draft.holds(self, block: Block, point: Block) -> Bool {
  spans(@groups[0], block[0], point[0])
    and spans(@groups[1], block[1], point[1])
    and spans(@groups[2], block[2], point[2])
    and spans(@groups[3], block[3], point[3])
}

spec fn Draft.has(self, point: Block) -> Bool {
  any block in @blocks { @holds(block, point) }
}

spec fn Draft.has_at_most_once(self, point: Block) -> Bool {
  every later in 0..@blocks.size {
    every at in 0..later {
      not (@holds(@blocks[at], point) and @holds(@blocks[later], point))
    }
  }
}

spec fn Draft.is_disjoint(self) -> Bool {
  every point: Block { @has_at_most_once(point) }
}

spec fn Draft.is_finished(self) -> Bool {
  every groups in @groups { groups is not none }
}

// Every block's number on this axis stands for values that are below the limit.
spec fn Draft.is_within(self, axis: AxisNumber, limit: Int) -> Bool {
  every block in @blocks {
    if @groups[axis] is some(made) {
      0 <= block[axis] < made.size
        and every value in made.key_at(block[axis]) { 0 <= value < limit }
    } else {
      0 <= block[axis] < limit
    }
  }
}

spec fn Draft.fits(self, names: [Set<Text>]) -> Bool {
  names.size == 4 and every axis in 0..4 { @is_within(axis, names[axis].size) }
}

// It has the same points as the earlier draft, with no new overlap and no new values.
spec fn Draft.stands_for(self, earlier: Draft) -> Bool {
  (every point: Block { @has(point) == earlier.has(point) })
    and (if earlier.is_disjoint() { @is_disjoint() })
    and every axis in 0..4 {
      every limit: Int {
        if earlier.is_within(axis, limit) { @is_within(axis, limit) }
      }
    }
}

spec fn is_collected(blocks: [Block], axis: AxisNumber, found: Map<Block, List<Int>>) -> Bool {
  (every rest, values in found { rest[axis] == 0 and values.size > 0 }) and every block: Block {
    blocks.has(block)
      == (found.get(with_number(block, axis, 0)) is some(values) and values.has(block[axis]))
  }
}

// Each block is an entry of `found`, with the number of a group in place of the values.
spec fn is_numbered(
  found: Map<Block, List<Int>>,
  axis: AxisNumber,
  blocks: [Block],
  made: Groups,
) -> Bool {
  blocks.size <= found.size and every at, block in blocks {
    with_number(block, axis, 0) == found.key_at(at)
      and 0 <= block[axis] < made.size
      and every value: Int {
        group_has(made, block[axis], value) == found.value_at(at).has(value)
      }
  }
}

// Whether `merged` took in `block` during the pass along this axis.
spec fn absorbs(merged: Block, block: Block, axis: AxisNumber, made: Groups) -> Bool {
  with_number(merged, axis, 0) == with_number(block, axis, 0)
    and group_has(made, merged[axis], block[axis])
}

spec fn is_merge(before: [Block], axis: AxisNumber, after: [Block], made: Groups) -> Bool {
  after.all_distinct(merged => with_number(merged, axis, 0))
    and (every merged in after {
      0 <= merged[axis] < made.size and made.key_at(merged[axis]).size > 0
    })
    and every block: Block {
      before.has(block) == any merged in after { absorbs(merged, block, axis, made) }
    }
}

proof fn numbering_merges(
  before: [Block],
  axis: AxisNumber,
  found: Map<Block, List<Int>>,
  after: [Block],
  made: Groups,
) {
  require is_collected(before, axis, found),
    is_numbered(found, axis, after, made),
    after.size == found.size
  claim is_merge(before, axis, after, made)
}

spec fn is_pass(before: Draft, axis: AxisNumber, after: Draft) -> Bool {
  before.groups[axis] is none
    and (every other in 0..4 {
      other == axis or identical(after.groups[other], before.groups[other])
    })
    and after.groups[axis] is some(made)
    and is_merge(before.blocks, axis, after.blocks, made)
}

proof fn pass_keeps_point(before: Draft, axis: AxisNumber, after: Draft, point: Block) {
  require is_pass(before, axis, after)
  claim after.has(point) == before.has(point)
  claim if before.has_at_most_once(point) { after.has_at_most_once(point) }

  // A merged block holds the point by way of the block that has the point's own value on this axis.
  prove every merged in after.blocks {
    if after.holds(merged, point) {
      before.blocks.has(with_number(merged, axis, point[axis]))
        and before.holds(with_number(merged, axis, point[axis]), point)
    }
  }
}

proof fn pass_stays_within(
  before: Draft,
  axis: AxisNumber,
  after: Draft,
  other: AxisNumber,
  limit: Int,
) {
  require is_pass(before, axis, after)
  claim if before.is_within(other, limit) { after.is_within(other, limit) }

  if after.groups[axis] is some(made) {
    prove every merged in after.blocks {
      every value in made.key_at(merged[axis]) {
        before.blocks.has(with_number(merged, axis, value))
      }
    }
  }
}

proof fn pass_keeps_points(before: Draft, axis: AxisNumber, after: Draft) {
  require is_pass(before, axis, after)
  claim after.stands_for(before)

  prove every point: Block {
    after.has(point) == before.has(point)
      and if before.has_at_most_once(point) { after.has_at_most_once(point) }
  } by {
    pass_keeps_point(before, axis, after, point)
  }

  prove every other in 0..4 {
    every limit: Int {
      if before.is_within(other, limit) { after.is_within(other, limit) }
    }
  } by {
    pass_stays_within(before, axis, after, other, limit)
  }
}

proof fn counts_once(draft: Draft, point: Block, grids: [Grid], run: Run) {
  require draft.has_at_most_once(point), grids.size == draft.blocks.size
  require every at, grid in grids { grid.has(run) == draft.holds(draft.blocks[at], point) }
  claim grids.count(grid => grid.has(run)) == Int(draft.has(point))
}
