// Why a written grid needs at most one grid, if they all stay complete and apart.
part of merging

spec fn is_all_from(written: [Grid], outcomes: Outcomes, performed: Set<Run>) -> Bool {
  every run: Run {
    performed.has(run) == any grid in written { comes_to(grid, outcomes, run) }
  }
}

proof fn plain_grid_keeps_its_runs(
  written: [Grid],
  outcomes: Outcomes,
  after: [Grid],
  at: Int,
  own: Set<Run>,
) {
  require stay_plain(written, outcomes, after), 0 <= at < written.size
  require every run: Run {
    own.has(run)
      == (comes_to(written[at], outcomes, run)
        and every earlier in 0..at { not comes_to(written[earlier], outcomes, run) })
  }

  claim cover.is_complete(own) and (own.is_empty() or has_runs(after[at]))

  prove every run: Run { own.has(run) == after[at].has(run) }
}
