import ./helpers { matrix_of, run_of }

// How many runs are merged if a's run moves to x, and the same run on x has this outcome.
fn merged_count(outcome_on_x: Outcome) -> Int {
  conversion = Conversion {
    matrix: matrix_of("a x / 14 / en / p"),
    outcomes: Map.of_pairs([
      (run_of("a 14 en p"), Outcome.moved("x")),
      (run_of("x 14 en p"), outcome_on_x),
    ]),
    grids: [],
  }

  changes_in(conversion).substitutions[("a", "x")].merged_count
}

// Today a substitute's own run is always kept, so the last two cases have to be made by hand.
test "a run is merged with its substitute's own run only if that one is kept" {
  expect merged_count(:kept) == 1
  expect merged_count(:moved("y")) == 0
  expect merged_count(:lost(:no_match)) == 0
}
