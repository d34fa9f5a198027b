import ./helpers { run_of }

// How many runs are merged if a's run moves to x, and the same run on x has this outcome.
fn merged_count(outcome_on_x: Outcome) -> Int {
  outcomes =
    Map.of_pairs([(run_of("a 14 en p"), Outcome.moved("x")), (run_of("x 14 en p"), outcome_on_x)])

  from = Place { device: "a", system: none }
  to = Place { device: "x", system: none }
  moves(outcomes, :substitution)[Route { from, to }].merged_count
}

// Today a substitute's own run is always kept, so the last two cases have to be made by hand.
test "a run is merged with its substitute's own run only if that one is kept" {
  expect merged_count(:kept) == 1
  expect merged_count(:moved("y")) == 0
  expect merged_count(:lost(:no_match)) == 0
}
