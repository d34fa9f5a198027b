import ./helpers { grid_of, matrix_of, run_of }

const base = "a b / 13 14 / en de / portrait"

test "a plain matrix wants every combination" {
  wanted = matrix_of(base).wanted_runs()
  expect wanted.size == 8 and wanted.has(run_of("b 13 de portrait"))
}

test "an exclusion removes only the runs that match on every axis that it gives" {
  wanted = matrix_of(base, exclusions: ["a / 13 / /"]).wanted_runs()
  expect matrix_of(base).wanted_runs().difference(wanted)
    == grid_of("a / 13 / en de / portrait").runs()
}

test "an addition that overlaps the matrix adds only what's new" {
  wanted = matrix_of(base, additions: ["a / 14 / en / portrait landscape"]).wanted_runs()
  expect wanted.size == 9 and wanted.has(run_of("a 14 en landscape"))
}

test "an exclusion overrules an addition" {
  matrix = matrix_of(base, additions: ["c / 13 14 / en / portrait"], exclusions: ["/ 13 / /"])
  expect matrix.wanted_runs().has(run_of("c 14 en portrait"))
  expect not matrix.wanted_runs().has(run_of("c 13 en portrait"))
  expect matrix.overruled_runs().keys() == [run_of("c 13 en portrait")]
}
