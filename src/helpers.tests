// Short ways to write runs, grids and patterns in tests. Values are separated by spaces, and axes
// by slashes, as in "a b / 14 / en de / portrait".
import ./grid { Grid, Run }
import ./matrix { Pattern }

pub fn names(text: Str) -> Set<Text> { Set.of(text.words().map(word => "{word}")) }

pub fn run_of(text: Str) -> Run {
  [device, system, language, orientation] = text.words().list() else panic("a run has four values")
  Run { device, system, language, orientation }
}

pub fn grid_of(text: Str) -> Grid {
  [devices, systems, languages, orientations] =
    text.split('/').map(axis => names(axis)) else panic("a grid has four axes")
  Grid { devices, systems, languages, orientations }
}

fn unless_empty(values: Set<Text>) -> Set<Text>? {
  if values.is_empty() { none } else { values }
}

// An axis that's blank matches anything.
pub fn pattern_of(text: Str) -> Pattern {
  listed = grid_of(text)
  Pattern {
    devices: unless_empty(listed.devices),
    systems: unless_empty(listed.systems),
    languages: unless_empty(listed.languages),
    orientations: unless_empty(listed.orientations),
  }
}
