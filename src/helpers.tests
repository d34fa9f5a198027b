// Short ways to write runs, grids, matrices and phones in tests. Values are separated by spaces,
// and axes by slashes, as in "a b / 14 / en de / portrait".
import ./grid { Grid, Run }
import ./matrix { Matrix, Pattern }
import ./phones { Lab, LabPhone, Measurement, OldPhone, Properties, Value }

pub fn names(text: Str) -> Set<Text> { Set.of(text.words().map(word => "{word}")) }

pub fn run_of(text: Str) -> Run {
  [device, system, language, orientation] = text.words().list() else panic("a run has four values")
  Run { device, system, language, orientation }
}

pub fn grid_of(text: Str) -> Grid {
  [devices, systems, languages, orientations] =
    text.split('/').map(axis => names(axis)) else panic("a grid has four axes")
  Grid { devices, systems, languages, orientations }
}

fn unless_empty(values: Set<Text>) -> Set<Text>? {
  if values.is_empty() { none } else { values }
}

// An axis that's blank matches anything.
pub fn pattern_of(text: Str) -> Pattern {
  listed = grid_of(text)
  Pattern {
    devices: unless_empty(listed.devices),
    systems: unless_empty(listed.systems),
    languages: unless_empty(listed.languages),
    orientations: unless_empty(listed.orientations),
  }
}

pub fn matrix_of(
  base: Str,
  additions: [Str] = [],
  exclusions: [Str] = [],
  exact: Str = "",
  name: Str = "m",
) -> Matrix {
  Matrix {
    name,
    base: grid_of(base),
    additions: additions.map(text => grid_of(text)),
    exclusions: exclusions.map(text => pattern_of(text)),
    exact_systems: names(exact),
  }
}

// Reads properties such as "maker=acme screen=6.1 nfc=true".
pub fn properties_of(text: Str) -> Properties {
  var properties = Properties()
  for word in text.words() {
    (name, some(value)) = word.cut('=') else panic("a property has a value")
    properties[name] = if Measurement.read(value) is some(number) {
      Value.number(number)
    } else if value is "true" | "false" {
      Value.flag(value == "true")
    } else {
      Value.text(value)
    }
  }

  properties
}

pub fn old_phone_of(properties: Str, essential: Str = "", replace_with: Str = "") -> OldPhone {
  OldPhone {
    properties: properties_of(properties),
    essential: names(essential),
    replace_with: unless_empty(names(replace_with)),
  }
}

// Each phone is a name, its properties, its own essential ones and its `replace_with`, as in
// "a / nfc=true / nfc / x y". Parts at the end may be left out.
pub fn old_phones_of(listed: [Str]) -> Map<Text, OldPhone> {
  Map.of(listed, text => {
    var parts = text.split('/').map(part => "{part.trim()}")
    parts.grow_to(4, "")
    (parts[0], old_phone_of(parts[1], parts[2], parts[3]))
  })
}

// Each phone is a name, its systems and its properties, as in "x / 13 14 / maker=acme".
pub fn lab_of(listed: [Str]) -> Lab {
  var lab = Lab { phones: Map() }
  for text in listed {
    [name, systems, properties] = text.split('/').list() else panic("a phone has three parts")
    lab.phones[name.trim()] = LabPhone {
      systems: names(systems),
      properties: properties_of(properties),
    }
  }

  lab
}
