// Small random plans and labs, in numbers for the model and in JSON for the program.
import json
import random
import ./input
import ./phones { Lab }
import ./plan { Plan }

// A device, a system, a language and an orientation.
pub type Point = [Int; 4]

// Phones 0 to 2 are in the plan. The lab has some of 0 to 5.
const plan_sizes = [3, 2, 3, 2]
const all_sizes = [6, 2, 3, 2]
const plain_sizes = [3, 4, 4, 2]  // With fewer values, the greedy merge is seldom beaten.
pub const fields = ["devices", "systems", "languages", "orientations"]

// A system is a position in this list. Only worlds with stand-ins use more than the first four.
pub const system_names = ["0", "1", "2", "3", "1.0", "1.9", "1.10", "1.9.0", "0.2", "1-beta"]

pub fn name_of(axis: Int, value: Int) -> Text {
  if axis == 1 { system_names[value] } else { "{value}" }
}

// The values on each axis. An empty list is an axis that's left out.
pub type Axes = List<List<Int>>

pub type Property = os | nfc | maker | screen

// The makers are easy to mistake for each other. The screens are evenly spaced, so that two of them
// are as far apart as their positions.
table spellings(property: Property) -> List<Text> {
  :os     => [`"android"`, `"ios"`]
  :nfc    => ["true", "false"]
  :maker  => ["8", `"8"`, `"8.0"`]
  :screen => ["5.9", "6", "6.1", "6.2"]
}

// A stated value is a position in its property's spellings. Only the plan uses `essential` and
// `replace_with`, and only the lab uses `systems`.
pub data Phone {
  id: Int,
  stated: Map<Property, Int>,
  essential: List<Property>,
  systems: List<Int>,
  replace_with: List<Int> = [],
}

pub type Rule = same(Property) | nearest_screen

pub data Matrix {
  name: Text,
  base: Axes,
  additions: List<Axes>,
  exclusions: List<Axes>,
  exact: List<Int> = [],
}

pub data World {
  old_phones: List<Phone>,
  lab: List<Phone>,
  essential: List<Property>,
  prefer: List<Rule>,
  matrices: List<Matrix>,
  instead: Map<Int, List<Int>> = Map(),
  same_major: Bool = false,
}

type Stage = world | plain | ragged | stand_ins | replacements

// A test gives one seed to every stage that builds its world. Each stage derives a different one
// from it, or it would repeat an earlier stage's draws, and their choices would go together. Any
// values would do, so long as they differ.
fn rng_for(stage: Stage, seed: u64) -> random.Rng {
  random.new(match stage {
    :world => seed
    :plain => ~seed
    :stand_ins => seed +% 1
    :replacements => seed +% 2
    :ragged => seed +% 3
  })
}

// At least one number, in any order.
fn some_below(edit rng: random.Rng, size: Int) -> List<Int> {
  sure = rng.below(size)
  var values =
    List.filled_by(size, value => value).filter(value => value == sure or rng.below(2) == 0)
  rng.shuffle(edit values)
  values
}

fn some_axes(edit rng: random.Rng, sizes: [Int], is_partial: Bool) -> Axes {
  sure = rng.below(4)
  List.filled_by(4, axis => {
    if is_partial and axis != sure and rng.below(3) == 0 {
      []
    } else {
      some_below(edit rng, sizes[axis])
    }
  })
}

fn some_matrix(edit rng: random.Rng, name: Text) -> Matrix {
  addition_count = rng.below(3)
  exclusion_count = rng.below(4)
  Matrix {
    name,
    base: some_axes(edit rng, plan_sizes, false),
    additions: List.filled_by(addition_count, _ => some_axes(edit rng, plan_sizes, true)),
    exclusions: List.filled_by(exclusion_count, _ => some_axes(edit rng, all_sizes, true)),
  }
}

// It always states the `needed` properties, and may leave out any other.
fn some_phone(edit rng: random.Rng, id: Int, needed: [Property]) -> Phone {
  var stated = Map<Property, Int>(), essential = List<Property>()
  for property in Property.all {
    if not needed.has(property) and rng.below(4) == 0 { continue }

    // Most phones have the same os, so that there are often several to choose from.
    stated[property] = if property is :os {
      rng.below(5) / 4
    } else {
      rng.below(spellings(property).size)
    }

    if rng.below(8) == 0 { essential.push(property) }
  }

  Phone { id, stated, essential, systems: some_below(edit rng, 2) }
}

pub fn some_world(seed: u64) -> World {
  var rng = rng_for(:world, seed)
  essential = [Property.os, :nfc].filter(property => rng.below(4) < 3 - 2 * Int(property))
  old_phones = List.filled_by(3, id => some_phone(edit rng, id, essential))
  lab = some_below(edit rng, 6).map(id => some_phone(edit rng, id, []))

  // A plan is refused if it prefers a property that none of its phones states.
  known = Property.all.filter(property => old_phones.any(phone => phone.stated.has(property)))
  var prefer = known.map(property => Rule.same(property)).filter(_ => rng.below(2) == 0)
  if known.has(:screen) and rng.below(4) > 0 { prefer.push(:nearest_screen) }
  rng.shuffle(edit prefer)

  matrix_count = 1 + rng.below(3)
  matrices = List.filled_by(matrix_count, at => some_matrix(edit rng, "m{at}"))
  World { old_phones, lab, essential, prefer, matrices }
}

fn are_apart(one: Axes, other: Axes) -> Bool {
  [0, 1, 2, 3].any(axis => not one[axis].any(value => other[axis].has(value)))
}

// Its written grids share no run, though an exclusion or a substitute may yet cut or join them.
fn some_plain_matrix(edit rng: random.Rng, name: Text) -> Matrix {
  var grids = List<Axes>()
  for _ in 0..12 {
    axes = some_axes(edit rng, plain_sizes, false)
    if grids.all(earlier => are_apart(earlier, axes)) { grids.push(axes) }
  }

  exclusion_count = rng.below(2)
  Matrix {
    name,
    base: grids[0],
    additions: copy grids[1..],
    exclusions: List.filled_by(exclusion_count, _ => some_axes(edit rng, all_sizes, true)),
  }
}

// The lab has most of the old phones, on every system, so the written grids often stay complete.
pub fn some_plain_world(seed: u64) -> World {
  var world = some_world(seed), rng = rng_for(:plain, seed)
  for id in 0..3 {
    if world.lab.any(phone => phone.id == id) or rng.below(3) == 0 { continue }
    world.lab.push(some_phone(edit rng, id, []))
  }

  for edit phone in world.lab {
    if rng.below(8) > 0 { phone.systems = [0, 1, 2, 3] }
  }

  world.matrices = List.filled_by(8, at => some_plain_matrix(edit rng, "m{at}"))
  world
}

// Its written grids may overlap, and each matrix's own has a hole. There are many languages and
// orientations, so that merging one written grid at a time often beats merging them all together.
pub fn some_ragged_world(seed: u64) -> World {
  var world = some_plain_world(seed), rng = rng_for(:ragged, seed)
  world.matrices = List.filled_by(2, at => {
    grids = List.filled_by(4, _ => {
      some_axes(edit rng, [3, 4, 8, 6], false).map(values => copy values.first_items(3))
    })

    hole = grids[0].map(values => copy values[..1])
    Matrix { name: "m{at}", base: grids[0], additions: copy grids[1..], exclusions: [hole] }
  })

  world
}

pub fn Matrix.systems(self) -> List<Int> {
  Set.of(([@base] + @additions).flat_map(axes => axes[1])).keys()
}

// Gives the world other systems, which the lab often lacks, and rules for their stand-ins.
pub fn with_stand_ins(take world: World, seed: u64) -> World {
  var rng = rng_for(:stand_ins, seed), renamed = List.filled_by(system_names.size, system => system)
  count = system_names.size
  rng.shuffle(edit renamed)
  for edit matrix in world.matrices {
    matrix.base[1] = matrix.base[1].map(system => renamed[system])
    for edit axes in matrix.additions { axes[1] = axes[1].map(system => renamed[system]) }
    for edit axes in matrix.exclusions {
      if not axes[1].is_empty() { axes[1] = some_below(edit rng, count) }
    }

    matrix.exact = matrix.systems().filter(_ => rng.below(6) == 0)
  }

  // If the lab's phones have the same systems, the written grids often stay complete.
  usual = some_below(edit rng, count)
  is_uniform = rng.below(2) == 0
  for edit phone in world.lab {
    phone.systems = if is_uniform {
      usual
    } else {
      some_below(edit rng, count).filter(_ => rng.below(3) > 0)
    }
  }

  for system in 0..count {
    others = some_below(edit rng, count).filter(other => other != system and rng.below(2) == 0)
    if not others.is_empty() and rng.below(2) == 0 { world.instead[system] = others }
  }

  world.same_major = rng.below(4) > 0
  world
}

// The lab has a stand-in of its own in place of some systems, so plain grids stay plain.
pub fn with_point_releases(take world: World, seed: u64) -> World {
  var rng = rng_for(:stand_ins, seed)
  for system in some_below(edit rng, 4) {
    world.instead[system] = [system + 4]
    for edit phone in world.lab {
      if phone.systems.find(system) is some(at) { phone.systems[at] = system + 4 }
    }
  }

  world
}

// Gives most of the plan's phones a list of replacements. No lab has phone 6.
pub fn with_replacements(take world: World, seed: u64) -> World {
  var rng = rng_for(:replacements, seed)
  for edit phone in world.old_phones {
    if rng.below(4) == 0 { continue }
    phone.replace_with = some_below(edit rng, 7).filter(id => id != phone.id)
  }

  world
}

fn quoted(axis: Int, values: [Int]) -> Text {
  json.encode(values.map(value => name_of(axis, value)))
}

fn names_json(properties: [Property]) -> Text {
  json.encode(properties.map(property => "{property.name}"))
}

fn members(axes: Axes) -> Text {
  given = [0, 1, 2, 3].filter(axis => not axes[axis].is_empty())
  given.map(axis => "\"{fields[axis]}\": {quoted(axis, axes[axis])}").join(", ")
}

fn objects(all: [Axes]) -> Text { all.map(axes => "\{{members(axes)}}").join(", ") }

fn Phone.entry(self, more: Str) -> Text {
  stated = @stated.map((property, value) => "\"{property.name}\": {spellings(property)[value]}")
  "\"{@id}\": \{\"properties\": \{{stated.join(", ")}}, {more}}"
}

fn Phone.plan_entry(self) -> Text {
  listed = if @replace_with.is_empty() {
    ""
  } else {
    ", \"replace_with\": {quoted(0, @replace_with)}"
  }

  @entry("\"essential\": {names_json(@essential)}{listed}")
}

fn Matrix.json(self) -> Text {
  exceptions = "\"add\": [{objects(@additions)}], \"exclude\": [{objects(@exclusions)}]"
  exact = if @exact.is_empty() { "" } else { ", \"exact_systems\": {quoted(1, @exact)}" }
  "\{\"name\": \"{@name}\", {members(@base)}, {exceptions}{exact}}"
}

// The member of `rules` that follows the others, if there is one.
fn World.systems_member(self) -> Text {
  if @instead.is_empty() and not @same_major { return "" }
  entries = @instead.map((system, others) => "\"{system_names[system]}\": {quoted(1, others)}")
  ", \"systems\": \{\"instead\": \{{entries.join(", ")}}, \"same_major\": {@same_major}}"
}

pub fn World.plan_json(self) -> Text {
  phones = @old_phones.map(phone => phone.plan_entry())
  prefer = @prefer.map(rule => match rule {
    :same(property) => "\{\"same\": \"{property.name}\"}"
    :nearest_screen => "\{\"nearest\": \"screen\"}"
  })

  """
    \{"phones": \{{phones.join(", ")}},
    "rules": \{"essential": {names_json(@essential)}, "prefer": [{prefer.join(", ")}]
    {@systems_member()}},
    "matrices": [{@matrices.map(matrix => matrix.json()).join(", ")}]}
    """
}

pub fn World.lab_json(self) -> Text {
  phones = @lab.map(phone => phone.entry("\"systems\": {quoted(1, phone.systems)}"))
  "\{\"phones\": \{{phones.join(", ")}}}"
}

// The world as the program reads it.
pub fn World.plan_and_lab(self) -> (Plan, Lab) {
  old_plan = input.read_plan(@plan_json())
  lab = input.read_lab(@lab_json(), old_plan.rules)
  (old_plan, lab)
}
