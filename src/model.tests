// Compares the way from the input's JSON to the output's with a slow model of the spec. The model
// works on small numbers, and shares no code with the program.
import json { Json }
import random
import ./input
import ./output

// A device, a system, a language and an orientation.
type Point = [Int; 4]

// Phones 0 to 2 are in the plan. The lab has some of 0 to 5.
const plan_sizes = [3, 2, 3, 2]
const all_sizes = [6, 2, 3, 2]
const fields = ["devices", "systems", "languages", "orientations"]

// The values on each axis. An empty list is an axis that's left out.
type Lists = List<List<Int>>

type Phone {
  id: Int,
  os: Int,
  nfc: Int,
  maker: Int,
  screen: Int,
  needs_nfc: Bool,
  systems: List<Int>,
}

type World {
  old_phones: List<Phone>,
  lab: List<Phone>,
  is_maker_first: Bool,
  base: Lists,
  additions: List<Lists>,
  exclusions: List<Lists>,
}

fn some_below(edit rng: random.Rng, size: Int) -> List<Int> {
  sure = rng.below(size)
  List.filled_by(size, value => value).filter(value => value == sure or rng.below(2) == 0)
}

fn some_lists(edit rng: random.Rng, sizes: [Int], is_partial: Bool) -> Lists {
  sure = rng.below(4)
  List.filled_by(4, axis => {
    if is_partial and axis != sure and rng.below(3) == 0 {
      []
    } else {
      some_below(edit rng, sizes[axis])
    }
  })
}

fn some_phone(edit rng: random.Rng, id: Int) -> Phone {
  Phone {
    id,
    os: rng.below(5) / 4,
    nfc: rng.below(2),
    maker: rng.below(2),
    screen: rng.below(4),
    needs_nfc: rng.below(3) == 0,
    systems: some_below(edit rng, 2),
  }
}

fn some_world(edit rng: random.Rng) -> World {
  var lab = some_below(edit rng, 6).map(id => some_phone(edit rng, id))
  rng.shuffle(edit lab)
  addition_count = rng.below(3)
  exclusion_count = rng.below(4)
  World {
    old_phones: List.filled_by(3, id => some_phone(edit rng, id)),
    lab,
    is_maker_first: rng.below(2) == 0,
    base: some_lists(edit rng, plan_sizes, false),
    additions: List.filled_by(addition_count, _ => some_lists(edit rng, plan_sizes, true)),
    exclusions: List.filled_by(exclusion_count, _ => some_lists(edit rng, all_sizes, true)),
  }
}

fn quoted(values: [Int]) -> Text { json.encode(values.map(value => "{value}")) }

fn members(lists: Lists) -> Text {
  given = [0, 1, 2, 3].filter(axis => not lists[axis].is_empty())
  given.map(axis => "\"{fields[axis]}\": {quoted(lists[axis])}").join(", ")
}

fn objects(all: [Lists]) -> Text { all.map(lists => "\{{members(lists)}}").join(", ") }

fn Phone.entry(self, more: Str) -> Text {
  properties =
    "\"os\": \"{@os}\", \"nfc\": {@nfc == 1}, \"maker\": {@maker}, \"screen\": 6.{@screen}"
  "\"{@id}\": \{\"properties\": \{{properties}}, {more}}"
}

fn World.plan_json(self) -> Text {
  phones = @old_phones.map(phone => {
    phone.entry(if phone.needs_nfc { `"essential": ["nfc"]` } else { `"essential": []` })
  })

  prefer = [`{"same": "maker"}`, `{"nearest": "screen"}`]
  first = Int(not @is_maker_first)
  """
    \{"phones": \{{phones.join(", ")}},
    "rules": \{"essential": ["os"], "prefer": [{prefer[first]}, {prefer[1 - first]}]},
    "matrices": [\{"name": "m", {members(@base)},
      "add": [{objects(@additions)}], "exclude": [{objects(@exclusions)}]}]}
    """
}

fn World.lab_json(self) -> Text {
  phones = @lab.map(phone => phone.entry("\"systems\": {quoted(phone.systems)}"))
  "\{\"phones\": \{{phones.join(", ")}}}"
}

fn World.is_excluded(self, point: Point) -> Bool {
  @exclusions.any(
    lists => [0, 1, 2, 3].all(axis => lists[axis].is_empty() or lists[axis].has(point[axis]))
  )
}

fn World.is_wanted(self, point: Point) -> Bool {
  is_listed = ([@base] + @additions).any(lists => [0, 1, 2, 3].all(axis => {
    if lists[axis].is_empty() { @base[axis].has(point[axis]) } else { lists[axis].has(point[axis]) }
  }))

  is_listed and not @is_excluded(point)
}

// The phone that performs a wanted run, or none if it's lost.
fn World.performer(self, point: Point) -> Int? {
  able = @lab.filter(phone => phone.systems.has(point[1]))
  if able.any(phone => phone.id == point[0]) { return point[0] }

  replaced = @old_phones[point[0]]
  qualified = able.filter(phone => {
    phone.os == replaced.os
      and (phone.nfc == replaced.nfc or not replaced.needs_nfc)
      and not @is_excluded([phone.id, point[1], point[2], point[3]])
  })

  best = try qualified.min_by(phone => {
    maker = Int(phone.maker != replaced.maker)
    screen = (phone.screen - replaced.screen).abs()
    if @is_maker_first { 10 * maker + screen } else { 10 * screen + maker }
  })

  best.id
}

data WrittenPlan { name: Text, grids: List<Map<Text, List<Text>>> }
data Written is Json { plans: List<WrittenPlan> }

// Every run in the output, as many times as it's there.
fn written_runs(text: Str) -> List<Text> {
  var runs = List<Text>()
  for grid in json.decode_strict<Written>(text).plans[0].grids {
    var partial: List<Text> = [""]
    for field in fields {
      partial = partial.flat_map(start => grid[field].map(value => start + value))
    }

    runs.append(partial)
  }

  runs
}

test "the written grids and the lost runs are the model's" (seed: u64) {
  var rng = random.new(seed), performed = Set<Text>(), lost = List<Text>()
  world = some_world(edit rng)
  for index in 0..36 {
    point = [index / 12, index / 6 % 2, index / 2 % 3, index % 2]
    if not world.is_wanted(point) { continue }
    rest = "{point[1]}{point[2]}{point[3]}"
    if world.performer(point) is some(id) {
      performed.add("{id}{rest}")
    } else {
      lost.push("{point[0]}{rest}")
    }
  }

  plan = input.read_plan(world.plan_json())
  conversion = plan.convert(plan.matrices[0], input.read_lab(world.lab_json(), plan.rules))
  expect written_runs(output.plans_json([conversion])).sorted() == performed.keys().sorted()

  reported = conversion.outcomes.filter((_, outcome) => outcome is :lost(_)).keys()
  expect reported.map(run => run.device + run.system + run.language + run.orientation).sorted()
    == lost
}
