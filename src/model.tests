// Compares the way from the input's JSON to the output's with a slow model of the spec. The model
// works on small numbers, and shares no code with the program.
import json { Json }
import ./input
import ./output
import ./worlds { Lists, Matrix, Phone, Point, Rule, World, fields, some_world }

fn points_in(lists: Lists) -> List<Point> {
  var points = List<Point>()
  for device in lists[0] {
    for system in lists[1] {
      for language in lists[2] {
        for orientation in lists[3] { points.push([device, system, language, orientation]) }
      }
    }
  }

  points
}

fn on_phone(point: Point, id: Int) -> Point { [id, point[1], point[2], point[3]] }

fn is_excluded(matrix: Matrix, point: Point) -> Bool {
  matrix.exclusions.any(
    lists => [0, 1, 2, 3].all(axis => lists[axis].is_empty() or lists[axis].has(point[axis]))
  )
}

fn added_points(matrix: Matrix) -> List<Point> {
  matrix.additions.flat_map(lists => points_in(List.filled_by(4, axis => {
    if lists[axis].is_empty() { copy matrix.base[axis] } else { copy lists[axis] }
  })))
}

// In the order that the matrix lists them.
fn wanted_points(matrix: Matrix) -> List<Point> {
  var wanted = List<Point>()
  for point in points_in(matrix.base) + added_points(matrix) {
    if not is_excluded(matrix, point) { wanted.push_unique(point) }
  }

  wanted
}

// One digit, which is 0 for a perfect match and for a rule that's skipped.
fn penalty(rule: Rule, replaced: Phone, other: Phone) -> Int {
  match rule {
    :same(property) => {
      wanted = replaced.stated.get(property) else return 0
      Int(other.stated.get(property) != wanted)
    }
    :nearest_screen => {
      wanted = replaced.stated.get(:screen) else return 0
      offered = other.stated.get(:screen) else return 9
      (offered - wanted).abs()
    }
  }
}

type Fate = kept | moved(Int) | lost

fn fate_of(world: World, matrix: Matrix, point: Point) -> Fate {
  if world.lab.any(phone => phone.id == point[0] and phone.systems.has(point[1])) { return :kept }

  replaced = world.old_phones[point[0]]
  essential = world.essential + replaced.essential
  alike = world.lab.filter(
    phone => essential.all(property => phone.stated.get(property) == replaced.stated[property])
  )

  able = alike.filter(phone => phone.systems.has(point[1]))
  allowed = able.filter(phone => not is_excluded(matrix, on_phone(point, phone.id)))
  best = allowed.min_by(phone => {
    world.prefer.map(rule => "{penalty(rule, replaced, phone)}").join("")
  }) else return :lost

  :moved(best.id)
}

// The runs that the lab performs, each once.
fn performed_points(world: World, matrix: Matrix) -> List<Point> {
  var performed = List<Point>()
  for point in wanted_points(matrix) {
    match fate_of(world, matrix, point) {
      :kept => performed.push_unique(point)
      :moved(id) => performed.push_unique(on_phone(point, id))
      :lost => {}
    }
  }

  performed
}

fn lost_points(world: World, matrix: Matrix) -> List<Point> {
  wanted_points(matrix).filter(point => fate_of(world, matrix, point) is :lost)
}

// Each run is four digits.
fn spelled(points: [Point]) -> List<Text> {
  points.map(point => "{point[0]}{point[1]}{point[2]}{point[3]}").sorted()
}

data WrittenPlan { name: Text, grids: List<Map<Text, List<Text>>> }
data Written is Json { plans: List<WrittenPlan> }

fn numbers(values: [Text]) -> List<Int> {
  values.map(value => value.to_int() else panic("every name in a world is a number"))
}

// Every run in the plan's grids, as many times as it's there.
fn WrittenPlan.points(self) -> List<Point> {
  @grids.flat_map(grid => points_in(fields.map(field => numbers(grid[field]))))
}

test "the written grids and the lost runs are the model's" (seed: u64) {
  world = some_world(seed)
  plan = input.read_plan(world.plan_json())
  lab = input.read_lab(world.lab_json(), plan.rules)
  conversions = plan.matrices.map(matrix => plan.convert(matrix, lab))
  written = json.decode_strict<Written>(output.plans_json(conversions)).plans
  expect written.map(each_plan => each_plan.name) == world.matrices.map(matrix => matrix.name)

  for at, matrix in world.matrices {
    expect spelled(written[at].points()) == spelled(performed_points(world, matrix))

    reported = conversions[at].outcomes.filter((_, outcome) => outcome is :lost(_)).keys()
    expect reported.map(run => run.device + run.system + run.language + run.orientation).sorted()
      == spelled(lost_points(world, matrix))
  }
}
