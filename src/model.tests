// Compares the grids, the report and the exit code with a slow model of the spec. The model works
// on small numbers, and shares no code with the program.
import json { Json }
import server/scenarios { CommandResult }
import ./output
import ./report
import ./warnings
import ./worlds {
  Axes, Matrix, Phone, Point, Property, Rule, World, fields, name_of, some_plain_world,
  some_ragged_world, some_world, system_names, with_replacements, with_point_releases,
  with_stand_ins,
}

fn points_in(axes: Axes) -> List<Point> {
  var points = List<Point>()
  for device in axes[0] {
    for system in axes[1] {
      for language in axes[2] {
        for orientation in axes[3] { points.push([device, system, language, orientation]) }
      }
    }
  }

  points
}

fn on_phone(point: Point, id: Int) -> Point { [id, point[1], point[2], point[3]] }

fn on_system(point: Point, id: Int, system: Int) -> Point { [id, system, point[2], point[3]] }

fn is_excluded(matrix: Matrix, point: Point) -> Bool {
  matrix.exclusions.any(
    axes => [0, 1, 2, 3].all(axis => axes[axis].is_empty() or axes[axis].has(point[axis]))
  )
}

fn written_points(matrix: Matrix, axes: Axes) -> List<Point> {
  points_in(List.filled_by(4, axis => {
    if axes[axis].is_empty() { copy matrix.base[axis] } else { copy axes[axis] }
  }))
}

fn added_points(matrix: Matrix) -> List<Point> {
  matrix.additions.flat_map(axes => written_points(matrix, axes))
}

// In the order that the matrix lists them.
fn wanted_points(matrix: Matrix) -> List<Point> {
  var wanted = List<Point>()
  for point in points_in(matrix.base) + added_points(matrix) {
    if not is_excluded(matrix, point) { wanted.push_unique(point) }
  }

  wanted
}

// One digit, which is 0 for a perfect match and for a rule that's skipped.
fn penalty(rule: Rule, replaced: Phone, other: Phone) -> Int {
  match rule {
    :same(property) => {
      wanted = replaced.stated.get(property) else return 0
      Int(other.stated.get(property) != wanted)
    }
    :nearest_screen => {
      wanted = replaced.stated.get(:screen) else return 0
      offered = other.stated.get(:screen) else return 9
      (offered - wanted).abs()
    }
  }
}

fn penalties(world: World, replaced: Phone, other: Phone) -> Text {
  world.prefer.map(rule => "{penalty(rule, replaced, other)}").join("")
}

// The listed ones come first, in that order, and then the others do by the preferences.
fn in_turn(world: World, replaced: Phone, phones: [Phone]) -> List<Phone> {
  others = phones.filter(phone => not replaced.replace_with.has(phone.id))
  replaced.replace_with.flat_map(id => phones.filter(phone => phone.id == id))
    + others.sorted_by(phone => penalties(world, replaced, phone))
}

// Each version in hundredths, so that 1.9 is 109 and 1.10 is 110.
table version(name: Str) -> Int? {
  "0"              => 0
  "0.2"            => 2
  "1" or "1.0"     => 100
  "1.9" or "1.9.0" => 109
  "1.10"           => 110
  "2"              => 200
  "3"              => 300
  else             => none
}

// On a stand-in, an exclusion's system also matches any equal version.
fn is_excluded_stand_in(matrix: Matrix, point: Point) -> Bool {
  number = version(system_names[point[1]]) else return is_excluded(matrix, point)
  List
    .filled_by(system_names.size, system => on_system(point, point[0], system))
    .any(other => version(system_names[other[1]]) == number and is_excluded(matrix, other))
}

fn lab_has(world: World, system: Int) -> Bool { world.lab.any(phone => phone.systems.has(system)) }

fn stand_ins(world: World, system: Int) -> List<Int> {
  listed = copy world.instead.get(system) else []
  wanted = version(system_names[system]) else return listed
  if not world.same_major { return listed }

  first = wanted / 100 * 100
  not_older = List.filled_by(first + 11 - wanted, step => wanted + step)
  older = List.filled_by(wanted - first, step => wanted - 1 - step)
  others = List
    .filled_by(system_names.size, other => other)
    .filter(other => other != system and lab_has(world, other))
    .sorted_by(other => system_names[other])
  listed + (not_older + older).flat_map(
    number => others.filter(other => version(system_names[other]) == number)
  )
}

type Fate = kept | moved(Int) | changed(Int, Int) | lost(Text)

fn fate_of(world: World, matrix: Matrix, point: Point) -> Fate {
  if world.lab.any(phone => phone.id == point[0] and phone.systems.has(point[1])) { return :kept }

  replaced = world.old_phones[point[0]]
  essential = world.essential + replaced.essential
  alike = world.lab.filter(
    phone => essential.all(property => phone.stated.get(property) == replaced.stated[property])
  )

  able = alike.filter(phone => phone.systems.has(point[1]))
  allowed = able.filter(phone => not is_excluded(matrix, on_phone(point, phone.id)))
  if in_turn(world, replaced, allowed).first() is some(best) { return :moved(best.id) }

  if not matrix.exact.has(point[1]) {
    phones = world.lab.filter(phone => phone.id == point[0]) + in_turn(world, replaced, alike)
    systems = stand_ins(world, point[1])
    choices = phones.flat_map(phone => {
      systems
        .filter(system => phone.systems.has(system))
        .map(system => on_system(point, phone.id, system))
    })

    if choices.first_where(choice => not is_excluded_stand_in(matrix, choice)) is some(choice) {
      return :changed(choice[0], choice[1])
    }

    if not choices.is_empty() {
      return :lost("excluded with every system that could stand in")
    }
  }

  if alike.is_empty() { return :lost("no phone in the lab qualifies") }
  if able.is_empty() { return :lost("no phone that qualifies has the system") }
  :lost("excluded on every phone that qualifies and has the system")
}

// The runs that the lab performs for these wanted ones, each once.
fn performed_for(world: World, matrix: Matrix, wanted: [Point]) -> List<Point> {
  var performed = List<Point>()
  for point in wanted {
    match fate_of(world, matrix, point) {
      :kept => performed.push_unique(point)
      :moved(id) => performed.push_unique(on_phone(point, id))
      :changed(id, system) => performed.push_unique(on_system(point, id, system))
      :lost(_) => {}
    }
  }

  performed
}

fn performed_points(world: World, matrix: Matrix) -> List<Point> {
  performed_for(world, matrix, wanted_points(matrix))
}

fn is_complete(points: [Point]) -> Bool {
  values = List.filled_by(4, axis => Set.of(points.map(point => point[axis])).keys())
  points_in(values).size == points.size
}

// What each written grid comes to, without those that come to nothing.
fn written_parts(world: World, matrix: Matrix) -> List<List<Point>> {
  ([matrix.base] + matrix.additions)
    .map(axes => {
      wanted = written_points(matrix, axes).filter(point => not is_excluded(matrix, point))
      performed_for(world, matrix, wanted)
    })
    .filter(part => not part.is_empty())
}

// How many written grids come to anything, if those are still complete and no two share a run.
fn plain_count(world: World, matrix: Matrix) -> Int? {
  parts = written_parts(world, matrix)
  are_apart = parts.sum(part => part.size) == performed_points(world, matrix).size
  if are_apart and parts.all(part => is_complete(part)) { parts.size } else { none }
}

// Greedy merging's passes. Each grid is a text for each axis, with a digit for each value.
pub fn fewest_grids(grids: [List<Text>], axes_left: [Int]) -> Int {
  counts = axes_left.map(axis => {
    groups = grids.group_by(grid => (grid[..axis] + grid[axis + 1..]).join("/"))
    merged = groups.map((_, group) => {
      var grid = copy group[0]
      grid[axis] = group.map(member => copy member[axis]).sorted().join("")
      grid
    })

    fewest_grids(merged, axes_left.filter(other => other != axis))
  })

  counts.min() else grids.size
}

fn greedy_count(points: [Point]) -> Int {
  fewest_grids(points.map(point => point.map(value => "{value}")), [0, 1, 2, 3])
}

// The runs are merged all together, or one written grid at a time, whichever gives fewer grids.
fn expected_count(world: World, matrix: Matrix) -> Int {
  var earlier = List<Point>(), count = 0
  for part in written_parts(world, matrix) {
    own = part.filter(point => not earlier.has(point))
    count += greedy_count(own)
    earlier.append(own)
  }

  min(count, greedy_count(earlier))
}

fn lost_points(world: World, matrix: Matrix) -> List<Point> {
  wanted_points(matrix).filter(point => fate_of(world, matrix, point) is :lost(_))
}

// Each run is four digits.
fn spelled(points: [Point]) -> List<Text> {
  points.map(point => "{point[0]}{point[1]}{point[2]}{point[3]}").sorted()
}

data WrittenPlan { name: Text, grids: List<Map<Text, List<Text>>> }
data Written is Json { plans: List<WrittenPlan> }

// The first four systems are named by their positions, so this suits every axis.
fn numbers(values: [Text]) -> List<Int> {
  values.map(
    value => system_names.find(value)
      else value.to_int()
      else panic("every other name in a world is a number")
  )
}

// Every run in the plan's grids, as many times as it's there.
fn WrittenPlan.points(self) -> List<Point> {
  @grids.flat_map(grid => points_in(fields.map(field => numbers(grid[field]))))
}

fn figure(count: Int) -> Text {
  if count < 1000 { "{count}" } else { "{figure(count / 1000)},{(count % 1000).zero_pad(3)}" }
}

fn runs(count: Int) -> Text {
  if count == 1 { "1 run" } else { "{figure(count)} runs" }
}

// The report lists runs as grids. The model has one line for all of the runs under a heading.
fn runs_line(points: [Point]) -> Text { "runs: {spelled(points).join(" ")}" }

// The report's lines, without their indents, and with its grids expanded in that way.
fn expanded(report_text: Str) -> List<Text> {
  var lines = List<Text>(), listed = List<Point>()
  for line in report_text.lines() {
    axes = line.trim().split_text(" / ").list()
    if axes.size == 4 {
      listed.append(
        points_in(axes.map(axis => numbers(axis.split_text(", ").map(value => "{value}"))))
      )
      continue
    }

    if not listed.is_empty() { lines.push(runs_line(listed)) }
    listed.clear()
    lines.push(line.trim())
  }

  if not listed.is_empty() { lines.push(runs_line(listed)) }
  lines
}

// The wanted runs, by their phone and their fate.
fn fates(world: World, matrix: Matrix) -> Map<(Int, Fate), List<Point>> {
  wanted_points(matrix).group_by(point => (point[0], fate_of(world, matrix, point)))
}

// Whether the substitute `id` performs this run anyway: for itself, or for a phone listed earlier.
fn is_merged(world: World, matrix: Matrix, point: Point, id: Int) -> Bool {
  wanted = wanted_points(matrix)
  target = on_phone(point, id)
  first = wanted.first_where(other => {
    on_phone(other, id) == target and fate_of(world, matrix, other) == :moved(id)
  })

  wanted.has(target) or first != point
}

fn merged_text(merged: Int, id: Int) -> Text {
  if merged == 0 { "" } else { ", {figure(merged)} merged with what {id} already runs" }
}

fn substitution_lines(world: World, matrix: Matrix) -> List<Text> {
  var lines = List<Text>()
  for (replaced, fate), points in fates(world, matrix) {
    :moved(id) = fate else continue
    wanted = wanted_points(matrix).count(point => point[0] == replaced)
    merged = points.count(point => is_merged(world, matrix, point, id))
    lines.push(
      "{replaced} -> {id}: {figure(points.size)} of {runs(wanted)}{merged_text(merged, id)}"
    )
    if points.size != wanted { lines.push(runs_line(points)) }
  }

  lines
}

fn changed_system_lines(world: World, matrix: Matrix) -> List<Text> {
  wanted = wanted_points(matrix)
  unchanged = performed_for(
    world,
    matrix,
    wanted.filter(point => fate_of(world, matrix, point) is not :changed(_, _)),
  )
  groups = wanted.group_by(point => (point[0], point[1], fate_of(world, matrix, point)))

  var lines = List<Text>()
  for (device, replaced, fate), points in groups {
    :changed(id, system) = fate else continue
    total = wanted.count(point => point[0] == device and point[1] == replaced)
    merged = points.count(point => {
      target = on_system(point, id, system)
      first = wanted.first_where(other => {
        on_system(other, id, system) == target and fate_of(world, matrix, other) == fate
      })

      unchanged.has(target) or first != point
    })

    change = "{device} / {system_names[replaced]} -> {id} / {system_names[system]}"
    lines.push("{change}: {figure(points.size)} of {runs(total)}{merged_text(merged, id)}")
    if points.size != total { lines.push(runs_line(points)) }
  }

  lines
}

fn loss_lines(world: World, matrix: Matrix) -> List<Text> {
  var lines = List<Text>()
  for (device, fate), points in fates(world, matrix) {
    :lost(reason) = fate else continue
    essential = Set.of(world.essential + world.old_phones[device].essential)
    names = essential.map(property => "{property.name}").join(", ")
    essential_text = if names.is_empty() { "" } else { " (essential: {names})" }
    lines.push("{device}: {runs(points.size)}, {reason}{essential_text}")
    lines.push(runs_line(points))
  }

  lines
}

// A line for each axis that has a value for which `is_listed(axis, value)` is true.
fn value_lines(is_listed: fn(Int, Int) -> Bool) -> List<Text> {
  var lines = List<Text>()
  for axis, field in fields {
    values = [0, 1, 2, 3, 4, 5, 6, 7, 8, 9].filter(value => is_listed(axis, value))
    if values.is_empty() { continue }
    lines.push("{field}: {values.map(value => name_of(axis, value)).sorted().join(", ")}")
  }

  lines
}

fn section(title: Text, lines: List<Text>) -> List<Text> {
  if lines.is_empty() { [] } else { [title] + lines }
}

fn report_lines(world: World, matrix: Matrix, grid_count: Int) -> List<Text> {
  wanted = wanted_points(matrix)
  performed = performed_points(world, matrix)
  kept = wanted.count(point => fate_of(world, matrix, point) is :kept)
  lost = lost_points(world, matrix).size
  counts = "{figure(kept)} kept, {figure(wanted.size - kept - lost)} moved, {figure(lost)} lost"
  grids = if grid_count == 1 { "1 grid" } else { "{figure(grid_count)} grids" }
  summary =
    "{matrix.name}: {runs(wanted.size)} wanted ({counts}), now {runs(performed.size)} in {grids}"

  vanished = value_lines((axis, value) => {
    wanted.any(point => point[axis] == value) and performed.all(point => point[axis] != value)
  })

  overruled = Set.of(added_points(matrix).filter(point => is_excluded(matrix, point))).keys()
  unknown = value_lines((axis, value) => {
    matrix.exclusions.any(axes => axes[axis].has(value))
      and not ([matrix.base] + matrix.additions).any(axes => axes[axis].has(value))
      and not (axis == 0 and world.lab.any(phone => phone.id == value))
      and not (axis == 1
        and lab_has(world, value)
        and matrix.systems().any(system => stand_ins(world, system).has(value)))
  })

  [summary]
    + section("Substitutions:", substitution_lines(world, matrix))
    + section("Changed systems:", changed_system_lines(world, matrix))
    + section("Lost runs:", loss_lines(world, matrix))
    + section("No longer tested at all:", vanished)
    + section(
      "Added, but also excluded, so left out:",
      if overruled.is_empty() { [] } else { [runs_line(overruled)] },
    )
    + section("Excluded, but never listed (misspelled?):", unknown)
}

fn is_preferred(world: World, property: Property) -> Bool {
  world.prefer.has(:same(property)) or (property is :screen and world.prefer.has(:nearest_screen))
}

fn warning_lines(world: World) -> List<Text> {
  var lines = List<Text>()
  by_name = [Property.maker, :nfc, :os, :screen]
  for property in by_name {
    matters = world.essential.has(property)
      or world.old_phones.any(phone => phone.essential.has(property))
      or is_preferred(world, property)
    if matters and world.lab.all(phone => not phone.stated.has(property)) {
      lines.push("warning: no phone in the lab states {property.name}")
    }
  }

  for phone in world.old_phones {
    namesake = world.lab.first_where(other => other.id == phone.id) else continue
    for property in by_name {
      if not (world.essential + phone.essential).has(property) { continue }
      if namesake.stated.get(property) is some(value) and value != phone.stated[property] {
        lines.push("warning: the plan and the lab disagree about {property.name} on {phone.id}")
      }
    }
  }

  for phone in world.old_phones {
    for id in 0..10 {
      if phone.replace_with.has(id) and world.lab.all(other => other.id != id) {
        lines.push("warning: the lab has no {id} to replace {phone.id}")
      }
    }
  }

  for phone in world.old_phones {
    for property in by_name {
      if is_preferred(world, property) and not phone.stated.has(property) {
        lines.push("warning: {phone.id} doesn't state the preferred property {property.name}")
      }
    }
  }

  for phone in world.old_phones {
    for other in world.lab.sorted_by(listed => listed.id) {
      if not phone.replace_with.has(other.id) { continue }
      for property in by_name {
        if (world.essential + phone.essential).has(property)
            and other.stated.get(property) != phone.stated[property] {
          lines.push(
            "warning: {phone.id} can't be replaced by {other.id}, "
              + "which doesn't match {property.name}"
          )
        }
      }
    }
  }

  systems = List.filled_by(system_names.size, at => at).sorted_by(at => system_names[at])
  for system in systems {
    listed = world.instead.get(system) else continue
    for other in systems {
      if listed.has(other) and not lab_has(world, other) {
        change = "{system_names[system]} can't be replaced by {system_names[other]}"
        lines.push("warning: system {change}, which the lab lacks")
      }
    }
  }

  lines
}

fn expect_model_output(world: World, plans_json: Str, report_text: Str) {
  written = json.decode_strict<Written>(plans_json).plans
  expect written.map(each_plan => each_plan.name) == world.matrices.map(matrix => matrix.name)

  var lines = List<Text>()
  for at, matrix in world.matrices {
    expect spelled(written[at].points()) == spelled(performed_points(world, matrix))
    if plain_count(world, matrix) is some(most) { expect written[at].grids.size <= most }
    expect written[at].grids.size == expected_count(world, matrix)
    lines.append(report_lines(world, matrix, written[at].grids.size))
  }

  expect expanded(report_text) == lines + warning_lines(world)
}

// main.tests calls this on what the whole command gives.
pub fn expect_model_result(world: World, done: CommandResult) {
  expect_model_output(world, done.stdout, done.stderr)
  expect done.exit_code
    == Int(world.matrices.any(matrix => not lost_points(world, matrix).is_empty()))
}

fn expect_model_conversion(world: World) {
  (plan, lab) = world.plan_and_lab()
  conversions = plan.matrices.map(matrix => plan.convert(matrix, lab))
  reports = conversions.map(conversion => report.report(conversion, plan, lab))
  expect_model_output(
    world,
    output.plans_json(conversions),
    (reports + warnings.warnings(plan, lab)).join("\n"),
  )
}

test "the grids and the report are the model's" (seed: u64) {
  expect_model_conversion(if each(false, true) { some_plain_world(seed) } else { some_world(seed) })
}

test "the grids and the report are the model's when written grids have holes and overlap" (
  seed: u64,
) {
  expect_model_conversion(some_ragged_world(seed))
}

test "the grids and the report are the model's when systems have stand-ins" (seed: u64) {
  set_time_limit(120s)
  world = if each(false, true) { some_plain_world(seed) } else { some_world(seed) }
  expect_model_conversion(with_stand_ins(world, seed))
}

test "the grids and the report are the model's when stand-ins replace whole systems" (seed: u64) {
  expect_model_conversion(with_point_releases(some_plain_world(seed), seed))
}

test "the grids and the report are the model's when phones list their replacements" (seed: u64) {
  set_time_limit(120s)
  var world = if each(false, true) { some_plain_world(seed) } else { some_world(seed) }
  if each(false, true) { world = with_stand_ins(world, seed) }
  expect_model_conversion(with_replacements(world, seed))
}
