// Puts a conversion's findings into words.
import printf
import ./cover
import ./findings { MoveKind, Place }
import ./grid { Axis, Grid, Run }
import ./outcome { Loss, Outcomes }
import ./phones { Lab }
import ./plan { Conversion, Plan }

fn runs_text(count: Int) -> Text { count.with_noun("run", "runs") }

fn grid_text(grid: Grid) -> Text {
  Axis.all.map(axis => grid.values(axis).keys().join(", ")).join(" / ")
}

fn grid_lines(runs: Set<Run>) -> List<Text> { cover.cover(runs).map(grid => grid_text(grid)) }

fn indented(lines: [Text]) -> List<Text> { lines.map(line => "  {line}") }

fn section(title: Str, lines: [Text]) -> List<Text> {
  if lines.is_empty() { [] } else { ["{title}:"] + indented(lines) }
}

fn summary_line(conversion: Conversion) -> Text {
  outcomes = conversion.outcomes
  kept = outcomes.count((_, outcome) => outcome is :kept).with_commas()
  moved = outcomes.count((_, outcome) => outcome is :moved(_) | :changed(_, _)).with_commas()
  lost = conversion.lost_count().with_commas()
  performed = conversion.grids.sum(grid => grid.size())
  grids = conversion.grids.size.with_noun("grid", "grids")
  before = "{runs_text(outcomes.size)} wanted ({kept} kept, {moved} moved, {lost} lost)"
  "{conversion.matrix.name}: {before}, now {runs_text(performed)} in {grids}"
}

fn place_text(place: Place) -> Text {
  if place.system is some(system) { "{place.device} / {system}" } else { place.device }
}

// A route's runs are listed, unless they're all that were wanted where it starts.
fn move_lines(outcomes: Outcomes, kind: MoveKind) -> List<Text> {
  moves = findings.moves(outcomes, kind)
  if moves.is_empty() { return [] }

  wanted_counts = findings.wanted_counts(outcomes, kind)
  var lines = List<Text>()
  for route, move in moves {
    wanted = wanted_counts[route.from]
    title = "{place_text(route.from)} -> {place_text(route.to)}"
    var line = "{title}: {move.runs.size.with_commas()} of {runs_text(wanted)}"
    if move.merged_count > 0 {
      line += ", {move.merged_count.with_commas()} merged with what {route.to.device} already runs"
    }

    lines.push(line)
    if move.runs.size < wanted { lines.append(indented(grid_lines(move.runs))) }
  }

  lines
}

table explanation(loss: Loss) -> Str {
  :no_match           => "no phone in the lab qualifies"
  :no_system          => "no phone that qualifies has the system"
  :all_excluded       => "excluded on every phone that qualifies and has the system"
  :stand_ins_excluded => "excluded with every system that could stand in"
}

fn loss_lines(outcomes: Outcomes, old_plan: Plan) -> List<Text> {
  var lines = List<Text>()
  for (device, loss), runs in findings.losses(outcomes) {
    var line = "{device}: {runs_text(runs.size)}, {explanation(loss)}"
    essential = old_plan.rules.essential_for(old_plan.phones[device])
    if not essential.is_empty() { line += " (essential: {essential.keys().join(", ")})" }
    lines.push(line)
    lines.append(indented(grid_lines(runs)))
  }

  lines
}

// A line for each axis that has any values.
fn value_lines(values_on: fn(Axis) -> Set<Text>) -> List<Text> {
  Axis.all.filter_map(axis => {
    values = values_on(axis)
    if values.is_empty() { none } else { "{axis.field}: {values.keys().sorted().join(", ")}" }
  })
}

pub fn report(conversion: Conversion, old_plan: Plan, lab: Lab) -> Text {
  Conversion { matrix, outcomes, .. } = conversion
  vanished = value_lines(axis => findings.vanished_values(conversion, axis))
  unknown = value_lines(axis => findings.unknown_values(matrix, axis, old_plan, lab))
  details = section("Substitutions", move_lines(outcomes, :substitution))
    + section("Changed systems", move_lines(outcomes, :system_change))
    + section("Lost runs", loss_lines(outcomes, old_plan))
    + section("No longer tested at all", vanished)
    + section("Added, but also excluded, so left out", grid_lines(matrix.overruled_runs()))
    + section("Excluded, but never listed (misspelled?)", unknown)

  // Names come from the files, and mustn't add a line or steer the terminal.
  lines = [summary_line(conversion)] + indented(details)
  lines.map(line => printf.replace_control_chars(line)).join("\n")
}
