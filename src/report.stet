// Puts a conversion's findings into words.
import printf
import ./cover
import ./findings { Changes, Substitution }
import ./grid { Axis, Grid, Run }
import ./matrix { Matrix }
import ./outcome { Loss, Outcome }
import ./phones { Lab }
import ./plan { Conversion, Plan }

fn runs_text(count: Int) -> Text { count.with_noun("run", "runs") }

fn grid_text(grid: Grid) -> Text {
  Axis.all.map(axis => grid.values(axis).keys().join(", ")).join(" / ")
}

fn grid_lines(runs: Set<Run>) -> List<Text> { cover.cover(runs).map(grid => grid_text(grid)) }

fn indented(lines: [Text]) -> List<Text> { lines.map(line => "  {line}") }

fn section(title: Str, lines: [Text]) -> List<Text> {
  if lines.is_empty() { [] } else { ["{title}:"] + indented(lines) }
}

fn summary_line(conversion: Conversion) -> Text {
  outcomes = conversion.outcomes
  kept = outcomes.count((_, outcome) => outcome is :kept).with_commas()
  moved = outcomes.count((_, outcome) => outcome is :moved(_) | :changed(_, _)).with_commas()
  lost = conversion.lost_count().with_commas()
  performed = conversion.grids.sum(grid => grid.size())
  grids = conversion.grids.size.with_noun("grid", "grids")
  before = "{runs_text(outcomes.size)} wanted ({kept} kept, {moved} moved, {lost} lost)"
  "{conversion.matrix.name}: {before}, now {runs_text(performed)} in {grids}"
}

// `device` took these runs, out of `wanted`. They're listed unless it took them all.
fn move_lines(move: Substitution, title: Str, device: Str, wanted: Int) -> List<Text> {
  var line = "{title}: {move.runs.size.with_commas()} of {runs_text(wanted)}"
  if move.merged_count > 0 {
    line += ", {move.merged_count.with_commas()} merged with what {device} already runs"
  }

  if move.runs.size < wanted { [line] + indented(grid_lines(move.runs)) } else { [line] }
}

fn substitution_lines(changes: Changes) -> List<Text> {
  var lines = List<Text>()
  for (replaced, device), substitution in changes.substitutions {
    wanted = changes.wanted_by_device[replaced]
    lines.append(move_lines(substitution, "{replaced} -> {device}", device, wanted))
  }

  lines
}

fn system_change_lines(outcomes: Map<Run, Outcome>) -> List<Text> {
  changes = findings.system_changes(outcomes)
  if changes.is_empty() { return [] }

  wanted = findings.wanted_by_setup(outcomes)
  var lines = List<Text>()
  for (from, to), change in changes {
    title = "{from.device} / {from.system} -> {to.device} / {to.system}"
    lines.append(move_lines(change, title, to.device, wanted[from]))
  }

  lines
}

table explanation(loss: Loss) -> Str {
  :no_match           => "no phone in the lab qualifies"
  :no_system          => "no phone that qualifies has the system"
  :all_excluded       => "excluded on every phone that qualifies and has the system"
  :stand_ins_excluded => "excluded with every system that could stand in"
}

fn loss_lines(changes: Changes, old_plan: Plan) -> List<Text> {
  var lines = List<Text>()
  for (device, loss), runs in changes.losses {
    var line = "{device}: {runs_text(runs.size)}, {explanation(loss)}"
    essential = old_plan.rules.essential_for(old_plan.phones[device])
    if not essential.is_empty() { line += " (essential: {essential.keys().join(", ")})" }
    lines.push(line)
    lines.append(indented(grid_lines(runs)))
  }

  lines
}

fn values_line(axis: Axis, values: Set<Text>) -> Text? {
  if values.is_empty() { none } else { "{axis.field}: {values.keys().sorted().join(", ")}" }
}

fn vanished_lines(conversion: Conversion) -> List<Text> {
  Axis.all.filter_map(axis => values_line(axis, findings.vanished_values(conversion, axis)))
}

fn unknown_value_lines(matrix: Matrix, old_plan: Plan, lab: Lab) -> List<Text> {
  Axis.all.filter_map(
    axis => values_line(axis, findings.unknown_values(matrix, axis, old_plan, lab))
  )
}

pub fn report(conversion: Conversion, old_plan: Plan, lab: Lab) -> Text {
  changes = findings.changes_in(conversion)
  details = section("Substitutions", substitution_lines(changes))
    + section("Changed systems", system_change_lines(conversion.outcomes))
    + section("Lost runs", loss_lines(changes, old_plan))
    + section("No longer tested at all", vanished_lines(conversion))
    + section(
      "Added, but also excluded, so left out",
      grid_lines(conversion.matrix.overruled_runs()),
    )
    + section(
      "Excluded, but never listed (misspelled?)",
      unknown_value_lines(conversion.matrix, old_plan, lab),
    )

  // Names come from the files, and mustn't add a line or steer the terminal.
  lines = [summary_line(conversion)] + indented(details)
  lines.map(line => printf.replace_control_chars(line)).join("\n")
}
