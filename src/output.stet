// Writes the new plans as JSON, with a line for each axis so that people can review them.
import json
import ./grid { Axis, Grid }
import ./plan { Conversion }

// Joins items that are already indented, and closes the list at `indent`.
fn list_json(items: [Text], indent: Str) -> Text {
  if items.is_empty() { "[]" } else { "[\n{items.join(",\n")}\n{indent}]" }
}

fn grid_json(grid: Grid) -> Text {
  lines = Axis.all.map(axis => {
    values = grid.values(axis).map(value => json.quote(value)).join(", ")
    "      {json.quote(axis.field)}: [{values}]"
  })

  "    \{\n{lines.join(",\n")}\n    }"
}

fn plan_json(conversion: Conversion) -> Text {
  grids = list_json(conversion.grids.map(grid => grid_json(grid)), "  ")
  "  \{\"name\": {json.quote(conversion.matrix.name)}, \"grids\": {grids}}"
}

pub fn plans_json(conversions: [Conversion]) -> Text {
  "\{\"plans\": {list_json(conversions.map(conversion => plan_json(conversion)), "")}}\n"
}
