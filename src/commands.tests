// Ways to run the real main on a simulated machine. Plans are written as JSON text, and not encoded
// from the program's own types, so that the tests pin the names of the fields.
import json
import server/scenarios { CommandResult, run_command, write_file }
import ./grid { Grid }
import ./helpers { grid_of, lab_of }
import ./main

pub const example_plan: Str = embed "../examples/plan.json"
pub const example_lab: Str = embed "../examples/lab.json"

// With this lab, the example loses nothing.
pub fn folding_lab() -> Text {
  example_lab.replace(`"screen": 6.2`, `"screen": 6.2, "folds": true`)
}

// The machine starts with the example, in files named plan and lab.
pub fn with_tool(scene: fn()) {
  scenarios.run(
    main.main,
    autostart: false,
    files: [("plan", example_plan), ("lab", example_lab)],
    scene,
  )
}

// A matrix in portrait. `axes` has the other three, as in "a / 13 14 / en", and `more` has any
// other members, as JSON.
pub fn matrix_json(axes: Str, more: [Text] = [], name: Str = "m") -> Text {
  base = grid_of("{axes} / portrait")
  members = [
    `"name": ` + json.quote(name),
    `"devices": ` + json.encode(base.devices),
    `"systems": ` + json.encode(base.systems),
    `"languages": ` + json.encode(base.languages),
    `"orientations": ` + json.encode(base.orientations),
  ]

  object(members + more)
}

// `phones` and `rules` hold the members of those objects.
pub fn plan_json(phones: [Text], rules: [Text], matrices: [Text]) -> Text {
  object([
    `"phones": ` + object(phones),
    `"rules": ` + object(rules),
    `"matrices": [` + matrices.join(", ") + "]",
  ])
}

fn object(members: [Text]) -> Text { "\{{members.join(", ")}}" }

// A phone of the plan, with a screen of 6.1 and this `replace_with`.
pub fn replaced_with(name: Str, listed: Str) -> Text {
  "\"{name}\": " + object([`"properties": {"screen": 6.1}`, `"replace_with": ` + listed])
}

pub const nearest_screen = `"prefer": [{"nearest": "screen"}]`

// The plan is as in `plan_json`, and each phone of the lab as in `helpers.lab_of`.
pub fn run_plan(phones: [Text], rules: [Text], matrices: [Text], lab: [Str]) -> CommandResult {
  write_file("plan", plan_json(phones, rules, matrices))
  write_file("lab", json.encode(lab_of(lab)))
  run_command("plan lab")
}

data NewPlan { grids: List<Grid> }
data NewPlans is json.Json { plans: List<NewPlan> }

// The grids that were printed for each matrix.
pub fn grids_in(done: CommandResult) -> List<List<Grid>> {
  json.decode<NewPlans>(done.stdout).plans.map(written => written.grids)
}

// Each of `plans` is a plan's grids, with commas between them, and without their orientation.
pub fn expect_plans(done: CommandResult, exit_code: Int, plans: [Str], reported: Str) {
  expect done.exit_code == exit_code and done.stderr.contains(reported)
  expect grids_in(done)
    == plans.map(grids => grids.split(',').map(text => grid_of("{text} / portrait")))
}
