// These tests run the real main on a simulated machine.
import server/scenarios { CommandResult, check_all_or_nothing, read_file, run_command, write_file }

const example_plan: Str = embed "../examples/plan.json"
const example_lab: Str = embed "../examples/lab.json"
const example_grids: Str = embed "../examples/grids.json"
const example_report: Str = embed "../examples/report.txt"

// With this lab, the example loses nothing.
fn folding_lab() -> Text {
  example_lab.replace(`"screen": 6.2`, `"screen": 6.2, "folds": true`)
}

fn with_tool(scene: fn()) {
  scenarios.run(
    main,
    autostart: false,
    files: [("plan", example_plan), ("lab", example_lab)],
    scene,
  )
}

test "the example's grids are printed, and its lost runs make the exit code 1" with scenarios {
  with_tool(() => {
    expect run_command("plan lab")
      == CommandResult { exit_code: 1, stdout: example_grids, stderr: example_report }
  })
}

test "--out gets the grids" with scenarios {
  with_tool(() => {
    expect run_command("plan lab --out new").stdout == ""
    expect read_file("new") == example_grids
  })
}

test "the exit code is 0 if nothing is lost" with scenarios {
  with_tool(() => {
    write_file("lab", folding_lab())
    expect run_command("plan lab").exit_code == 0
  })
}

test "a matrix that loses every run is still written, with no grids" with scenarios {
  with_tool(() => {
    write_file("lab", `{"phones": {}}`)
    expect run_command("plan lab").stdout
      == "\{\"plans\": [\n  \{\"name\": \"nightly\", \"grids\": []}\n]}\n"
  })
}

fn refused(message: Str) -> CommandResult {
  CommandResult { exit_code: 2, stderr: "regrid: {message}\n" }
}

test "bad input is refused, and nothing is written" with scenarios {
  with_tool(() => {
    expect run_command("plan gone -o new") == refused("gone: no such file or folder")
    write_file("lab", `{"phones": {"x": {}}}`)
    expect run_command("plan lab -o new") == refused("lab: phones.x.systems: is needed")
    expect read_file("new") is none
    expect run_command("plan").exit_code == 2
  })
}

test "an input is never overwritten" with scenarios {
  with_tool(() => {
    out = each("plan", "lab", "./plan")
    expect run_command("plan lab -o {out}") == refused("--out would overwrite an input")
    expect read_file("plan") == example_plan and read_file("lab") == example_lab
  })
}

test "plans that can't be written make the exit code 3" with scenarios {
  with_tool(() => {
    expect run_command("plan lab -o gone/new") == CommandResult {
      exit_code: 3,
      stderr: "regrid: couldn't write the plans: gone/new: no such file or folder\n",
    }
  })
}

test "whatever fails, the output is the old file or the new one" with scenarios {
  with_tool(() => {
    write_file("lab", folding_lab())
    write_file("new", "an earlier result")
    check_all_or_nothing("plan lab -o new")
  })
}
