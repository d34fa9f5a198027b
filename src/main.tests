// These tests run the real main on a simulated machine.
import server/scenarios { CommandResult, check_all_or_nothing, read_file, run_command, write_file }
import ./model
import ./worlds

const example_plan: Str = embed "../examples/plan.json"
const example_lab: Str = embed "../examples/lab.json"
const example_grids: Str = embed "../examples/grids.json"
const example_report: Str = embed "../examples/report.txt"

// With this lab, the example loses nothing.
fn folding_lab() -> Text {
  example_lab.replace(`"screen": 6.2`, `"screen": 6.2, "folds": true`)
}

fn with_tool(scene: fn()) {
  scenarios.run(
    main,
    autostart: false,
    files: [("plan", example_plan), ("lab", example_lab)],
    scene,
  )
}

test "the example's grids are printed, and its lost runs make the exit code 1" with scenarios {
  with_tool(() => {
    expect run_command("plan lab")
      == CommandResult { exit_code: 1, stdout: example_grids, stderr: example_report }
  })
}

test "--out gets the grids" with scenarios {
  with_tool(() => {
    expect run_command("plan lab --out new").stdout == ""
    expect read_file("new") == example_grids
  })
}

test "the exit code is 0 if nothing is lost" with scenarios {
  with_tool(() => {
    write_file("lab", folding_lab())
    expect run_command("plan lab").exit_code == 0
  })
}

test "a matrix that loses every run is still written, with no grids" with scenarios {
  with_tool(() => {
    write_file("lab", `{"phones": {}}`)
    expect run_command("plan lab").stdout
      == "\{\"plans\": [\n  \{\"name\": \"nightly\", \"grids\": []}\n]}\n"
  })
}

// The lab has phone a, and nothing that can stand in for phone b.
const picky_lab = `{"phones": {"a": {"systems": ["14"]}}}`

// A plan with a matrix of one run for each of these phones. The matrices are named m0, m1 and so
// on.
fn plan_using(devices: [Str]) -> Text {
  axes = `"systems": ["14"], "languages": ["en"], "orientations": ["p"]`
  matrices = List.filled_by(
    devices.size,
    at => "\{\"name\": \"m{at}\", \"devices\": [\"{devices[at]}\"], {axes}}",
  )

  phones = `"a": {"properties": {}}, "b": {"properties": {"folds": true}, "essential": ["folds"]}`
  "\{\"phones\": \{{phones}}, \"matrices\": [{matrices.join(", ")}]}"
}

const folds_warning = "warning: no phone in the lab states folds\n"

const kept_report = """
  1 run wanted (1 kept, 0 moved, 0 lost), now 1 run in 1 grid
  """

const lost_report = """
  1 run wanted (0 kept, 0 moved, 1 lost), now 0 runs in 0 grids
    Lost runs:
      b: 1 run, no phone in the lab qualifies (essential: folds)
        b / 14 / en / p
    No longer tested at all:
      devices: b
      systems: 14
      languages: en
      orientations: p
  """

test "every matrix is reported, and a lost run in any of them makes the exit code 1"
    with scenarios {
  with_tool(() => {
    devices: [Str] = [each("a", "b"), each("a", "b"), each("a", "b")]
    write_file("plan", plan_using(devices))
    write_file("lab", picky_lab)
    done = run_command("plan lab")

    var expected = ""
    for at, device in devices {
      expected += "m{at}: {if device == "a" { kept_report } else { lost_report }}\n"
      expect done.stdout.contains("\"m{at}\", \"grids\": [{if device == "a" { "\n" } else { "]" }}")
    }

    expect done.stderr == expected + folds_warning
    expect done.exit_code == Int(devices.has("b"))
  })
}

test "a plan with no matrices loses nothing, and still gets its warnings" with scenarios {
  with_tool(() => {
    write_file("plan", plan_using([]))
    expect run_command("plan lab")
      == CommandResult { exit_code: 0, stdout: "\{\"plans\": []}\n", stderr: folds_warning }

    write_file("lab", folding_lab())
    expect run_command("plan lab") == CommandResult { exit_code: 0, stdout: "\{\"plans\": []}\n" }
  })
}

test "a lab that describes phones differently is warned of, and nothing else changes"
    with scenarios {
  with_tool(() => {
    write_file("lab", folding_lab().replace("maker", "brand"))
    renamed = run_command("plan lab")
    expect renamed.exit_code == 0
    expect renamed.stderr.ends_with("\nwarning: no phone in the lab states maker\n")

    write_file(
      "lab",
      folding_lab().replace(`"android", "maker": "google"`, `"ios", "maker": "google"`),
    )
    changed = run_command("plan lab")
    expect changed.exit_code == 0 and changed.stdout.contains("pixel-7")
    expect changed.stderr.ends_with(
      "\nwarning: the plan and the lab disagree about platform on pixel-7\n"
    )
  })
}

const two_makers = `
  {"phones": {"a": {"properties": {"os": "android", "maker": "x"}},
              "b": {"properties": {"os": "android", "maker": "y"}}},
   "rules": {"essential": ["os"], "prefer": [{"same": "maker"}]},
   "matrices": [{"name": "m", "devices": ["a", "b"], "systems": ["12", "13"],
                 "languages": ["en"], "orientations": ["portrait"]}]}
  `

test "a warning explains why two phones fell onto one substitute" with scenarios {
  with_tool(() => {
    write_file("plan", two_makers)
    write_file(
      "lab",
      `
        {"phones": {"c": {"systems": ["12", "13"], "properties": {"os": "android", "brand": "y"}},
                    "d": {"systems": ["12", "13"], "properties": {"os": "android", "brand": "x"}}}}
        `,
    )

    done = run_command("plan lab")
    expect done.exit_code == 0 and done.stdout.contains(`"devices": ["c"],`)
    expect done.stderr.lines() == [
      "m: 4 runs wanted (0 kept, 4 moved, 0 lost), now 2 runs in 1 grid",
      "  Substitutions:",
      "    a -> c: 2 of 2 runs",
      "    b -> c: 2 of 2 runs, 2 merged with what c already runs",
      "  No longer tested at all:",
      "    devices: a, b",
      "warning: no phone in the lab states maker",
    ]
  })
}

test "a phone that the lab disagrees about keeps its runs" with scenarios {
  with_tool(() => {
    write_file("plan", two_makers)
    write_file(
      "lab",
      `
        {"phones": {"a": {"systems": ["12", "13"], "properties": {"os": "ios", "maker": "x"}},
                    "b": {"systems": ["12", "13"], "properties": {"os": "android", "maker": "y"}}}}
        `,
    )

    done = run_command("plan lab")
    expect done.exit_code == 0 and done.stdout.contains(`"devices": ["a", "b"],`)
    expect done.stderr.lines() == [
      "m: 4 runs wanted (4 kept, 0 moved, 0 lost), now 4 runs in 1 grid",
      "warning: the plan and the lab disagree about os on a",
    ]
  })
}

test "the command's grids, report and exit code are the model's" (seed: u64) with scenarios {
  world = worlds.some_world(seed)
  with_tool(() => {
    write_file("plan", world.plan_json())
    write_file("lab", world.lab_json())
    model.expect_model_result(world, run_command("plan lab"))
  })
}

fn refused(message: Str) -> CommandResult {
  CommandResult { exit_code: 2, stderr: "regrid: {message}\n" }
}

test "bad input is refused, and nothing is written" with scenarios {
  with_tool(() => {
    expect run_command("plan gone -o new") == refused("gone: no such file or folder")
    write_file("lab", `{"phones": {"x": {}}}`)
    expect run_command("plan lab -o new") == refused("lab: phones.x.systems: is needed")
    expect read_file("new") is none
    expect run_command("plan").exit_code == 2
  })
}

test "a null axis is refused, and doesn't stand for any value" with scenarios {
  with_tool(() => {
    write_file("plan", example_plan.replace(`["pixel-7"]`, "null"))
    expect run_command("plan lab -o new")
      == refused("plan: matrices[0].exclude[0].devices: is null")

    write_file("plan", example_plan.replace(`["13"]`, "null"))
    expect run_command("plan lab -o new") == refused("plan: matrices[0].add[0].systems: is null")
    expect read_file("new") is none
  })
}

test "a refused plan leaves an earlier result as it was" with scenarios {
  with_tool(() => {
    write_file("new", "an earlier result")
    write_file("plan", plan_using(["a", "c"]))
    expect run_command("plan lab -o new")
      == refused("plan: matrix m1 uses c, which isn't among the phones")
    expect read_file("new") == "an earlier result"
  })
}

test "an input is never overwritten" with scenarios {
  with_tool(() => {
    out = each("plan", "lab", "./plan")
    expect run_command("plan lab -o {out}") == refused("--out would overwrite an input")
    expect read_file("plan") == example_plan and read_file("lab") == example_lab
  })
}

test "plans that can't be written make the exit code 3" with scenarios {
  with_tool(() => {
    expect run_command("plan lab -o gone/new") == CommandResult {
      exit_code: 3,
      stderr: "regrid: couldn't write the plans: gone/new: no such file or folder\n",
    }
  })
}

test "a failure to write any matrix's report, or the warning after them, is noticed" {
  plan = input.read_plan(plan_using(["a", "b", "a"]))
  lab = input.read_lab(picky_lab, plan.rules)
  conversions = plan.matrices.map(matrix => plan.convert(matrix, lab))

  for _ in 0..each(0..4) { Stderr.write.answer_next(:done) }
  Stderr.write.answer_next(:failed(each(:full, :closed)))
  expect print_reports(conversions, plan, lab) fails Failure { exit: :report_failed, .. }
}

test "whatever fails, the output is the old file or the new one" with scenarios {
  with_tool(() => {
    write_file("lab", folding_lab())
    write_file("new", "an earlier result")
    check_all_or_nothing("plan lab -o new")
  })
}
