// These tests run the real main on a simulated machine.
import server/scenarios { CommandResult, check_all_or_nothing, read_file, run_command, write_file }
import ./commands {
  example_lab, example_plan, expect_plans, folding_lab, grids_in, matrix_json, nearest_screen,
  plan_json, replaced_with, run_plan, with_tool,
}
import ./helpers { grid_of }
import ./model
import ./worlds

const example_grids: Str = embed "../examples/grids.json"
const example_report: Str = embed "../examples/report.txt"

test "the example's grids are printed, and its lost runs make the exit code 1" with scenarios {
  with_tool(() => {
    expect run_command("plan lab")
      == CommandResult { exit_code: 1, stdout: example_grids, stderr: example_report }
  })
}

const readme: Str = embed "../README.md"

test "the example in README.md runs as shown" with scenarios {
  blocks = readme.split_text("\n\n```").list()[1..].map(rest => {
    (_, some(inside)) = rest.cut('\n') else panic("a block has lines")
    "{inside.cut_text("```").0}"
  })

  [plan, lab, _, grids, reported] = blocks else panic("the example has five blocks")
  with_tool(() => {
    write_file("plan.json", plan)
    write_file("lab.json", lab)
    expect run_command("plan.json lab.json")
      == CommandResult { exit_code: 1, stdout: grids, stderr: reported }
  })
}

test "--out gets the grids" with scenarios {
  with_tool(() => {
    expect run_command("plan lab --out new").stdout == ""
    expect read_file("new") == example_grids
  })
}

test "the exit code is 0 if nothing is lost" with scenarios {
  with_tool(() => {
    write_file("lab", folding_lab())
    expect run_command("plan lab").exit_code == 0
  })
}

test "a matrix that loses every run is still written, with no grids" with scenarios {
  with_tool(() => {
    write_file("lab", `{"phones": {}}`)
    expect run_command("plan lab").stdout
      == "\{\"plans\": [\n  \{\"name\": \"nightly\", \"grids\": []}\n]}\n"
  })
}

// The lab has phone a, and nothing that can replace phone b.
const picky_lab = `{"phones": {"a": {"systems": ["14"]}}}`

// A plan with a matrix of one run for each of these phones. The matrices are named m0, m1 and so
// on.
fn plan_using(devices: [Str]) -> Text {
  plan_json(
    [`"a": {"properties": {}}`, `"b": {"properties": {"folds": true}, "essential": ["folds"]}`],
    [],
    List.filled_by(devices.size, at => matrix_json("{devices[at]} / 14 / en", name: "m{at}")),
  )
}

const folds_warning = "warning: no phone in the lab states folds\n"

const kept_report = """
  1 run wanted (1 kept, 0 moved, 0 lost), now 1 run in 1 grid
  """

const lost_report = """
  1 run wanted (0 kept, 0 moved, 1 lost), now 0 runs in 0 grids
    Lost runs:
      b: 1 run, no phone in the lab qualifies (essential: folds)
        b / 14 / en / portrait
    No longer tested at all:
      devices: b
      systems: 14
      languages: en
      orientations: portrait
  """

test "every matrix is reported, and a lost run in any of them makes the exit code 1"
    with scenarios {
  with_tool(() => {
    devices: [Str] = [each("a", "b"), each("a", "b"), each("a", "b")]
    write_file("plan", plan_using(devices))
    write_file("lab", picky_lab)
    done = run_command("plan lab")

    var expected = ""
    for at, device in devices {
      expected += "m{at}: {if device == "a" { kept_report } else { lost_report }}\n"
      expect done.stdout.contains("\"m{at}\", \"grids\": [{if device == "a" { "\n" } else { "]" }}")
    }

    expect done.stderr == expected + folds_warning
    expect done.exit_code == Int(devices.has("b"))
  })
}

test "a plan with no matrices loses nothing, and still gets its warnings" with scenarios {
  with_tool(() => {
    write_file("plan", plan_using([]))
    expect run_command("plan lab")
      == CommandResult { exit_code: 0, stdout: "\{\"plans\": []}\n", stderr: folds_warning }

    write_file("lab", folding_lab())
    expect run_command("plan lab") == CommandResult { exit_code: 0, stdout: "\{\"plans\": []}\n" }
  })
}

const phone_a = `"a": {"properties": {"form": "phone", "maker": "x"}}`
const form_then_maker = `"essential": ["form"], "prefer": [{"same": "maker"}]`
const same_major = `"systems": {"same_major": true}`

test "each system gives way to its nearest version, and the exit code is 0" with scenarios {
  with_tool(() => {
    done = run_plan(
      [phone_a],
      [form_then_maker, same_major],
      [matrix_json("a / 14 15.7 16.9 / en")],
      ["a / 14.1 14.0 15.2 15.5 16.8 16.11 16.10 17.0 / form=phone"],
    )

    expect_plans(done, 0, ["a / 14.0 15.5 16.10 / en"], "a / 16.9 -> a / 16.10: 1 of 1 run\n")
  })
}

test "another phone comes before another system, and then the run's own phone does" with scenarios {
  with_tool(() => {
    addition = `"add": [{"systems": ["17.2"], "languages": ["de"]}]`
    done = run_plan(
      [phone_a],
      [form_then_maker, same_major],
      [matrix_json("a / 16.4 17.2 / en", [addition])],
      ["t / 16.4 17.2 / form=tablet", "c / 16.4 17.3 / form=phone", "a / 16.5 17.6 / form=phone"],
    )

    expect_plans(
      done,
      0,
      ["a / 17.6 / de en, c / 16.4 / en"],
      "a / 17.2 -> a / 17.6: 2 of 2 runs\n",
    )
  })
}

test "the best phone gets the first that it has of the systems in `instead`" with scenarios {
  with_tool(() => {
    done = run_plan(
      [phone_a],
      [
        form_then_maker,
        `"systems": {"instead": {"10": ["11"], "11": ["9", "13", "12"]}, "same_major": true}`,
      ],
      [matrix_json("a / 10 11 17-beta / en")],
      ["d / 9 13 / form=phone maker=y", "c / 11.1 12 13 17 / form=phone maker=x"],
    )

    expect_plans(done, 1, ["c / 13 / en"], "(0 kept, 1 moved, 2 lost)")
  })
}

test "a run that's excluded on every stand-in is lost, with that reason" with scenarios {
  with_tool(() => {
    exclusions = `
      "exclude": [{"systems": ["16.6"], "languages": ["ar", "ja"]},
                  {"devices": ["c"], "languages": ["ja"]}]
      `

    done = run_plan(
      [phone_a],
      [form_then_maker, same_major],
      [matrix_json("a / 16.4 / ar de en ja", [exclusions])],
      ["t / 16.5 / form=tablet", "c / 16.2 16.6 / form=phone"],
    )

    reason = "a: 1 run, excluded with every system that could stand in"
    expect_plans(done, 1, ["c / 16.6 / de en, c / 16.2 / ar"], reason)
  })
}

const no_arabic_on_14 = `"exclude": [{"systems": ["14"], "languages": ["ar"]}]`

test "a run doesn't move to an excluded version that the lab writes differently" with scenarios {
  with_tool(() => {
    done = run_plan(
      [phone_a],
      [form_then_maker, same_major],
      [matrix_json("a / 14 14.1 / ar en", [no_arabic_on_14])],
      ["a / 14.0 /"],
    )

    reason = "a: 1 run, excluded with every system that could stand in"
    expect_plans(done, 1, ["a / 14.0 / en"], reason)
  })
}

test "a run that's excluded on a stand-in's version goes to the next, even without `same_major`"
    with scenarios {
  with_tool(() => {
    done = run_plan(
      [phone_a],
      [form_then_maker, `"systems": {"instead": {"13": ["14.0", "15"]}}`],
      [matrix_json("a / 13 / ar de en", [no_arabic_on_14])],
      ["a / 14.0 15 /"],
    )

    expect_plans(done, 0, ["a / 14.0 / de en, a / 15 / ar"], "a / 13 -> a / 15: 1 of 3 runs")
  })
}

test "a run that keeps its system is excluded only by that very name" with scenarios {
  with_tool(() => {
    done = run_plan(
      [phone_a],
      [form_then_maker, same_major],
      [matrix_json("a / 14.0 14.1 / ar en", [no_arabic_on_14])],
      ["a / 14.0 /"],
    )

    expect_plans(done, 1, ["a / 14.0 / ar en"], "4 runs wanted (2 kept, 1 moved, 1 lost)")
    expect done.stderr.contains("(misspelled?):\n    systems: 14\n")
  })
}

test "a system is exact only in the matrix that says so, which has to list it" with scenarios {
  with_tool(() => {
    axes = "a / 15.0 16.4 / en"
    rules: [Text] = [form_then_maker, same_major]
    lab: [Str] = ["a / 15.8 16.6 / form=phone"]
    release = matrix_json(axes, [`"exact_systems": ["15.0"]`], name: "release")
    done = run_plan([phone_a], rules, [release, matrix_json(axes, name: "nightly")], lab)

    reason = "a: 1 run, no phone that qualifies has the system"
    expect_plans(done, 1, ["a / 16.6 / en", "a / 15.8 16.6 / en"], reason)
    expect run_plan([phone_a], rules, [matrix_json(axes, [`"exact_systems": ["15"]`])], lab)
      == refused("plan: matrices[0].exact_systems[0]: neither the matrix nor its additions list 15")
  })
}

test "runs that change to a system that's wanted anyway are merged" with scenarios {
  with_tool(() => {
    done = run_plan(
      [phone_a],
      [form_then_maker, same_major],
      [matrix_json("a / 16.4 16.6 / de en")],
      ["c / 16.6 / form=phone"],
    )

    line = "a / 16.4 -> c / 16.6: 2 of 2 runs, 2 merged with what c already runs"
    expect_plans(done, 0, ["c / 16.6 / de en"], line)
  })
}

test "a phone's `replace_with` beats the preferences, for that phone alone" with scenarios {
  with_tool(() => {
    done = run_plan(
      [replaced_with("a", `["c"]`), `"e": {"properties": {"screen": 6.1}}`],
      [nearest_screen],
      [matrix_json("a e / 14 / de en")],
      ["b / 14 / screen=6.1", "c / 14 / screen=5.4"],
    )

    expect_plans(done, 0, ["b c / 14 / de en"], "a -> c: 2 of 2 runs\n    e -> b: 2 of 2 runs\n")
  })
}

test "a listed phone that lacks the system gives way to the next, and then to the others"
    with scenarios {
  with_tool(() => {
    done = run_plan(
      [replaced_with("a", `["d", "c"]`)],
      [nearest_screen],
      [matrix_json("a / 11 12 13 14 15 16 / en")],
      ["b / 11 12 13 14 15 16 / screen=6.1", "c / 14 15 16 / screen=6.2", "d / 16 / screen=6.9"],
    )

    expect_plans(done, 0, ["b / 11 12 13 / en, c / 14 15 / en, d / 16 / en"], "a -> d: 1 of 6 runs")
  })
}

test "a run that's excluded on a listed phone doesn't follow that phone's own list" with scenarios {
  with_tool(() => {
    done = run_plan(
      [replaced_with("a", `["c"]`), `"c": {"properties": {"screen": 5.4}, "replace_with": ["d"]}`],
      [nearest_screen],
      [matrix_json("a / 14 / de en fr", [`"exclude": [{"devices": ["c"], "languages": ["de"]}]`])],
      ["d / 14 / screen=5.5", "c / 14 / screen=5.4", "b / 14 / screen=6.1"],
    )

    expect_plans(done, 0, ["c / 14 / en fr, b / 14 / de"], "a -> b: 1 of 3 runs")
  })
}

test "a run that the lab offers on its own phone stays there, whatever `replace_with` says"
    with scenarios {
  with_tool(() => {
    done = run_plan(
      [replaced_with("a", `["c"]`)],
      [nearest_screen],
      [matrix_json("a / 12 13 14 / en")],
      ["a / 14 / screen=6.1", "b / 12 13 14 / screen=6.1", "c / 12 13 14 / screen=5.4"],
    )

    expect_plans(
      done,
      0,
      ["c / 12 13 / en, a / 14 / en"],
      "3 runs wanted (1 kept, 2 moved, 0 lost)",
    )
  })
}

test "stand-ins are tried last, on the run's own phone and then on the listed ones" with scenarios {
  with_tool(() => {
    done = run_plan(
      [replaced_with("a", `["c"]`)],
      [nearest_screen, same_major],
      [matrix_json("a / 13.1 14.1 15.1 16.4 17.1 18.1 / en")],
      [
        "a / 17.3 18.3 / screen=6.1",
        "b / 13.1 14.1 15.1 16.5 17.2 / screen=6.1",
        "c / 15.2 16.6 17.2 18.2 / screen=5.4",
      ],
    )

    grids = "b / 13.1 14.1 15.1 / en, a / 17.3 18.3 / en, c / 16.6 / en"
    expect_plans(done, 0, [grids], "a / 16.4 -> c / 16.6: 1 of 1 run\n")
  })
}

test "a listed phone that differs in an essential property gets no run, even one that's then lost"
    with scenarios {
  with_tool(() => {
    done = run_plan(
      [replaced_with("a", `["c"]`)],
      [nearest_screen, `"essential": ["screen"]`, same_major],
      [matrix_json("a / 13 14 15 16 / en")],
      ["b / 13 14.1 / screen=6.1", "c / 13 14.1 15 16.1 / screen=5.4"],
    )

    expect_plans(done, 1, ["b / 13 14.1 / en"], "a: 2 runs, no phone that qualifies has the system")
  })
}

test "a null `replace_with`, or one that names its own phone, is refused" with scenarios {
  with_tool(() => {
    matrix = matrix_json("a / 14 / en")
    lab: [Str] = ["a / 14 / screen=6.1", "b / 14 / screen=6.1"]
    expect run_plan([replaced_with("a", `["b", "a"]`)], [nearest_screen], [matrix], lab)
      == refused("plan: phones.a.replace_with[1]: a phone can't replace itself")
    expect run_plan([replaced_with("a", "null")], [nearest_screen], [matrix], lab)
      == refused("plan: phones.a.replace_with: is null")
  })
}

const bare_a = `"a": {"properties": {}}`

test "an excluded addition and a possible misspelling are reported, and the exit code is 0"
    with scenarios {
  with_tool(() => {
    exceptions = `
      "add": [{"languages": ["en"], "orientations": ["landscape"]}],
      "exclude": [{"systems": ["13"], "orientations": ["landscape"]},
                  {"devices": ["aa", "x"]}, {"languages": ["dee"]}]
      `

    matrix = matrix_json("a / 13 14 / de en", [exceptions])
    done = run_plan([bare_a], [], [matrix], ["a / 13 14 /", "x / 14 /"])
    expect done.exit_code == 0
    expect grids_in(done)
      == [[grid_of("a / 13 14 / de en / portrait"), grid_of("a / 14 / en / landscape")]]
    expect done.stderr.lines() == [
      "m: 5 runs wanted (5 kept, 0 moved, 0 lost), now 5 runs in 2 grids",
      "  Added, but also excluded, so left out:",
      "    a / 13 / en / landscape",
      "  Excluded, but never listed (misspelled?):",
      "    devices: aa",
      "    languages: dee",
    ]
  })
}

test "a phone's own essential property loses its matrix, and the next matrix is still written"
    with scenarios {
  with_tool(() => {
    done = run_plan(
      [
        `"a": {"properties": {"os": "android"}}`,
        `"f": {"properties": {"os": "android", "folds": true}, "essential": ["folds"]}`,
      ],
      [`"essential": ["os"]`],
      [matrix_json("f / 14 / en", name: "folding"), matrix_json("a / 14 / en", name: "smoke")],
      ["a / 14 / os=android folds=false"],
    )

    expect done.exit_code == 1 and grids_in(done) == [[], [grid_of("a / 14 / en / portrait")]]
    expect done.stderr.lines() == [
      "folding: 1 run wanted (0 kept, 0 moved, 1 lost), now 0 runs in 0 grids",
      "  Lost runs:",
      "    f: 1 run, no phone in the lab qualifies (essential: os, folds)",
      "      f / 14 / en / portrait",
      "  No longer tested at all:",
      "    devices: f",
      "    systems: 14",
      "    languages: en",
      "    orientations: portrait",
      "smoke: 1 run wanted (1 kept, 0 moved, 0 lost), now 1 run in 1 grid",
    ]
  })
}

test "a substitute that one matrix excludes still takes the runs of another" with scenarios {
  with_tool(() => {
    axes = "a / 14 / de en"
    one = matrix_json(axes, [`"exclude": [{"devices": ["c"], "languages": ["de"]}]`], name: "one")
    done = run_plan([bare_a], [], [one, matrix_json(axes, name: "two")], ["c / 14 /"])

    lost = "    a: 1 run, excluded on every phone that qualifies and has the system\n"
    expect_plans(done, 1, ["c / 14 / en", "c / 14 / de en"], lost + "      a / 14 / de / portrait")
  })
}

test "of runs that become the same, all are merged but the first that keeps its system"
    with scenarios {
  with_tool(() => {
    done = run_plan(
      [bare_a, `"b": {"properties": {}}`],
      [same_major],
      [matrix_json("b a / 16.4 16.6 / en")],
      ["c / 16.6 /"],
    )

    reported = """
      m: 4 runs wanted (0 kept, 4 moved, 0 lost), now 1 run in 1 grid
        Substitutions:
          b -> c: 1 of 2 runs
            b / 16.6 / en / portrait
          a -> c: 1 of 2 runs, 1 merged with what c already runs
            a / 16.6 / en / portrait
        Changed systems:
          b / 16.4 -> c / 16.6: 1 of 1 run, 1 merged with what c already runs
          a / 16.4 -> c / 16.6: 1 of 1 run, 1 merged with what c already runs
      """

    expect_plans(done, 0, ["c / 16.6 / en"], reported)
  })
}

test "equally near phones go by the lab's order, and equally large grids by their first runs"
    with scenarios {
  with_tool(() => {
    done = run_plan(
      [`"a": {"properties": {"screen": 6.1}}`],
      [nearest_screen],
      [matrix_json("a / 9 10 11 12 / en")],
      ["z / 9 10 / screen=6.2", "y / 9 10 11 12 / screen=6.0"],
    )

    moves = "    a -> z: 2 of 4 runs\n      a / 10, 9 / en / portrait\n    a -> y: 2 of 4 runs"
    expect_plans(done, 0, ["y / 11 12 / en, z / 10 9 / en"], moves)
    expect done.stdout.contains(`"systems": ["10", "9"]`)
  })
}

test "the command's grids, report and exit code are the model's" (seed: u64) with scenarios {
  var world = worlds.some_world(seed)
  if each(false, true) { world = worlds.with_stand_ins(world, seed) }
  if each(false, true) { world = worlds.with_replacements(world, seed) }
  with_tool(() => {
    write_file("plan", world.plan_json())
    write_file("lab", world.lab_json())
    model.expect_model_result(world, run_command("plan lab"))
  })
}

fn refused(message: Str) -> CommandResult {
  CommandResult { exit_code: 2, stderr: "regrid: {message}\n" }
}

test "bad input is refused, and nothing is written" with scenarios {
  with_tool(() => {
    expect run_command("plan gone -o new") == refused("gone: no such file or folder")
    write_file("lab", `{"phones": {"x": {}}}`)
    expect run_command("plan lab -o new") == refused("lab: phones.x.systems: is needed")
    expect read_file("new") is none
    expect run_command("plan").exit_code == 2
  })
}

test "a null axis is refused, and doesn't stand for any value" with scenarios {
  with_tool(() => {
    write_file("plan", example_plan.replace(`["pixel-7"]`, "null"))
    expect run_command("plan lab -o new")
      == refused("plan: matrices[0].exclude[0].devices: is null")

    write_file("plan", example_plan.replace(`["13"]`, "null"))
    expect run_command("plan lab -o new") == refused("plan: matrices[0].add[0].systems: is null")
    expect read_file("new") is none
  })
}

test "a refused plan leaves an earlier result as it was" with scenarios {
  with_tool(() => {
    write_file("new", "an earlier result")
    write_file("plan", plan_using(["a", "c"]))
    expect run_command("plan lab -o new")
      == refused("plan: matrix m1 uses c, which isn't among the phones")
    expect read_file("new") == "an earlier result"
  })
}

test "an input is never overwritten" with scenarios {
  with_tool(() => {
    out = each("plan", "lab", "./plan", "./lab")
    expect run_command("plan lab -o {out}") == refused("--out would overwrite an input")
    expect read_file("plan") == example_plan and read_file("lab") == example_lab
  })
}

test "plans that can't be written make the exit code 3" with scenarios {
  with_tool(() => {
    expect run_command("plan lab -o gone/new") == CommandResult {
      exit_code: 3,
      stderr: "regrid: couldn't write the plans: gone/new: no such file or folder\n",
    }

    expect read_file("gone/new") is none
    expect read_file("plan") == example_plan and read_file("lab") == example_lab
  })
}

test "a failure to write any matrix's report, or the warning after them, is noticed" {
  plan = input.read_plan(plan_using(["a", "b", "a"]))
  lab = input.read_lab(picky_lab, plan.rules)
  conversions = plan.matrices.map(matrix => plan.convert(matrix, lab))

  for _ in 0..each(0..4) { Stderr.write.answer_next(:done) }
  Stderr.write.answer_next(:failed(each(:full, :closed)))
  expect print_reports(conversions, plan, lab) fails Failure { exit: :report_failed, .. }
}

test "whatever fails, the output is the old file or the new one" with scenarios {
  with_tool(() => {
    write_file("lab", folding_lab())
    write_file("new", "an earlier result")
    check_all_or_nothing("plan lab -o new")
  })
}
