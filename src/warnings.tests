import server/scenarios { run_command, write_file }
import ./commands {
  expect_plans, folding_lab, matrix_json, nearest_screen, replaced_with, run_plan, with_tool,
}
import ./helpers { lab_of, names, old_phones_of }
import ./phones { Rules }

fn warned(rules: Rules, old_phones: [Str], lab: [Str]) -> List<Text> {
  warnings(Plan { phones: old_phones_of(old_phones), rules, matrices: [] }, lab_of(lab))
}

test "a property that matters and that no lab phone states is warned of once, in order" {
  rules = Rules {
    essential: names("os"),
    prefer: [:nearest("screen"), :same("maker"), :same("os")],
  }

  old_phones: [Str] = ["a / os=ios maker=x screen=6 color=red /", "b / os=ios NFC=true / NFC os"]
  of_b = ["maker", "screen"].map(name => "warning: b doesn't state the preferred property {name}")
  expect warned(rules, old_phones, [])
    == ["NFC", "maker", "os", "screen"].map(
      property => "warning: no phone in the lab states {property}"
    ) + of_b
  expect warned(rules, old_phones, ["x / / os=ios brand=x", "y / / screen=5 NFC=false"])
    == ["warning: no phone in the lab states maker"] + of_b
}

test "disagreements follow the properties that no lab phone states, by phone and then by property" {
  expect warned(
    Rules { essential: names("os"), prefer: [:same("zoom")] },
    ["9 / os=ios nfc=true zoom=2 / nfc", "10 / os=ios /"],
    ["9 / / os=android nfc=false", "10 / / os=android"],
  )
    == [
      "warning: no phone in the lab states zoom",
      "warning: the plan and the lab disagree about os on 10",
      "warning: the plan and the lab disagree about nfc on 9",
      "warning: the plan and the lab disagree about os on 9",
      "warning: 10 doesn't state the preferred property zoom",
    ]
}

test "only another value of a property that's essential for that phone is a disagreement" {
  expect warned(
    Rules { essential: names("os"), prefer: [:same("maker")] },
    ["a / os=ios maker=x nfc=true /", "b / os=ios nfc=true screen=6.10 / nfc screen"],
    ["a / / maker=y nfc=false", "b / / os=ios nfc=true screen=6.1", "c / / os=android"],
  ) == ["warning: b doesn't state the preferred property maker"]
}

test "a name can't add a line to the warnings" {
  expect warned(
    Rules { essential: names("os"), prefer: [:same("x\r\ny")] },
    ["a\nb / os=ios /"],
    ["a\nb / / os=android"],
  )
    == [
      "warning: no phone in the lab states x\u{fffd}\u{fffd}y",
      "warning: the plan and the lab disagree about os on a\u{fffd}b",
      "warning: a\u{fffd}b doesn't state the preferred property x\u{fffd}\u{fffd}y",
    ]
}

test "replacements that the lab lacks follow the disagreements, by phone and then by name" {
  expect warned(
    Rules { essential: names("os"), prefer: [:same("zoom")] },
    ["9 / os=ios / / x 8 10", "10 / os=ios / / x Z 9"],
    ["9 / / os=android", "z / /"],
  )
    == [
      "warning: no phone in the lab states zoom",
      "warning: the plan and the lab disagree about os on 9",
      "warning: the lab has no Z to replace 10",
      "warning: the lab has no x to replace 10",
      "warning: the lab has no 10 to replace 9",
      "warning: the lab has no 8 to replace 9",
      "warning: the lab has no x to replace 9",
      "warning: 10 doesn't state the preferred property zoom",
      "warning: 9 doesn't state the preferred property zoom",
      "warning: 10 can't be replaced by 9, which doesn't match os",
    ]
}

test "a listed name can't add a line to the warnings, or steer the terminal" {
  expect warned(Rules {}, ["a\nb / os=ios / / x\u{1b}y"], [])
    == ["warning: the lab has no x\u{fffd}y to replace a\u{fffd}b"]
}

test "each phone that doesn't state a preferred property is warned of once, in order" {
  expect warned(
    Rules { prefer: [:nearest("screen"), :same("ram"), :nearest("ram")] },
    ["e / screen=6.1 /", "a / scren=6.1 ram=4 /", "z / /"],
    ["tablet / 14 / screen=12.9 ram=4", "c / 14 / screen=6.1 ram=4"],
  )
    == [
      "warning: a doesn't state the preferred property screen",
      "warning: e doesn't state the preferred property ram",
      "warning: z doesn't state the preferred property ram",
      "warning: z doesn't state the preferred property screen",
    ]
}

test "a lab that describes phones differently is warned of, and nothing else changes"
    with scenarios {
  with_tool(() => {
    write_file("lab", folding_lab().replace("maker", "brand"))
    renamed = run_command("plan lab")
    expect renamed.exit_code == 0
    expect renamed.stderr.ends_with("\nwarning: no phone in the lab states maker\n")

    write_file(
      "lab",
      folding_lab().replace(`"android", "maker": "google"`, `"ios", "maker": "google"`),
    )
    changed = run_command("plan lab")
    expect changed.exit_code == 0 and changed.stdout.contains("pixel-7")
    expect changed.stderr.ends_with(
      "\nwarning: the plan and the lab disagree about platform on pixel-7\n"
    )
  })
}

const two_makers = `
  {"phones": {"a": {"properties": {"os": "android", "maker": "x"}},
              "b": {"properties": {"os": "android", "maker": "y"}}},
   "rules": {"essential": ["os"], "prefer": [{"same": "maker"}]},
   "matrices": [{"name": "m", "devices": ["a", "b"], "systems": ["12", "13"],
                 "languages": ["en"], "orientations": ["portrait"]}]}
  `

test "a warning explains why two phones fell onto one substitute" with scenarios {
  with_tool(() => {
    write_file("plan", two_makers)
    write_file(
      "lab",
      `
        {"phones": {"c": {"systems": ["12", "13"], "properties": {"os": "android", "brand": "y"}},
                    "d": {"systems": ["12", "13"], "properties": {"os": "android", "brand": "x"}}}}
        `,
    )

    done = run_command("plan lab")
    expect done.exit_code == 0 and done.stdout.contains(`"devices": ["c"],`)
    expect done.stderr.lines() == [
      "m: 4 runs wanted (0 kept, 4 moved, 0 lost), now 2 runs in 1 grid",
      "  Substitutions:",
      "    a -> c: 2 of 2 runs",
      "    b -> c: 2 of 2 runs, 2 merged with what c already runs",
      "  No longer tested at all:",
      "    devices: a, b",
      "warning: no phone in the lab states maker",
    ]
  })
}

test "a phone that the lab disagrees about keeps its runs" with scenarios {
  with_tool(() => {
    write_file("plan", two_makers)
    write_file(
      "lab",
      `
        {"phones": {"a": {"systems": ["12", "13"], "properties": {"os": "ios", "maker": "x"}},
                    "b": {"systems": ["12", "13"], "properties": {"os": "android", "maker": "y"}}}}
        `,
    )

    done = run_command("plan lab")
    expect done.exit_code == 0 and done.stdout.contains(`"devices": ["a", "b"],`)
    expect done.stderr.lines() == [
      "m: 4 runs wanted (4 kept, 0 moved, 0 lost), now 4 runs in 1 grid",
      "warning: the plan and the lab disagree about os on a",
    ]
  })
}

test "a listed name that the lab lacks is passed over, with a warning" with scenarios {
  with_tool(() => {
    done = run_plan(
      [replaced_with("e", `["x"]`), replaced_with("a", `["z", "c", "y"]`)],
      [nearest_screen],
      [matrix_json("a / 14 / en")],
      ["b / 14 / screen=6.1", "c / 14 / screen=5.4"],
    )

    expect_plans(done, 0, ["c / 14 / en"], "a -> c: 1 of 1 run\n")
    expect done.stderr.lines().last_items(3) == [
      "warning: the lab has no y to replace a",
      "warning: the lab has no z to replace a",
      "warning: the lab has no x to replace e",
    ]
  })
}

test "a warning explains why a phone with a misspelled screen went to a tablet" with scenarios {
  with_tool(() => {
    done = run_plan(
      [`"e": {"properties": {"screen": 6.1}}`, `"a": {"properties": {"scren": 6.1}}`],
      [nearest_screen],
      [matrix_json("a / 14 / en")],
      ["tablet / 14 / screen=12.9", "c / 14 / screen=6.1"],
    )

    warning = "warning: a doesn't state the preferred property screen\n"
    expect_plans(done, 0, ["tablet / 14 / en"], warning)
  })
}

test "a listed phone is warned of for each essential property that it doesn't match"
    with scenarios {
  with_tool(() => {
    done = run_plan(
      [
        `
          "a": {"properties": {"os": "ios", "nfc": true, "screen": 6.1}, "essential": ["nfc", "os"],
                "replace_with": ["d", "x", "c"]}
          `,
      ],
      [nearest_screen, `"essential": ["os"]`],
      [matrix_json("a / 14 / en")],
      ["b / 14 / os=ios nfc=true screen=6.1", "c / 14 / os=iOS nfc=true", "d / 14 / nfc=false"],
    )

    expect_plans(done, 0, ["b / 14 / en"], "a -> b: 1 of 1 run\n")
    expect done.stderr.lines().last_items(4) == [
      "warning: the lab has no x to replace a",
      "warning: a can't be replaced by c, which doesn't match os",
      "warning: a can't be replaced by d, which doesn't match nfc",
      "warning: a can't be replaced by d, which doesn't match os",
    ]
  })
}

test "a stand-in that the lab lacks is warned of last, even if no matrix needs it" with scenarios {
  with_tool(() => {
    done = run_plan(
      [
        `"a": {"properties": {"os": "ios", "screen": 4}}`,
        `"e": {"properties": {"os": "android"}, "replace_with": ["a"]}`,
      ],
      [
        nearest_screen,
        `"essential": ["os"]`,
        `"systems": {"instead": {"9": ["11", "10"], "13": ["14.0", "15"]}}`,
      ],
      [matrix_json("a / 13 / en")],
      ["a / 14 15 / os=ios screen=4"],
    )

    expect_plans(done, 0, ["a / 15 / en"], "a / 13 -> a / 15: 1 of 1 run\n")
    expect done.stderr.lines().last_items(5) == [
      "warning: e doesn't state the preferred property screen",
      "warning: e can't be replaced by a, which doesn't match os",
      "warning: system 13 can't be replaced by 14.0, which the lab lacks",
      "warning: system 9 can't be replaced by 10, which the lab lacks",
      "warning: system 9 can't be replaced by 11, which the lab lacks",
    ]
  })
}

test "the six kinds of warning come in their order, even for a plan with no matrices"
    with scenarios {
  with_tool(() => {
    done = run_plan(
      [
        `"a": {"properties": {"os": "ios", "screen": 6.1}, "replace_with": ["x", "c"]}`,
        `"b": {"properties": {"os": "ios"}}`,
      ],
      [`"essential": ["os"]`, nearest_screen, `"systems": {"instead": {"13": ["14.0"]}}`],
      [],
      ["b / 14 / os=android", "c / 14 /"],
    )

    expect done.exit_code == 0 and done.stdout == "\{\"plans\": []}\n"
    expect done.stderr.lines() == [
      "warning: no phone in the lab states screen",
      "warning: the plan and the lab disagree about os on b",
      "warning: the lab has no x to replace a",
      "warning: b doesn't state the preferred property screen",
      "warning: a can't be replaced by c, which doesn't match os",
      "warning: system 13 can't be replaced by 14.0, which the lab lacks",
    ]
  })
}
