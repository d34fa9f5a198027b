import ./helpers { lab_of, names, old_phones_of }
import ./phones { Rules }

fn warned(rules: Rules, old_phones: [Str], lab: [Str]) -> List<Text> {
  warnings(Plan { phones: old_phones_of(old_phones), rules, matrices: [] }, lab_of(lab))
}

test "a property that matters and that no lab phone states is warned of once, in order" {
  rules = Rules {
    essential: names("os"),
    prefer: [:nearest("screen"), :same("maker"), :same("os")],
  }

  old_phones: [Str] = ["a / os=ios maker=x screen=6 color=red /", "b / os=ios NFC=true / NFC os"]
  of_b = ["maker", "screen"].map(name => "warning: b doesn't state the preferred property {name}")
  expect warned(rules, old_phones, [])
    == ["NFC", "maker", "os", "screen"].map(
      property => "warning: no phone in the lab states {property}"
    ) + of_b
  expect warned(rules, old_phones, ["x / / os=ios brand=x", "y / / screen=5 NFC=false"])
    == ["warning: no phone in the lab states maker"] + of_b
}

test "disagreements come next, by phone and then by property" {
  expect warned(
    Rules { essential: names("os"), prefer: [:same("zoom")] },
    ["9 / os=ios nfc=true zoom=2 / nfc", "10 / os=ios /"],
    ["9 / / os=android nfc=false", "10 / / os=android"],
  )
    == [
      "warning: no phone in the lab states zoom",
      "warning: the plan and the lab disagree about os on 10",
      "warning: the plan and the lab disagree about nfc on 9",
      "warning: the plan and the lab disagree about os on 9",
      "warning: 10 doesn't state the preferred property zoom",
    ]
}

test "only another value of a property that's essential for that phone is a disagreement" {
  expect warned(
    Rules { essential: names("os"), prefer: [:same("maker")] },
    ["a / os=ios maker=x nfc=true /", "b / os=ios nfc=true screen=6.10 / nfc screen"],
    ["a / / maker=y nfc=false", "b / / os=ios nfc=true screen=6.1", "c / / os=android"],
  ) == ["warning: b doesn't state the preferred property maker"]
}

test "a name can't add a line to the warnings" {
  expect warned(
    Rules { essential: names("os"), prefer: [:same("x\r\ny")] },
    ["a\nb / os=ios /"],
    ["a\nb / / os=android"],
  )
    == [
      "warning: no phone in the lab states x\u{fffd}\u{fffd}y",
      "warning: the plan and the lab disagree about os on a\u{fffd}b",
      "warning: a\u{fffd}b doesn't state the preferred property x\u{fffd}\u{fffd}y",
    ]
}

test "listed names that the lab lacks come after the other warnings, by phone and then by name" {
  expect warned(
    Rules { essential: names("os"), prefer: [:same("zoom")] },
    ["9 / os=ios / / x 8 10", "10 / os=ios / / x Z 9"],
    ["9 / / os=android", "z / /"],
  )
    == [
      "warning: no phone in the lab states zoom",
      "warning: the plan and the lab disagree about os on 9",
      "warning: the lab has no Z to replace 10",
      "warning: the lab has no x to replace 10",
      "warning: the lab has no 10 to replace 9",
      "warning: the lab has no 8 to replace 9",
      "warning: the lab has no x to replace 9",
      "warning: 10 doesn't state the preferred property zoom",
      "warning: 9 doesn't state the preferred property zoom",
      "warning: 10 can't be replaced by 9, which doesn't match os",
    ]
}

test "a listed name can't add a line to the warnings, or steer the terminal" {
  expect warned(Rules {}, ["a\nb / os=ios / / x\u{1b}y"], [])
    == ["warning: the lab has no x\u{fffd}y to replace a\u{fffd}b"]
}

test "each phone that doesn't state a preferred property is warned of once, in order" {
  expect warned(
    Rules { prefer: [:nearest("screen"), :same("ram"), :nearest("ram")] },
    ["e / screen=6.1 /", "a / scren=6.1 ram=4 /", "z / /"],
    ["tablet / 14 / screen=12.9 ram=4", "c / 14 / screen=6.1 ram=4"],
  )
    == [
      "warning: a doesn't state the preferred property screen",
      "warning: e doesn't state the preferred property ram",
      "warning: z doesn't state the preferred property ram",
      "warning: z doesn't state the preferred property screen",
    ]
}
