import ./helpers { lab_of, names, old_phone_of }

fn ranking(
  rules: Rules,
  properties: Str,
  lab: [Str],
  own_essential: Str = "",
  listed: Str = "",
) -> Text {
  phone = old_phone_of(properties, own_essential, listed)
  rules.ranked_substitutes(phone, lab_of(lab)).join(" ")
}

test "only phones that state the same essential properties qualify" {
  rules = Rules { essential: names("os") }
  lab = ["w / / os=ios nfc=true", "x / / os=android", "y / / os=android nfc=true", "z / /"]
  expect ranking(rules, "os=android nfc=true", lab) == "x y"
  expect ranking(rules, "os=android nfc=true", lab, own_essential: "nfc") == "y"
  expect ranking(rules, "os=symbian", lab) == ""
  expect ranking(rules, "", lab) == ""
}

test "a later preference only breaks ties" {
  lab = ["x / / maker=b screen=6.1", "y / / maker=a screen=7", "z / / maker=a screen=5.5"]
  phone = "maker=a screen=6.1"
  expect ranking(Rules { prefer: [:same("maker"), :nearest("screen")] }, phone, lab) == "z y x"
  expect ranking(Rules { prefer: [:nearest("screen"), :same("maker")] }, phone, lab) == "x z y"
}

test "an exact tie keeps the lab's order" {
  rules = Rules { prefer: [:nearest("screen")] }
  expect ranking(rules, "screen=6.1", ["y / / screen=6.2", "x / / screen=6.0"]) == "y x"
  expect ranking(rules, "screen=6.1", ["y / / screen=6.0", "x / / screen=6.2"]) == "y x"
}

test "a phone that doesn't state a `same` property ties with one that states another value" {
  rules = Rules { prefer: [:same("maker"), :nearest("screen")] }
  phone = "maker=a screen=6"
  expect ranking(rules, phone, ["x / /", "y / / maker=b", "z / / maker=a"]) == "z x y"
  expect ranking(rules, phone, ["y / / maker=b", "x / /", "z / / maker=a"]) == "z y x"

  // The next rule breaks the tie, either way.
  expect ranking(rules, phone, ["x / / screen=8", "y / / maker=b screen=7"]) == "y x"
  expect ranking(rules, phone, ["y / / maker=b screen=8", "x / / screen=7"]) == "x y"
}

test "a phone that doesn't state a `nearest` property comes last, even after the farthest number" {
  rules = Rules { prefer: [:nearest("n")] }
  lab = ["x / /", "y / / n=9223372036854", "z / / n=0"]
  expect ranking(rules, "n=-9223372036854", lab) == "z y x"
}

test "a preference is skipped if the old phone doesn't state its property" {
  rules = Rules { prefer: [:same("maker"), :nearest("screen")] }
  expect ranking(rules, "", ["x / / maker=a screen=9", "y / /", "z / / screen=1"]) == "x y z"
}

test "the listed phones come first, in their order, and the others follow by the preferences" {
  rules = Rules { prefer: [:nearest("screen")] }
  lab = ["w / / screen=7", "x / / screen=8", "y / / screen=6", "z / / screen=9"]
  expect ranking(rules, "screen=6", lab, listed: "z x") == "z x y w"
  expect ranking(rules, "screen=6", lab, listed: "gone x Z") == "x y w z"
  expect ranking(rules, "screen=6", [], listed: "x") == ""
}

test "being listed doesn't make a phone qualify" {
  rules = Rules { essential: names("os") }
  lab = ["w / / os=ios nfc=true", "x / / os=android nfc=true", "y / / os=android", "z / /"]
  phone = "os=android nfc=true"
  expect ranking(rules, phone, lab, listed: "z w y") == "y x"
  expect ranking(rules, phone, lab, own_essential: "nfc", listed: "z w y") == "x"
  expect ranking(rules, "os=symbian", lab, listed: "z w y") == ""
}
