import ./grid { Axis }
import ./helpers { grid_of, lab_of, names, pattern_of, properties_of }
import ./worlds

const sample = `
  {
    "phones": {
      "a": {"properties": {"os": "android", "screen": 6.10, "nfc": true}, "essential": ["nfc"]},
      "b": {"properties": {"os": "android"}}
    },
    "rules": {"essential": ["os"], "prefer": [{"nearest": "screen"}, {"same": "nfc"}]},
    "matrices": [{
      "name": "smoke",
      "devices": ["a"], "systems": ["13", "14"], "languages": ["en"], "orientations": ["p"],
      "exclude": [{"systems": ["13"]}],
      "add": [{"devices": ["b"], "orientations": ["l"]}]
    }]
  }
  `

test "a plan is read, and an addition takes the axes that it leaves out from its matrix" {
  plan = read_plan(sample)
  expect plan.phones["a"] == OldPhone {
    properties: properties_of("os=android screen=6.1 nfc=true"),
    essential: names("nfc"),
  }

  expect plan.rules == Rules { essential: names("os"), prefer: [:nearest("screen"), :same("nfc")] }
  expect plan.matrices == [
    Matrix {
      name: "smoke",
      base: grid_of("a / 13 14 / en / p"),
      additions: [grid_of("b / 13 14 / en / l")],
      exclusions: [pattern_of("/ 13 / /")],
    },
  ]
}

// Why the sample is refused once `from` is replaced by `to`.
fn refusal(from: Str, to: Str) -> Text {
  _ = read_plan(sample.replace(from, to)) catch e { return e.reason }
  "accepted"
}

test "a malformed plan is refused, with the place" {
  expect refusal(`"exclude"`, `"excludes"`)
    == "matrices[0].excludes: line 10: excludes isn't allowed here. Did you mean exclude?"
  expect refusal(`["en"]`, `["en", "en"]`) == "matrices[0].languages[1]: appears twice"
  expect refusal(`["en"]`, `["en",]`) == "must be JSON, but has a syntax error at line 9, column 67"
  expect refusal(`["13"]`, `[]`)
    == "matrices[0].exclude[0].systems: needs at least one value, and no blank ones"
  expect refusal(`["13"]`, `[13]`) == "matrices[0].exclude[0].systems[0]: must be a string"
  expect refusal(`["13"]`, `[" "]`)
    == "matrices[0].exclude[0].systems: needs at least one value, and no blank ones"
  expect refusal(`{"systems": ["13"]}`, `{}`)
    == "matrices[0].exclude[0]: needs devices, systems, languages or orientations"
  expect refusal(`"b": {`, `"a": {`) == "phones.a: appears twice"
  expect refusal(`"smoke"`, `" "`) == "matrices[0].name: can't be blank"
  expect refusal(`["os"]`, `["os", "os"]`) == "rules.essential[1]: appears twice"
  expect refusal(`"add"`, `"exclude"`) == "matrices[0].exclude: appears twice"
  expect refusal(`6.10`, `9223372036855`) == "phones.a.properties.screen: is out of range"
  expect refusal(`6.10`, `6.1234567`)
    == "phones.a.properties.screen: must have at most 6 digits after the point"
}

test "every axis is checked, in a matrix and in an exception" {
  field = each("devices", "systems", "languages", "orientations")
  values = each("[]", `[" "]`)
  reason = "needs at least one value, and no blank ones"
  expect refusal(`{"systems": ["13"]}`, "\{\"{field}\": {values}}")
    == "matrices[0].exclude[0].{field}: {reason}"

  axes =
    Axis.all.map(axis => "\"{axis.field}\": {if axis.field == field { values } else { `["a"]` }}")
  expect refusal(`"matrices": [`, "\"matrices\": [\{\"name\": \"m\", {axes.join(", ")}},")
    == "matrices[0].{field}: {reason}"
}

test "a plan that contradicts itself is refused" {
  expect refusal(`["b"]`, `["c"]`) == "matrix smoke uses c, which isn't among the phones"
  expect refusal(`["os"]`, `["nfc"]`) == "b doesn't state its nfc, which is essential"
  expect refusal(`["nfc"]`, `["gps"]`) == "a doesn't state its gps, which is essential"
  expect refusal(`6.10`, `"big"`) == "the screen of a has to be a number, to find the nearest"
  expect refusal(`"same": "nfc"`, `"same": "nfk"`)
    == "a rule prefers nfk, which no phone of the plan states"

  twin = `{"name": "smoke", "devices": ["a"], "systems": ["1"], "languages": ["en"], "orientations": ["p"]}`
  expect refusal(`"matrices": [`, `"matrices": [` + twin + ",") == "two matrices are named smoke"
}

// The sample, with these rules for systems, and these exact ones. Only its addition lists 15.
fn with_systems(rules: Str, exact: Str = `["14"]`) -> Text {
  sample
    .replace(`"rules": {`, "\"rules\": \{\"systems\": {rules}, ")
    .replace(`"add": [{`, "\"exact_systems\": {exact}, \"add\": [\{\"systems\": [\"15\"], ")
}

test "the rules for systems are read, and may name systems that no matrix has" {
  plan =
    read_plan(with_systems(`{"instead": {"1": ["3", "2"]}, "same_major": true}`, `["15", "13"]`))
  expect plan.rules.systems.same_major and plan.rules.systems.instead["1"].keys() == ["3", "2"]
  expect plan.matrices[0].exact_systems == names("13 15")

  empty = each(`{}`, `{"instead": {}}`, `{"same_major": false}`)
  expect read_plan(with_systems(empty)).rules == read_plan(sample).rules
}

fn systems_refusal(rules: Str, exact: Str = `["14"]`) -> Text {
  _ = read_plan(with_systems(rules, exact)) catch e { return e.reason }
  "accepted"
}

test "malformed rules for systems are refused, with the place" {
  expect systems_refusal("null") == "rules.systems: is null"
  expect systems_refusal(`{"same_major": null}`) == "rules.systems.same_major: is null"
  expect systems_refusal(`{"instead": null}`) == "rules.systems.instead: is null"
  expect systems_refusal(`{"same_minor": true}`)
    == "rules.systems.same_minor: line 6: same_minor isn't allowed here. Did you mean same_major?"
}

test "a malformed list of stand-ins is refused, with the place" {
  (listed, reason) = each(
    (`"1.5": null`, ".1.5: is null"),
    (`"1.5": [null]`, ".1.5[0]: is null"),
    (`"1.5": []`, ".1.5: needs at least one value, and no blank ones"),
    (`"1.5": ["2", " "]`, ".1.5: needs at least one value, and no blank ones"),
    (`"1.5": ["2", "2"]`, ".1.5[1]: appears twice"),
    (`"1.5": ["2"], "1.5": ["3"]`, ".1.5: appears twice"),
    (`"1.5": ["2", "1.5"]`, ".1.5[1]: a system can't stand in for itself"),
    (`" ": ["2"]`, ": a system's name can't be blank"),
  )

  expect systems_refusal("\{\"instead\": \{{listed}}}") == "rules.systems.instead{reason}"
}

test "a malformed list of exact systems is refused, with the place" {
  (exact, reason) = each(
    ("null", ": is null"),
    ("[]", ": needs at least one value, and no blank ones"),
    (`[""]`, ": needs at least one value, and no blank ones"),
    (`["14", "14"]`, "[1]: appears twice"),
    (`["14", "15.0"]`, "[1]: neither the matrix nor its additions list 15.0"),
  )

  expect systems_refusal("\{}", exact) == "matrices[0].exact_systems{reason}"
}

// The start of the sample's phone b, which gets this list of replacements.
fn b_replaced_with(listed: Str) -> Text { "\"b\": \{\"replace_with\": {listed}, " }

test "a phone's replacements are read in order, and the plan needn't describe them" {
  plan = read_plan(sample.replace(`"b": {`, b_replaced_with(`["z", "a", "B"]`)))
  expect plan.phones["b"].replace_with?.keys() == ["z", "a", "B"]
  expect plan.phones["a"].replace_with is none
}

test "a malformed list of replacements is refused, with the place" {
  (listed, reason) = each(
    ("null", ": is null"),
    (`["x", null]`, "[1]: is null"),
    ("[]", ": needs at least one value, and no blank ones"),
    (`["x", " "]`, ": needs at least one value, and no blank ones"),
    (`["x", "y", "x"]`, "[2]: appears twice"),
    (`["x", "b"]`, "[1]: a phone can't replace itself"),
  )

  expect refusal(`"b": {`, b_replaced_with(listed)) == "phones.b.replace_with{reason}"
}

test "a phone that lists itself is refused, even if no matrix uses it" {
  unused = `"c": {"properties": {"os": "ios"}, "replace_with": ["c"]}, `
  expect refusal(`"b": {`, unused + `"b": {`)
    == "phones.c.replace_with[0]: a phone can't replace itself"
}

test "a lab is read, and checked against the plan's rules" {
  text = `{"phones": {"x": {"systems": ["13", "14"], "properties": {"screen": "big"}}}}`
  expect read_lab(text, Rules {}) == lab_of(["x / 13 14 / screen=big"])
  expect read_lab(text, Rules { prefer: [:nearest("screen")] }) fails Invalid {
    reason: "the screen of x has to be a number, to find the nearest",
  }

  expect read_lab(text.replace(`"x"`, `""`), Rules {}) fails Invalid {
    reason: "a phone's name can't be blank",
  }
}

// Skipping it would leave the phone with no properties, and lose runs that it could take.
test "a misspelled field of the lab is refused" {
  expect read_lab(
    `{"phones": {"x": {"systems": ["14"], "propertys": {}}}}`,
    Rules {},
  ) fails Invalid {
    reason: "phones.x.propertys: line 1: propertys isn't allowed here. Did you mean properties?",
  }
}

test "a damaged plan is refused, or else can be converted" (position: u16, new_byte: u8?) {
  var bytes = copy sample.bytes
  index = Int(position) % bytes.size
  if new_byte is some(byte) { bytes[index] = byte } else { bytes.truncate(index) }
  plan = read_plan(bytes.utf8_lossy()) catch _ { return }
  for matrix in plan.matrices {
    expect plan.convert(matrix, lab_of([])).outcomes.size == matrix.wanted_runs().size
  }
}

// Every way to put a null in place of one value of `tree`, with the place of that value.
fn with_one_null(tree: json.Tree, place: Str = "") -> List<(Text, json.Tree)> {
  var found: List<(Text, json.Tree)> = [(place.trim_prefix("."), :null)]
  match tree {
    :list(items) => for at, item in items {
      for (inner, damaged) in with_one_null(item, "{place}[{at}]") {
        var changed = copy items
        changed[at] = damaged
        found.push((inner, :list(changed)))
      }
    }
    :object(fields) => for at, name in fields.names {
      for (inner, damaged) in with_one_null(fields.values[at], "{place}.{name}") {
        var changed = copy tree
        _ = changed.put(name, damaged)
        found.push((inner, changed))
      }
    }
    else => {}
  }

  found
}

fn expect_nulls_refused(text: Str, read_text: fn(Str) fails Invalid) {
  for (place, damaged) in with_one_null(json.parse(text).root().tree()) {
    read_text(damaged.json()) catch e {
      expect e.reason.starts_with(place)
      continue
    }

    panic("a null at {place} was accepted")
  }
}

test "a null anywhere in a plan or a lab is refused, with the place" (seed: u64) {
  var world = worlds.some_world(seed)
  if each(false, true) { world = worlds.with_stand_ins(world, seed) }
  if each(false, true) { world = worlds.with_replacements(world, seed) }
  expect_nulls_refused(world.plan_json(), text => { _ = read_plan(text) })
  expect_nulls_refused(world.lab_json(), text => { _ = read_lab(text, Rules {}) })
}
