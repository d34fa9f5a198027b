import ./helpers { lab_of, matrix_of, names, old_phones_of }
import ./phones { Rules }
import ./systems { SystemRules }
import ./worlds

// Phone a is wanted on two systems and in two languages, and any phone may replace it. Any
// version may stand in for another with the same first number.
fn report_lines(
  lab: [Str],
  exclusions: [Str] = [],
  additions: [Str] = [],
  name: Str = "m",
) -> List<Text> {
  matrix = matrix_of("a / 13 14 / de en / p", additions, exclusions, name: name)
  old_plan = Plan {
    phones: old_phones_of(["a"]),
    rules: Rules { systems: SystemRules { same_major: true } },
    matrices: [matrix],
  }

  new_lab = lab_of(lab)
  report(old_plan.convert(matrix, new_lab), old_plan, new_lab).lines().map(line => "{line}")
}

test "a matrix that needs no change takes one line" {
  expect report_lines(["a / 13 14 /"])
    == ["m: 4 runs wanted (4 kept, 0 moved, 0 lost), now 4 runs in 1 grid"]
}

test "lost runs are listed by their reason, with the values that are no longer tested" {
  expect report_lines(["x / 14 /"], exclusions: ["x / / de /"]) == [
    "m: 4 runs wanted (0 kept, 1 moved, 3 lost), now 1 run in 1 grid",
    "  Substitutions:",
    "    a -> x: 1 of 4 runs",
    "      a / 14 / en / p",
    "  Lost runs:",
    "    a: 2 runs, no phone that qualifies has the system",
    "      a / 13 / de, en / p",
    "    a: 1 run, excluded on every phone that qualifies and has the system",
    "      a / 14 / de / p",
    "  No longer tested at all:",
    "    devices: a",
    "    systems: 13",
    "    languages: de",
  ]
}

test "changed systems follow the substitutions, and a replaced system is no longer tested" {
  expect report_lines(["x / 13 14.1 14.2 /"], exclusions: ["x / 14.1 / de /"])[..10] == [
    "m: 4 runs wanted (0 kept, 4 moved, 0 lost), now 4 runs in 2 grids",
    "  Substitutions:",
    "    a -> x: 2 of 4 runs",
    "      a / 13 / de, en / p",
    "  Changed systems:",
    "    a / 14 -> x / 14.2: 1 of 2 runs",
    "      a / 14 / de / p",
    "    a / 14 -> x / 14.1: 1 of 2 runs",
    "      a / 14 / en / p",
    "  No longer tested at all:",
  ]

  expect report_lines(["a / 13 14.1 /"])[1..] == [
    "  Changed systems:",
    "    a / 14 -> a / 14.1: 2 of 2 runs",
    "  No longer tested at all:",
    "    systems: 14",
  ]
}

test "a changed run is merged with one that keeps its system, even one that's listed later" {
  expect report_lines(["a / 13 14.1 /"], additions: ["a / 14.1 / en / p"])[1..3] == [
    "  Changed systems:",
    "    a / 14 -> a / 14.1: 2 of 2 runs, 1 merged with what a already runs",
  ]

  lines = report_lines(["x / 14.1 /"], additions: ["a / 14.1 / en / p"])
  expect lines[2] == "    a -> x: 1 of 5 runs"
  expect lines[5] == "    a / 14 -> x / 14.1: 2 of 2 runs, 1 merged with what x already runs"
}

test "of two changed runs that become the same, the one that the matrix lists later is merged" {
  additions: [Str] = ["a / 14.2 / fr / p", "a / 14 / fr / p"]
  expect report_lines(["a / 13 14.1 /"], additions: additions)[2..4] == [
    "    a / 14 -> a / 14.1: 3 of 3 runs, 1 merged with what a already runs",
    "    a / 14.2 -> a / 14.1: 1 of 1 run",
  ]
}

test "an addition that an exclusion overrules is listed" {
  expect report_lines(["a / 13 14 /"], exclusions: ["/ 13 / / l"], additions: [
    "a / 13 14 / en / l",
  ])
    == [
      "m: 5 runs wanted (5 kept, 0 moved, 0 lost), now 5 runs in 2 grids",
      "  Added, but also excluded, so left out:",
      "    a / 13 / en / l",
    ]
}

test "a value that only an exclusion names is pointed out, unless it's a phone of the lab" {
  expect report_lines(["a / 13 14 /", "x / /"], exclusions: ["aa x / / /", "/ / dee / p"])[1..]
    == ["  Excluded, but never listed (misspelled?):", "    devices: aa", "    languages: dee"]
}

test "an excluded system of the lab isn't pointed out if it's a stand-in for a listed one" {
  lab: [Str] = ["a / 13 14 15 /", "x / 14.1 15.1 16.1 /"]
  expect report_lines(lab, ["/ 14.1 14.2 15.1 16.1 / /"], additions: ["a / 15 / en / p"])[1..]
    == ["  Excluded, but never listed (misspelled?):", "    systems: 14.2, 16.1"]
}

test "a name can't add a line to the report" {
  expect report_lines(["a / 13 14 /"], name: "m\n  Lost runs:").size == 1
}

// Names with no digits in them, separated by spaces.
fn many_names(count: Int) -> Text {
  List.filled_by(count, at => "{Char('a' + u8(at % 26))}".repeat(1 + at / 26)).join(" ")
}

test "counts have commas between thousands" {
  lines = report_lines(["a / 13 /"], additions: ["a / 13 14 / {many_names(1000)} / l"])
  expect lines[0]
    == "m: 2,004 runs wanted (1,002 kept, 0 moved, 1,002 lost), now 1,002 runs in 2 grids"
}

// Every run is wanted in a thousand orientations, so that each count of runs is 0 or has four
// digits. No name in a world has that many.
test "no count in any report lacks its commas" (seed: u64) {
  var world = worlds.some_world(seed)
  if each(false, true) { world = worlds.with_stand_ins(world, seed) }
  (old_plan, lab) = world.plan_and_lab()
  var matrix = copy old_plan.matrices[0]
  matrix.base.orientations = names(many_names(1000))
  for edit addition in matrix.additions { addition.orientations = matrix.base.orientations }
  for edit exclusion in matrix.exclusions {
    if exclusion.orientations is not none { exclusion.orientations = matrix.base.orientations }
  }

  for word in report(old_plan.convert(matrix, lab), old_plan, lab).words() {
    expect word.split(',').all(part => part.bytes.count(byte => byte.is_digit()) <= 3)
  }
}
