import ./helpers { names }

fn ranked(rules: SystemRules, system: Str, offered: Str) -> Text {
  rules.stand_ins(system, names(offered)).join(" ")
}

fn near(system: Str, offered: Str) -> Text {
  ranked(SystemRules { same_major: true }, system, offered)
}

test "without rules, a system has no stand-ins" {
  expect ranked(SystemRules {}, "16.4", "16.4.0 16.5") == ""
}

test "versions that aren't older come first, oldest first, and then older ones, newest first" {
  expect near("16.4", "16.1 17.0 16.7 16.4 16.3.9 15.9 16.4.1 16 16.5")
    == "16.4.1 16.5 16.7 16.3.9 16.1 16"
}

test "versions are compared number by number, however long the numbers are" {
  expect near("16.9", "16.8 16.11 16.10 160.9 1.9") == "16.10 16.11 16.8"

  huge = "9".repeat(30)
  expect near("{huge}.2", "{huge}.1{huge} {huge}.{huge} {huge}8.2 {huge}.1")
    == "{huge}.{huge} {huge}.1{huge} {huge}.1"
}

test "missing numbers are 0, and equal versions go in text order" {
  expect near("14", "14.1 14.0.0 14.0 014 14") == "014 14.0 14.0.0 14.1"
  expect near("14.5", "14.2.0 14.2 14.02 14.3") == "14.3 14.02 14.2 14.2.0"
  expect near("0", "0.1 1 0.0") == "0.0 0.1"
}

test "a name that isn't a version has no near versions, and isn't one" {
  name = each("17-beta", "17.1-beta", "17.", "17..1", ".17", "+17", "17.-1", "v17", "17.٣")
  expect near(name, "17 17.1") == ""
  expect near("17", name) == ""
}

test "the stand-ins in `instead` come first, in its order, and their own stand-ins don't count" {
  instead: Map<Text, Set<Text>> =
    Map.of_pairs([("11", names("13 11.2 12-beta")), ("13", names("14"))])
  offered = "11.1 11.2 12-beta 13 13.1 14"
  expect ranked(SystemRules { instead }, "11", offered) == "13 11.2 12-beta"
  expect ranked(SystemRules { instead, same_major: true }, "11", offered) == "13 11.2 12-beta 11.1"
}
