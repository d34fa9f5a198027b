#!/bin/sh
# Tests the built program, $PROGRAM, on real files, links and pipes. It runs in an empty folder.
set -eu

expect_exit() {
  expected_code=$1
  shift
  code=0
  "$@" > out 2> err || code=$?
  if [ "$code" != "$expected_code" ]; then
    echo "$*: expected exit code $expected_code, but got $code: $(cat err)"
    exit 1
  fi
}

cat > plan.json <<'END'
{"phones": {"a": {"properties": {}}},
 "matrices": [{"name": "m", "devices": ["a"], "systems": ["14"], "languages": ["en"],
               "orientations": ["portrait"]}]}
END
echo '{"phones": {"b \"Pro\"": {"systems": ["14"]}}}' > lab.json

expect_exit 0 "$PROGRAM" plan.json lab.json
grep -qF '"devices": ["b \"Pro\""]' out
grep -qF 'a -> b "Pro": 1 of 1 run' err
cp out printed

expect_exit 0 "$PROGRAM" plan.json lab.json --out grids.json
cmp printed grids.json

# An input may come from a pipe.
cat lab.json | expect_exit 0 "$PROGRAM" plan.json /dev/stdin --out piped.json
cmp printed piped.json

# A link doesn't hide that the output is an input.
cp plan.json original.json
ln -s plan.json link.json
expect_exit 2 "$PROGRAM" plan.json lab.json --out link.json
cmp original.json plan.json
ln lab.json hard-link.json
expect_exit 2 "$PROGRAM" plan.json lab.json --out hard-link.json

if [ -w /dev/full ]; then
  expect_exit 3 sh -c '"$PROGRAM" plan.json lab.json > /dev/full'

  # The report is all that says that phone a was replaced, so losing it isn't a success.
  expect_exit 4 sh -c '"$PROGRAM" plan.json lab.json 2> /dev/full'
  cmp printed out

  # Nor is losing a warning, even if it's all of the report.
  echo '{"phones": {}, "rules": {"essential": ["os"]}, "matrices": []}' > warned.json
  expect_exit 0 "$PROGRAM" warned.json lab.json
  grep -qx 'warning: no phone in the lab states os' err
  expect_exit 4 sh -c '"$PROGRAM" warned.json lab.json 2> /dev/full'
fi
