#!/bin/sh
# Tests the output and exit codes of the built program, $PROGRAM. It runs in an empty folder.
set -eu

# Runs a command, saves what it prints in the files out and err, and checks its exit code.
expect_exit() {
  expected_code=$1
  shift
  code=0
  "$@" > out 2> err || code=$?
  if [ "$code" != "$expected_code" ]; then
    echo "$*: expected exit code $expected_code, but got $code: $(cat err)"
    exit 1
  fi
}

expect_text() {
  grep -qF -- "$2" "$1" || { echo "expected '$2' in $1, but got: $(cat "$1")"; exit 1; }
}

# The aisle is wide enough for both loads, but only the short one can turn in it.
cat > aisle.json <<'END'
{
  "floor": {"west": 0, "south": 0, "east": 9000, "north": 1600},
  "start": {"x": 2000, "y": 800, "heading": "east"},
  "stations": [{"name": "shelf", "x": 2000, "y": 800, "heading": "west"}],
  "loads": [
    {"name": "short", "front": 500, "back": 500, "left": 400, "right": 400},
    {"name": "long", "front": 900, "back": 900, "left": 400, "right": 400}
  ]
}
END
cat > expected <<'END'
Load short: reaches 1 of 1 station
  shelf: reachable, with room to turn there
    start at (2000, 800) facing east
    turn to face west

Load long: reaches 0 of 1 station
  shelf: unreachable, the load fits there but has no route
END
expect_exit 0 "$PROGRAM" aisle.json
diff expected out

echo '{}' > empty.json
expect_exit 1 "$PROGRAM" empty.json
expect_text err floor

expect_exit 2 "$PROGRAM" missing
expect_text err 'no such file or folder'

# A report that's cut short could hide a station that's cut off, so it mustn't pass for a whole one.
with_output_closed() { "$@" >&-; }
expect_exit 3 with_output_closed "$PROGRAM" aisle.json
expect_text err 'reach-map: the output is incomplete'

# Not every system has this device.
if [ -c /dev/full ]; then
  with_disk_full() { "$@" > /dev/full; }
  expect_exit 3 with_disk_full "$PROGRAM" aisle.json
  expect_text err 'reach-map: the output is incomplete: "standard output": the disk is full'
fi

expect_exit 0 "$PROGRAM" --help
expect_text out usage
