#!/bin/sh
# Tests the output and exit codes of the built program, $PROGRAM.
set -eu

# Runs a command, saves what it prints in the files out and err, and checks its exit code.
expect_exit() {
  expected_code=$1
  shift
  code=0
  "$@" > out 2> err || code=$?
  if [ "$code" != "$expected_code" ]; then
    echo "$*: expected exit code $expected_code, but got $code: $(cat err)"
    exit 1
  fi
}

expect_text() {
  grep -qF -- "$2" "$1" || { echo "expected '$2' in $1, but got: $(cat "$1")"; exit 1; }
}

# Compares all that was printed with standard input.
expect_report() {
  diff -u - out
  diff -u /dev/null err
}

scratch=$(mktemp -d)
trap 'rm -rf "$scratch"' EXIT
cp "$(dirname "$0")"/../examples/*.json "$scratch"
cd "$scratch"

help="Phone ahead to arrange help:
- front door: can staff lay the ramp when I need it?
- front door: the staff ramp's slope is 12% uphill, and I can take 6% alone. Can someone help?
- front door: the staff ramp's slope is 12% downhill, and I can take 8.33% alone. Can someone help?"

expect_exit 1 "$PROGRAM" ines.json tasca.json
expect_report <<END
Tasca do Monte: unknown

From street to table: with help
From table to toilet: unknown
From toilet to street: unknown

Phone ahead to ask:
- toilet door: what is the clear width? I need 760 mm.

$help
END

expect_exit 0 "$PROGRAM" ines.json tasca.json street 'dining room' table
expect_report <<END
Tasca do Monte: with help

From street to dining room: with help
  by front door to porch, on the staff ramp
  by inner door to dining room
From dining room to table: independent
  by aisle to table
From table to street: with help
  by aisle to dining room
  by inner door to porch
  by front door to street, on the staff ramp

$help
END

# She can take two steps in a row, and is sent to the door where she's only tipped once.
sed 's/"steps_in_a_row": 1/"steps_in_a_row": 2/' ines.json > nimble.json
cat > doors.json <<END
{
  "name": "Two Doors",
  "places": {"street": {"space_mm": 2000}, "table": {"space_mm": 2000}},
  "passages": {
    "front": {
      "from": "street", "to": "table", "width_mm": 900, "steps_mm": [100, 100], "slope_percent": 0
    },
    "side": {
      "from": "street", "to": "table", "width_mm": 900, "steps_mm": [100], "slope_percent": 0,
      "needs_staff": true
    }
  }
}
END
expect_exit 0 "$PROGRAM" nimble.json doors.json street table
expect_report <<END
Two Doors: with help

From street to table: with help
  by side to table
From table to street: with help
  by side to street

Phone ahead to arrange help:
- side: there's a step of 100 mm up, and I can take 30 mm alone. Can someone help?
- side: can staff open or work it when I need it?
- side: there's a step of 100 mm down, and I can take 60 mm alone. Can someone help?
END

# She could get in by the gate, but the only way out is a lift that's too short.
cat > trap.json <<END
{
  "name": "No Exit",
  "places": {"street": {"space_mm": 2000}, "table": {"space_mm": 2000}},
  "passages": {
    "gate": {
      "from": "street", "to": "table", "width_mm": 900, "steps_mm": [], "slope_percent": 0,
      "one_way": true
    },
    "lift": {
      "from": "street", "to": "table", "width_mm": 900, "steps_mm": [], "slope_percent": 0,
      "lift": {"length_mm": 1000}
    }
  }
}
END
expect_exit 1 "$PROGRAM" ines.json trap.json street table
expect_report <<END
No Exit: unsuitable

From street to table: independent
From table to street: unsuitable

Obstacles:
- lift: the lift's length is 1000 mm, and I need 1100 mm.
END

# She can't turn at the table or in the toilet, and backs out of both.
sed 's/"alone"/"reversing": {"distance_mm": 2000, "step_mm": 20}, "alone"/' ines.json > backs.json
cat > nooks.json <<END
{
  "name": "Nooks",
  "places": {
    "street": {"space_mm": 1500}, "hall": {"space_mm": 1500},
    "table": {"space_mm": 1100}, "toilet": {"space_mm": 1200}
  },
  "passages": {
    "front door": {
      "from": "street", "to": "hall", "width_mm": 900, "steps_mm": [], "slope_percent": 0
    },
    "aisle": {
      "from": "hall", "to": "table", "width_mm": 900, "steps_mm": [], "slope_percent": 0,
      "distance_mm": 2000
    },
    "toilet door": {
      "from": "hall", "to": "toilet", "width_mm": 900, "steps_mm": [], "slope_percent": 0,
      "distance_mm": 1500
    }
  }
}
END
expect_exit 0 "$PROGRAM" backs.json nooks.json
expect_report <<END
Nooks: independent

From street to table: independent
  by front door to hall
  by aisle to table
From table to toilet: independent
  by aisle to hall, backwards
  by toilet door to toilet
From toilet to street: independent
  by toilet door to hall, backwards
  by front door to street
END

sed 's/"distance_mm": 2000/"distance_mm": 0/' nooks.json > no_distance.json
expect_exit 2 "$PROGRAM" backs.json no_distance.json
expect_text err "a distance can't be 0"
diff -u /dev/null out

sed 's/, "step_mm": 20}/}/' backs.json > no_step.json
expect_exit 2 "$PROGRAM" no_step.json nooks.json
expect_text err step_mm
diff -u /dev/null out

# The restaurant measured its ramp with a tape.
cat > tape.json <<END
{
  "name": "Tape",
  "places": {"street": {"space_mm": 1500}, "table": {"space_mm": 1500}},
  "passages": {
    "front door": {
      "from": "street", "to": "table", "width_mm": 900, "steps_mm": [160], "slope_percent": 0,
      "staff_ramp": {"width_mm": 800, "run_mm": 1600}
    }
  }
}
END
sed 's/1600/1600, "slope_percent": null/' tape.json > null_slope.json
for venue in tape.json null_slope.json; do
  expect_exit 0 "$PROGRAM" ines.json "$venue" street table
  expect_report <<END
Tape: with help

From street to table: with help
  by front door to table, on the staff ramp
From table to street: with help
  by front door to street, on the staff ramp

Phone ahead to arrange help:
- front door: can staff lay the ramp when I need it?
- front door: the staff ramp's slope is 10% uphill, and I can take 6% alone. Can someone help?
- front door: the staff ramp's slope is 10% downhill, and I can take 8.33% alone. Can someone help?
END
done

sed 's/1600/100/' tape.json > short_run.json
expect_exit 1 "$PROGRAM" ines.json short_run.json street table
expect_report <<END
Tape: unsuitable

From street to table: unsuitable
From table to street: unsuitable

Obstacles:
- front door: the staff ramp's slope is 160% uphill, and I can take 15%.
- front door: there's a step of 160 mm up, and I can take 120 mm.
- front door: the staff ramp's slope is 160% downhill, and I can take 15%.
- front door: there's a step of 160 mm down, and I can take 150 mm.
END

sed 's/1600/0/' tape.json > no_run.json
expect_exit 2 "$PROGRAM" ines.json no_run.json street table
expect_text err "a run can't be 0"
diff -u /dev/null out

sed 's/1600/1600, "slope_percent": 10/' tape.json > both.json
expect_exit 2 "$PROGRAM" ines.json both.json street table
expect_text err "both a run and a slope"
diff -u /dev/null out

expect_exit 2 "$PROGRAM" ines.json missing
expect_text err 'no such file or folder'
