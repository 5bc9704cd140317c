#!/bin/sh
# Checks that README.md shows the example venue, and what the built program, $PROGRAM, says of it.
set -eu

cd "$(dirname "$0")/.."

# Prints README.md's block of this kind.
shown() {
  sed -n '/^```'"$1"'$/,/^```$/{/^```/!p;}' README.md
}

scratch=$(mktemp -d)
trap 'rm -rf "$scratch"' EXIT

shown json | diff -u examples/tasca.json -

code=0
"$PROGRAM" examples/ines.json examples/tasca.json > "$scratch/out" || code=$?
[ "$code" = 1 ]
shown text | diff -u "$scratch/out" -

# It passes without the toilet, or once that door has been measured.
"$PROGRAM" examples/ines.json examples/tasca.json street table > /dev/null
sed 's/"to": "toilet",/& "width_mm": 800,/' examples/tasca.json > "$scratch/measured.json"
"$PROGRAM" examples/ines.json "$scratch/measured.json" > "$scratch/out"
[ "$(head -n 1 "$scratch/out")" = "Tasca do Monte: with help" ]
