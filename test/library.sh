#!/bin/sh
# Adds the library to another project, and calls it from there as README.md does.
set -eu

project=$(cd "$(dirname "$0")/.." && pwd)
scratch=$(mktemp -d)
trap 'rm -rf "$scratch"' EXIT
cd "$scratch"

stet new caller tool empty > /dev/null
cd caller
stet add "$project" access/venue

cp "$project"/examples/*.json src/
sed -n '/^```stet$/,/^```$/{/^```/!p;}' "$project/README.md" > src/main.stet
cat >> src/main.stet <<'END'

const ines: Str = embed "ines.json"
const tasca: Str = embed "tasca.json"

fn main() {
  for question in questions(ines, tasca) { Console.print(question) }
}
END

stet run src/main.stet > out
diff -u - out <<END
toilet door: what is the clear width? I need 760 mm.
END
