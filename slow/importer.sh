#!/bin/sh
# Adds the package to a new program, and releases the README's examples with it. An importer proves
# some of the package's claims again, and can fail to even where `stet prove` passes here.
set -eu

package=$(cd "$(dirname "$0")/.." && pwd)
scratch=$(mktemp -d)
trap 'rm -rf "$scratch"' EXIT
cd "$scratch"
stet new importer tool empty > /dev/null
cd importer

stet add "$package" local/fronts > ../added 2>&1 || { cat ../added; exit 1; }
if grep -E 'unproved guard|may not terminate' ../added; then exit 1; fi

rm -f src/main.tests

# Releases one of the examples, counting from 1, and looks for a line in what it prints.
check_example() {
  awk -v wanted="$1" '/^```/ { inside = /stet/ && ++count == wanted; next } inside' \
    "$package/README.md" > src/main.stet
  stet release
  stet run | grep -x "$2"
}

check_example 1 'source 1 arrives at 9.6'
check_example 2 'station 1 arrives at 7.00'
check_example 3 '6 waypoints will do'
