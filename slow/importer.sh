#!/bin/sh
# Adds the package to a new program, and releases the README's example with it. An importer proves
# some of the package's claims again, and can fail to even where `stet prove` passes here.
set -eu

package=$(cd "$(dirname "$0")/.." && pwd)
scratch=$(mktemp -d)
trap 'rm -rf "$scratch"' EXIT
cd "$scratch"
stet new importer tool empty > /dev/null
cd importer

stet add "$package" local/fronts > ../added 2>&1 || { cat ../added; exit 1; }
if grep -E 'unproved guard|may not terminate' ../added; then exit 1; fi

rm -f src/main.tests
sed -n '/^```stet$/,/^```$/p' "$package/README.md" | grep -v '^```' > src/main.stet
stet release
stet run | grep '^source 1 arrives at 9.6$'
