#!/bin/sh
# Adds the package to a new program, and releases the README's examples with it. An importer proves
# some of the package's claims again, and can fail to even where `stet prove` passes here.
set -eu

package=$(cd "$(dirname "$0")/.." && pwd)
scratch=$(mktemp -d)
trap 'rm -rf "$scratch"' EXIT
cd "$scratch"
stet new importer tool empty > /dev/null
cd importer

stet add "$package" local/fronts > ../added 2>&1 || { cat ../added; exit 1; }
if grep -E 'unproved guard|may not terminate' ../added; then exit 1; fi

rm -f src/main.tests

# Prints the README's block of code that's in a language and has a number, counting from 1.
block() {
  awk -v fence="\`\`\`$1" -v wanted="$2" \
    '/^```/ { inside = $0 == fence && ++count == wanted; next } inside' "$package/README.md"
}

# Each example has to print exactly the block of text that has its number.
examples=$(grep -c '^```stet$' "$package/README.md")
for number in $(seq "$examples"); do
  block stet "$number" > src/main.stet
  block text "$number" > ../expected
  stet release
  stet run > ../printed
  diff ../expected ../printed
done

echo "all $examples examples print what README.md shows"
