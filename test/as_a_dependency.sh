#!/bin/sh
# Adds the package to an empty program, and runs README.md's examples there. With --prove, it also
# proves them.
set -eu

package=$PWD
app=$(mktemp -d)
trap 'rm -rf "$app"' EXIT
cd "$app"

# Prints the nth block in this language.
block() {
  awk -v start="\`\`\`$1" -v n="$2" '/^```/ { on = $0 == start && ++seen == n; next } on' "$package/README.md"
}

stet new . tool empty
stet add "$package" radio/triggered
rm -f src/*.tests

examples=$(grep -c '^```stet$' "$package/README.md")
for example in $(seq "$examples"); do
  block stet $example > src/main.stet
  block text $example > expected.txt
  stet run src/main.stet > printed.txt
  diff expected.txt printed.txt
  if [ "${1-}" = --prove ]; then stet prove --thorough; fi
done
