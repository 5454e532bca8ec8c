#!/bin/sh
# Adds the package to an empty program, and runs and proves README.md's example there. A user's
# project proves the package's guards again, so a proof that only just passes here could fail there.
set -eu

package=$PWD
app=$(mktemp -d)
trap 'rm -rf "$app"' EXIT
cd "$app"

block() { sed -n "/^\`\`\`$1\$/,/^\`\`\`\$/p" "$package/README.md" | sed '1d;$d'; }

stet new . tool empty
stet add "$package" radio/triggered
rm -f src/*.tests
block stet > src/main.stet
block text > expected.txt

stet run src/main.stet > printed.txt
diff expected.txt printed.txt
stet prove --thorough
