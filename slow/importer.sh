#!/bin/sh
# Adds the package to a new program, as a user would, and runs and proves the README's examples.
# A user's proof covers the package's guards again, and can fail where the package's own passes.
set -eu

package=$(cd "$(dirname "$0")/.." && pwd)
work=$(mktemp -d)
trap 'rm -rf "$work"' EXIT

# Prints one of the README's blocks of code, counting from 1.
block() { awk -v wanted="$1" '/^```/ { fences++; next } fences == 2 * wanted - 1' "$package/README.md"; }

stet new "$work/user" tool empty
cd "$work/user"
rm -f src/main.tests
block 1 > src/main.stet

stet add "$package" charts/brokenaxis > "$work/added" 2>&1
if grep -i guard "$work/added"; then exit 1; fi

# Each example is followed by what it prints.
for example in 1 3 5; do
  block $example > src/main.stet
  stet run src/main.stet > "$work/printed"
  block $((example + 1)) | diff - "$work/printed"
  stet prove --thorough
done
