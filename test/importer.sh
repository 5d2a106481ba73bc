#!/bin/sh
# Follows README.md as a user would: adds the package to a new program, and runs the examples there.
set -eu

package=$PWD
program=$(mktemp -d)
trap 'rm -rf "$program"' EXIT
cd "$program"

# Prints what's in one of the README's code blocks, given its kind and its number.
readme_block() {
  awk -v fence="\`\`\`$1" -v wanted="$2" '
    /^```/ { is_inside = $0 == fence && ++seen == wanted; next }
    is_inside
  ' "$package/README.md"
}

stet new . tool empty
stet add "$package" local/chains > added.txt 2>&1 || { cat added.txt; exit 1; }

# There's no warning of a guard that could panic, or of a loop that may not end.
if grep -E 'unproved|may not terminate' added.txt; then exit 1; fi

for example in 1 2 3; do
  readme_block stet $example > src/main.stet
  readme_block text $example > expected.txt
  test -s expected.txt
  stet run > printed.txt
  diff -u expected.txt printed.txt
done
