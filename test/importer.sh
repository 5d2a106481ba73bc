#!/bin/sh
# Follows README.md as a user would: adds the package to a new program, and runs the example there.
set -eu

package=$PWD
program=$(mktemp -d)
trap 'rm -rf "$program"' EXIT
cd "$program"

# Prints what's in the README's code block of this kind.
readme_block() {
  sed -n "/^\`\`\`$1\$/,/^\`\`\`\$/p" "$package/README.md" | sed '1d;$d'
}

stet new . tool empty
stet add "$package" local/chains > added.txt 2>&1 || { cat added.txt; exit 1; }

# There's no warning of a guard that could panic, or of a loop that may not end.
if grep -E 'unproved|may not terminate' added.txt; then exit 1; fi

readme_block stet > src/main.stet
readme_block text > expected.txt
test -s expected.txt
stet run > printed.txt
diff -u expected.txt printed.txt
