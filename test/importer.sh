#!/bin/sh
# Adds the package to a new program, as a user would, and checks that `stet add` has no warning of a
# guard that could panic or a loop that may not end.
set -eu

package=$PWD
program=$(mktemp -d)
trap 'rm -rf "$program"' EXIT
cd "$program"

stet new . tool empty
stet add "$package" local/chains > added.txt 2>&1 || { cat added.txt; exit 1; }
if grep -E 'unproved|may not terminate' added.txt; then exit 1; fi
