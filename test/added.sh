#!/bin/sh
# Adds the package to a new project, as a user would. That counts unproved guards and loops more
# strictly than `stet prove` does here, and it should have none to warn of.
set -eu

package=$PWD
project=$(mktemp -d)
trap 'rm -rf "$project"' EXIT
cd "$project"

stet new . tool empty > /dev/null
stet add "$package" local/streamprint > report 2>&1 || { cat report; exit 1; }
if grep -E 'unproved|panic|terminate' report; then exit 1; fi
