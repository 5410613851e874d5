#!/bin/sh
# Adds the package to a new project, as a user would. That counts unproved guards and loops more
# strictly than `stet prove` does here, and it should have none to warn of.
#
# Run it from the top of the package. With an empty cache, it takes over a minute.
set -eu

package=$PWD
project=$(mktemp -d)
trap 'rm -rf "$project"' EXIT
cd "$project"

stet new . tool empty > /dev/null
stet add "$package" local/streamprint > report 2>&1 || { cat report; exit 1; }
if grep -E 'unproved|panic|terminate' report; then exit 1; fi

# A user's own proofs can rely on the package. Stet proves what they need again, in their project.
cat > src/main.stet <<'END'
import local/streamprint { Record, Summary, Tally }

fn main() {
  claim never panics

  var tally = Tally.new(allowance: 10, key_limit: 1000)
  tally.add_all([Record { key: 1, hash: 2 }])
  tally.join(Tally.decode(tally.encode()))
  if tally.record_count() < Int.max_value() { tally.add(Record { key: 3, hash: 4 }) }
  summary = Summary.decode(tally.summary().encode())
  Console.print("{streamprint.compare(summary, tally.summary())}")
}
END
stet prove --thorough
