#!/bin/sh
# Releases programs that say `must not panic`, which get the package as a user's would.
set -eu

package=$PWD
work=$(mktemp -d)
trap 'rm -rf "$work"' EXIT
cd "$work"
stet new . tool empty
stet add "$package" local/pulses

cat > src/main.stet <<'END'
must not panic

import local/pulses { Network, Timer }

fn main() {
  Console.print("{pulses.run(Network([Timer { period: 4 }], []), 10).groups}")
}
END
stet release
test "$(out/main)" = "[[0]]"

sed 's|^import pulses|import local/pulses|' "$package/demo/every_call.stet" > src/main.stet
stet release
out/main 10
