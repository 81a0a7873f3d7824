#!/bin/sh
# Releases and runs the program on standard input, in a new project that adds this package as a
# game would. The arguments are for `stet release`. Only the game writes to standard output.
set -e
package=$PWD
game=$(mktemp -d)
trap 'rm -rf "$game"' EXIT

cd "$game"
stet new . tool empty < /dev/null >&2
cat > src/main.stet
stet add "$package" local/caves >&2
stet release "$@" >&2
out/main
