#!/bin/sh
# Releases and runs the program on standard input, in a new project that adds this package as a
# game would. The arguments are for `stet release`.
set -e
package=$PWD
game=$(mktemp -d)
trap 'rm -rf "$game"' EXIT

cd "$game"
stet new . tool empty < /dev/null
cat > src/main.stet
stet add "$package" local/caves
stet release "$@"
out/main
