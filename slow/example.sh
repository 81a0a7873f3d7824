#!/bin/sh
# Releases the README's first example, and expects the output that's shown. A game has to prove some
# of the package's claims again, and --fresh hides the proofs that this machine has found, since the
# game's author won't have them.
set -e
mkdir -p tmp
games/example.sh 1 | games/release.sh --fresh > tmp/example.txt
games/example.sh 1 text | diff - tmp/example.txt
