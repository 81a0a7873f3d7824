#!/bin/sh
# Releases the README's first example. A game has to prove some of the package's claims again, and
# --fresh hides the proofs that this machine has found, since the game's author won't have them.
set -e
games/example.sh 1 | games/release.sh --fresh
