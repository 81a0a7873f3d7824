#!/bin/sh
# Releases the README's example. A game has to prove some of the package's claims again, and --fresh
# hides the proofs that this machine has found, since the game's author won't have them.
set -e
sed -n '/^```stet$/,/^```$/p' README.md | grep -v '^```' | games/release.sh --fresh
