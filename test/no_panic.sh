#!/bin/sh
# Releases each of the README's examples, as a game that mustn't panic.
set -e
for number in 1 2 3; do
  {
    printf 'must not panic\n\n'
    games/example.sh "$number"
  } | games/release.sh
done
