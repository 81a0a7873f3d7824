#!/bin/sh
# Releases each of the README's examples, as a game that mustn't panic or loop forever.
set -e
for number in 1 2 3 4; do
  {
    printf 'must not panic\nmust terminate\n\n'
    games/example.sh "$number"
  } | games/release.sh
done
