#!/bin/sh
# Releases each of the README's examples, as a game that mustn't panic or loop forever, and expects
# the output that's shown.
set -e
mkdir -p tmp
for number in 1 2 3 4; do
  {
    printf 'must not panic\nmust terminate\n\n'
    games/example.sh "$number"
  } | games/release.sh > tmp/no_panic.txt
  games/example.sh "$number" text | diff - tmp/no_panic.txt
done
