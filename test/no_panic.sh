#!/bin/sh
# Releases the README's example, as a game that mustn't panic.
set -e
{
  printf 'must not panic\n\n'
  sed -n '/^```stet$/,/^```$/p' README.md | grep -v '^```'
} | games/release.sh
