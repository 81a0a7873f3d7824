#!/bin/sh
# Prints one of the README's examples, by its number.
awk -v wanted="$1" '/^```$/ { shown = 0 } shown { print } /^```stet$/ { shown = ++seen == wanted }' README.md
