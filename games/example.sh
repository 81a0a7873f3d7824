#!/bin/sh
# Prints one of the README's examples, by its number. If `text` follows the number, it prints the
# output that the README shows for that example instead.
awk -v wanted="$1" -v fence='```'"${2:-stet}" \
  '/^```$/ { shown = 0 } shown { print } $0 == fence { shown = ++seen == wanted }' README.md
