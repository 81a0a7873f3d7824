#!/bin/sh
# Releases a game that relies on all that the package claims. The arguments are for `stet release`.
set -e
sed 's|^import caves|import local/caves|' games/demanding.stet | games/release.sh "$@"
