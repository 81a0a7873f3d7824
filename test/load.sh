#!/bin/sh
# The other tests run vector code a lane at a time. This runs the real instructions, on the
# benchmark's 250,000 chunks, and expects the checksums that the package gave before it was tuned.
set -e
stet build bench/main.stet -o tmp/load
tmp/load > tmp/load.txt
diff bench/checksums.txt tmp/load.txt
