#!/bin/sh
# Searches for the costliest recipe on an optimized build, and expects it to leave most of a frame.
set -e
stet build bench/frame.stet -o tmp/costliest
tmp/costliest
