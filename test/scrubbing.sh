#!/bin/sh
# This program's limit on time is for an optimized build.
set -e
stet build bench/scrubbing.stet -o tmp/scrubbing
tmp/scrubbing
