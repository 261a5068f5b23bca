#!/bin/sh
# A .stet script isn't optimized, and bench/scrubbing.stet's limits are for code that is.
set -e
stet build bench/scrubbing.stet -o tmp/scrubbing
tmp/scrubbing
