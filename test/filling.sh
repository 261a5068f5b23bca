#!/bin/sh
# A .stet script isn't optimized, and bench/filling.stet's limits are for code that is.
set -e
stet build bench/filling.stet -o tmp/filling
tmp/filling
