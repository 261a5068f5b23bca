#!/bin/sh
# This program's limit on time is for an optimized build.
set -e
stet build bench/filling.stet -o tmp/filling
tmp/filling
