#!/bin/sh
# Run this from the project's top. Its limit is for an optimized build.
set -e
stet build bench/all_scrubs.stet -o tmp/all_scrubs
tmp/all_scrubs
