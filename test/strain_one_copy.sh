#!/bin/sh
# This compares its times with one another, so it doesn't need an optimized build.
stet run bench/strain.stet 1
