#!/bin/sh
# This has no limits on time, so it doesn't need an optimized build.
stet run bench/large.stet
