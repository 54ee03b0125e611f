#!/bin/sh
# Resizes a full table of 64 MB, by one block among other sizes, with the optimized code. Each
# resize is allowed ten seconds, and here they all have to fit in that.
set -e
mkdir -p tmp
stet build bench/resize.stet -o tmp/resize
timeout 10 tmp/resize 64000000
