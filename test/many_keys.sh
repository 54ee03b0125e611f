#!/bin/sh
# Checks every answer for ten million keys, with the optimized code that users will run.
set -e
mkdir -p tmp
stet build bench/main.stet -o tmp/many_keys
tmp/many_keys 10000000
