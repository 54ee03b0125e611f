#!/bin/sh
# Checks every answer for a billion keys. Run it from the project's top. It takes minutes.
set -e
mkdir -p tmp
stet build bench/main.stet -o tmp/billion_keys
tmp/billion_keys 1000000000
