#!/bin/sh
# Checks what README.md says of a FirstSeen over ten years. Run it from the project's top. It takes
# minutes.
set -e
mkdir -p tmp
stet build bench/ten_years.stet -o tmp/ten_years
tmp/ten_years
