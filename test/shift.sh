#!/bin/sh
# Shifts full tables of 32 MB with the optimized code, and checks every key's answers.
set -e
mkdir -p tmp
stet build bench/shift.stet -o tmp/shift
tmp/shift 32000000
