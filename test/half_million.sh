#!/bin/sh
# Tests run vector code a lane at a time, on one core. This checks the optimized build.
set -e

mkdir -p tmp
stet build tests/half_million.stet -o tmp/half_million
tmp/half_million
