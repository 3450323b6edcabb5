#!/bin/sh
# Tests run vector code a lane at a time, on one core. This checks the optimized build, and then the
# version that a processor without AVX-512 would run.
set -e

mkdir -p tmp
stet build tests/half_million.stet -o tmp/half_million
tmp/half_million
stet build tests/half_million.stet --no-avx512 -o tmp/half_million
tmp/half_million
