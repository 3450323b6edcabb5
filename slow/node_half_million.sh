#!/bin/sh
# Describes half a million patches under Node, on the heap that Node 22 has by default on a large
# machine. It takes a minute or two, so the gate leaves it out. Run it from the project's top.
set -e

sh tests/node/build.sh
node --max-old-space-size=4096 tests/node/half_million.mjs
