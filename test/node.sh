#!/bin/sh
# Checks the JavaScript build on surveys that are large beside Node's heap. The heap is made small,
# so that this is quick. slow/node_half_million.sh has the real size.
set -e

if ! command -v node >/dev/null; then
  echo "Node isn't installed" >"$SKIP_FILE"
  exit 0
fi

sh tests/node/build.sh
node --max-old-space-size=384 --max-semi-space-size=4 tests/node/any_survey.mjs
