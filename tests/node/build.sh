#!/bin/sh
# Builds the package for the scripts in this folder, and puts README.md's JavaScript beside it.
set -e

mkdir -p tmp/node
stet build cavesurface.stet --lib js -o tmp/node/dist
sed -n '/^```js$/,/^```$/p' README.md | grep -v '^```' >tmp/node/readme.mjs
