#!/bin/sh
# Builds the package for the scripts in this folder.
set -e

mkdir -p tmp/node
stet build cavesurface.stet --lib js -o tmp/node/dist
