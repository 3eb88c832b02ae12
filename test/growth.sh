#!/bin/sh
# Checks that the work grows as README.md says. Only an optimized build shows that.
set -eu

stet build bench/growth.stet -o tmp/growth
tmp/growth
