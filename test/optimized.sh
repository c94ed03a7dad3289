#!/bin/sh
# Optimized code has larger frames, and a small change to the search can make them larger still. So
# this checks that the longest chain also fits on that build's stack.
set -e
stet build test/largest.stet -o tmp/largest
tmp/largest
