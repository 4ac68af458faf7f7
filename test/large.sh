#!/bin/sh
# Only an optimized build has vector instructions, so this makes one.
set -e
stet build bench/large.stet -o tmp/large
tmp/large
