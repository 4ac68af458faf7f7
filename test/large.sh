#!/bin/sh
# Only an optimized build has vector instructions, so this makes one, and then one for
# processors without AVX-512.
set -e
stet build bench/large.stet -o tmp/large
tmp/large
stet build bench/large.stet --no-avx512 -o tmp/large
tmp/large
