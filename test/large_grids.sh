#!/bin/sh
# Only an optimized build has vector instructions, so this makes one, and then one for
# processors without AVX-512.
set -e
stet build test_programs/large_grids.stet -o tmp/large_grids
tmp/large_grids
stet build test_programs/large_grids.stet --no-avx512 -o tmp/large_grids
tmp/large_grids
