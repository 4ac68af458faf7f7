#!/bin/sh
# A view has to be right in an optimized build, and the same with or without AVX-512 and threads.
set -e
stet build test_programs/large_views.stet -o tmp/large_views
first=$(tmp/large_views)
stet build test_programs/large_views.stet --no-avx512 -o tmp/large_views
second=$(STET_CORES=1 tmp/large_views)
echo "$first, and then $second"
test "$first" = "$second"
