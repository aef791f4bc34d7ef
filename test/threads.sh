#!/bin/sh
# Fifty million syllables give the same repertoire on any number of cores, with or without AVX-512.
# This seed is still moving after fifty rounds, so any difference has time to grow.
set -e

stet build demo/main.stet -o tmp/threads_demo
stet build demo/main.stet --no-avx512 -o tmp/threads_demo_narrow

STET_CORES=1 tmp/threads_demo --seed 2 > tmp/threads_expected
grep "SHA-256: c7399361eed6bcf8aff30f6228a3236b1dd6f987566046918f533ea5dcf1d9dc" tmp/threads_expected
grep "^93.1% of the distances were skipped" tmp/threads_expected

expect_same() {
  "$@" --seed 2 > tmp/threads_found
  diff tmp/threads_expected tmp/threads_found
}

for cores in 2 3 4 16; do
  expect_same env STET_CORES=$cores tmp/threads_demo
done

expect_same tmp/threads_demo --threads 5
expect_same tmp/threads_demo_narrow
