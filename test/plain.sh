#!/bin/sh
# The built package gives the plain version's answers, on up to fifty million syllables.
set -e

stet build tests/at_scale.stet -o tmp/at_scale
tmp/at_scale
