#!/bin/sh
# The built package gives the plain version's answers on fifty million syllables.
set -e

stet build tests/at_scale.stet -o tmp/at_scale_largest
tmp/at_scale_largest largest
