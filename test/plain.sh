#!/bin/sh
# The built package gives the plain version's answers, on songs of many shapes.
set -e

stet build tests/at_scale.stet -o tmp/at_scale
tmp/at_scale
