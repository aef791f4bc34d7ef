#!/bin/sh
# Once a try fits fifty million syllables perfectly, the tries after it add no time.
set -e

stet build tests/perfect_fit.stet -o tmp/perfect_fit
tmp/perfect_fit
