#!/bin/sh
# The demo refuses an empty song with an exit code of 1, and says why on standard error alone.
set -e

stet build demo/main.stet -o tmp/no_syllables_demo

code=0
tmp/no_syllables_demo --syllables 0 > tmp/no_syllables_out 2> tmp/no_syllables_log || code=$?
test "$code" = 1
test ! -s tmp/no_syllables_out
echo "error: there are no syllables to cluster" | diff - tmp/no_syllables_log
