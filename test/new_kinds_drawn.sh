#!/bin/sh
# A new kind that's one syllable in 200 is nearly always found, however the known kinds share the
# song.
set -e

stet build tests/new_kinds.stet -o tmp/new_kinds_drawn
tmp/new_kinds_drawn drawn
