#!/bin/sh
# A new kind that's one syllable in 200 is nearly always found, even beside a common one.
set -e

stet build tests/new_kinds.stet -o tmp/new_kinds
tmp/new_kinds
