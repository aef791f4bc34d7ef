#!/bin/sh
# Ten tries of fifty million syllables take only a few extra bytes for each.
set -e

if [ ! -f /proc/self/status ]; then
  echo "this reads the peak memory from /proc" > "$SKIP_FILE"
  exit 0
fi

stet build tests/peak_memory.stet -o tmp/peak_memory
STET_CORES=4 tmp/peak_memory
