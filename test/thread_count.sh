#!/bin/sh
# The built package keeps to one thread when told to, and otherwise uses as many as it may.
set -e

if [ ! -d /proc/self/task ]; then
  echo "this counts threads in /proc" > "$SKIP_FILE"
  exit 0
fi

stet build tests/thread_count.stet -o tmp/thread_count
for path in sorted unsorted; do
  tmp/thread_count $path
done
