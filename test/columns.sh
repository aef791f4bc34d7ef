#!/bin/sh
# The demo's columns stay apart and lined up when a cluster has 100 million syllables.
set -e

stet build demo/main.stet -o tmp/columns_demo

tmp/columns_demo --syllables 200000000 --kinds 2 --clusters 2 > tmp/columns_found
sed -n '1p;3p' tmp/columns_found > tmp/columns_rows
diff - tmp/columns_rows <<END
      label   syllables   duration      pitch      sweep  noisiness
          1 100,008,990     130.00     138.00     112.00     156.00
END

tmp/columns_demo --syllables 100000000 --clusters 1 > tmp/columns_found
grep "^          0 100,000,000 " tmp/columns_found
