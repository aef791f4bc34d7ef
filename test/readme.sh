#!/bin/sh
# The examples in README.md run. The second repeats its winner, the third goes on until it settles,
# the fourth keeps its labels from one season to the next, and the fifth agrees on an order.
set -e

# Inside this project, the package is imported without the scope that a user gives it.
run_example() {
  awk -v wanted="$1" '/^```/ { inside = /stet/ && ++seen == wanted; next } inside' README.md |
    sed 's|lab/birdsong|birdsong|' > "tmp/readme_$1.stet"
  stet run "tmp/readme_$1.stet"
}

mkdir -p tmp
run_example 1
run_example 2 > tmp/readme_found
diff - tmp/readme_found <<END
seed 8 won, with sizes [2, 2]
the same again: true
END

run_example 3 > tmp/readme_found
diff - tmp/readme_found <<END
seed 438 won, and ran for 50 rounds
it went on for 35 more
END

run_example 4 > tmp/readme_found
diff - tmp/readme_found <<END
sizes [1, 2], scatter [147456, 179785728]
kind 0 now has a pitch of 208
kind 1 now has a pitch of 43
kind 2 now has a pitch of 90
END

run_example 5 > tmp/readme_found
diff - tmp/readme_found <<END
the same as they came: false
the same in order: true
END
