#!/bin/sh
# Each example in README.md runs, and prints what's shown below it.
set -e

# Prints the nth block that's marked with this language.
block() {
  awk -v mark="\`\`\`$1" -v wanted="$2" \
    '/^```/ { inside = $0 == mark && ++seen == wanted; next } inside' README.md
}

mkdir -p tmp
count=$(grep -c '^```stet' README.md)
for nth in $(seq "$count"); do
  # Inside this project, the package is imported without the scope that a user gives it.
  block stet "$nth" | sed 's|lab/birdsong|birdsong|' > "tmp/readme_$nth.stet"
  stet run "tmp/readme_$nth.stet" > tmp/readme_found
  block text "$nth" | diff - tmp/readme_found
done
