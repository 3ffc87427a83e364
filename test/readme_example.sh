#!/bin/sh
# README.md's first example has to run in a new project, and print what README.md shows.
set -e
package=$PWD
scratch=$(mktemp -d)
trap 'rm -rf "$scratch"' EXIT

# Prints the first block of code that's in this language.
first_block() {
  awk -v fence='```'"$1" 'inside && /^```/ { exit } inside; $0 == fence { inside = 1 }' \
    "$package/README.md"
}

cd "$scratch"
stet new commute tool empty
cd commute
stet add "$package" local/traffic
first_block stet > src/main.stet
stet run > ../printed
first_block text | diff - ../printed
